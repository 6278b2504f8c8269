// Saves several files so that a crash can't leave a move half made, or have it made twice.
//
// The new files are first written as drafts in a hidden folder. Saving the journal beside them is
// the point of no return: before it the next run throws the drafts away, and after it the next run
// puts the rest in place. The caller holds the folder's lock throughout.
import bytes { Bytes }
import io
import sha256
import ./moves { Moves }
import ./plans { Plan }
import ./zones { Files, Refusal, refusal }

const drafts = ".readdress"
const journal_file = ".readdress/journal"

// `moves` and `ttl` tell whether a later run is a repeat of this one.
pub data Journal { moves: Set<Text>, report: List<Text>, targets: List<Target>, ttl: u32? = none }

// A file to replace, with the hashes of the contents that its draft was made from and of the text
// that was checked for it. An older version's journal lacks the second.
pub data Target { file: Text, original_hash: List<u8>, checked_hash: List<u8>? = none }

Journal is Bytes { is_saved = true }

// How a later run compares with the one that a journal records. It's a repeat if it has the same
// moves, and the same TTL or none. Moves that leave each host in place are safe to make again, so
// with another TTL they count as new work.
pub type Rerun = repeat | same_moves_other_ttl | new_work

pub fn Journal.rerun(self, moves: Moves) -> Rerun {
  if @moves != recorded(moves) { return :new_work }
  if moves.ttl is none or moves.ttl?.seconds == @ttl { return :repeat }
  if moves.new_by_old.any((from, to) => from != to) { :same_moves_other_ttl } else { :new_work }
}

fn recorded(moves: Moves) -> Set<Text> { Set.of(moves.new_by_old.map((from, to) => "{from}={to}")) }

// Some files may be new and others old, until another run finishes the work.
pub data Unfinished { reason: Text }

// Returns the journal of a run that was interrupted.
pub fn find(folder: io.Folder) -> Journal? {
  saved = folder.read(journal_file) catch io.Error { reason: :missing, .. } { return none }
  bytes.try_decode<Journal>(saved) else fail refusal("{journal_file} is damaged")
}

// Writes the drafts and then the journal. It doesn't touch the zone files.
pub fn begin(folder: io.Folder, moves: Moves, files: Files, plan: Plan) -> Journal {
  // The drafts hold the plan's text, and the journal lists each of its files with that text's hash.
  claim before io.Folder.stage(_, file, text, _, _, _, _) {
    plan.changed.get(file) is some(planned) and planned == text
  }

  claim if succeeds {
    result.targets.map(target => target.file) == plan.changed.keys()
      and every target in result.targets {
        plan.changed.get(target.file) is some(planned) and target.checked_hash == hash(planned)
      }
  }

  // The point of no return only comes when there's a draft of every file, and they've been synced.
  claim before io.Folder.save(_, _, _, _, _) {
    io.Folder.stage.calls.size == plan.changed.size and io.Folder.sync_tree returned _
  }

  targets = plan.changed.map((file, text) => {
    Target { file, original_hash: hash(files[file]), checked_hash: hash(text) }
  })

  write_drafts(folder, targets, plan.changed) catch e {
    discard(folder)
    fail e
  }

  journal = Journal {
    moves: recorded(moves),
    report: plan.report,
    targets,
    ttl: moves.ttl?.seconds,
  }

  folder.save(journal_file, bytes.encode(journal)) catch e { fail unfinished(e) }
  journal
}

fn write_drafts(folder: io.Folder, targets: [Target], changed: Files) {
  folder.make_folders(drafts)
  for number, target in targets {
    folder.stage(target.file, changed[target.file], draft_name(number), durable: false)
  }

  folder.sync_tree(drafts)
  if targets.first_where(target => not has_original(folder, target.file, target)) is some(target) {
    fail refusal("{target.file} was edited during this run")
  }
}

// Puts the drafts that are left in place. It never replaces a file that someone has edited since.
pub fn finish(folder: io.Folder, journal: Journal) {
  // Nothing is written until every draft has been looked at.
  claim before io.Folder.save(_, _, _, _, _) { refuse_damaged returned _ }
  claim before install(_, _, _) { refuse_damaged returned _ }

  {
    refuse_damaged(folder, journal.targets)
    for number, target in journal.targets {
      if is_used(folder, draft_name(number), target) and has_original(folder, target.file, target) {
        fail Unfinished {
          reason: "{target.file} is as it was before the move, and its draft is gone. "
            + "To start again, put the other files back too, and remove {drafts}",
        }
      }
    }

    // A run that failed to sync these may have left them in memory only.
    folder.save(journal_file, bytes.encode(journal))
    for number, target in journal.targets {
      draft = draft_name(number)
      if not install(folder, draft, target) {
        fail Unfinished {
          reason: "{target.file} has been edited since {draft} was made from it. "
            + "Bring that draft's changes over by hand, and remove the draft",
        }
      }
    }
  } catch io.Error(e) {
    fail unfinished(e)
  }
}

// Refuses if a draft that's still to be put in place has changed since it was written.
fn refuse_damaged(folder: io.Folder, targets: [Target]) {
  var reasons = List<Text>()
  for number, target in targets {
    draft = draft_name(number)
    is_sound = has_checked_text(folder, draft, target)
      or is_used(folder, draft, target)
      or has_checked_text(folder, target.file, target)
    if not is_sound { reasons.push(damage(draft, target)) }
  }

  if not reasons.is_empty() { fail Refusal { reasons: reasons + [damage_advice] } }
}

fn damage(draft: Str, target: Target) -> Text {
  "{draft}, the draft of {target.file}, isn't the text that was checked"
}

const damage_advice = "to go on, put back a whole copy of the draft. "
  + "Or make the moves in its file by hand, serial and all, and remove the draft"

// Returns false if the target has been edited. The two files are swapped where the disk can do
// that, so that an edit made at the last moment is still there to be noticed and put back.
fn install(folder: io.Folder, draft: Str, target: Target) -> Bool {
  // A file is only replaced once it has been seen to be the one that the draft was made from, and
  // the draft has been seen to hold the text that was checked.
  claim before io.Folder.swap(_, from, file, _) {
    has_original(file: file, target: target) returned true
      and has_checked_text(file: from, target: target) returned true
  }

  claim before io.Folder.rename(_, from, file, _, _) {
    has_original(file: file, target: target) returned true
      and has_checked_text(file: from, target: target) returned true
  }

  if is_used(folder, draft, target) { return true }
  is_whole = has_checked_text(folder, draft, target)
  if not has_original(folder, target.file, target) { return false }
  if not is_whole { fail Unfinished { reason: damage(draft, target) } }

  if not folder.swap(draft, target.file) {
    folder.rename(draft, target.file)
  } else if not has_original(folder, draft, target) {
    _ = folder.swap(draft, target.file)
    return false
  }

  true
}

// A draft that has been put in place is gone, or has been swapped with the original.
fn is_used(folder: io.Folder, draft: Str, target: Target) -> Bool {
  not folder.exists(draft) or has_original(folder, draft, target)
}

// Removes the journal of a finished run, or the drafts of one that never saved its journal.
pub fn discard(folder: io.Folder) {
  if not folder.exists(drafts) { return }
  folder.remove(journal_file)
  folder.remove_tree(drafts)
}

fn has_original(folder: io.Folder, file: Str, target: Target) -> Bool {
  has_hash(folder, file, target.original_hash)
}

// If the journal doesn't say, it's taken on trust, so that an older version's move gets finished.
fn has_checked_text(folder: io.Folder, file: Str, target: Target) -> Bool {
  has_hash(folder, file, target.checked_hash else return true)
}

fn has_hash(folder: io.Folder, file: Str, expected: [u8]) -> Bool {
  contents = folder.read(file) catch io.Error { reason: :missing | :is_folder | :link, .. } {
    return false
  }

  hash(contents) == expected
}

fn draft_name(number: Int) -> Text { "{drafts}/{number}" }

fn hash(contents: [u8]) -> List<u8> { copy sha256.sha256(contents)[..] }

fn unfinished(cause: io.Error) -> Unfinished { Unfinished { reason: "{cause.unquoted()}" } }
