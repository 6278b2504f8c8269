// Finds the files that the name server's list names, and works out which zones a run may edit.
import io
import system { FsError }
import ./config { Config, Mention, Source, View }
import ./folders { LeftOut, surely_exists }
import ./includes { Search }
import ./layouts { Layout }
import ./names { Name }
import ./zones { Files, Refusal, refusal }

// A primary zone, with its file's name in the folder, and each view that has it from that file.
pub data Listed { file: Text, name: Name, views: Set<View> = Set() }

// A zone of one view that's served but isn't read, since it's skipped or else a secondary.
pub data Unread { view: View, name: Name, is_primary: Bool }

pub data Listing {
  // The zones that are read and may be edited, in the order that they're reported.
  zones: List<Listed>,
  unread: List<Unread> = [],
  // The files of the primary zones that are skipped, where they're in the folder.
  skipped_files: List<Text> = [],
  // The zones' files that are listed as X.signed, or have such a file beside them.
  signed: Set<Text> = Set(),
}

// A file that the list names is there, but can't be opened.
pub data Unopened { message: Text }

data Reader {
  folder: read io.Folder,
  server_folder: Str?,
  left_out: LeftOut,
  also_left_out: Set<Text> = Set(),  // The files that it means by the list's own words for them.
  paths: Set<Text> = Set(),          // Each path as the list writes it.
  signed: Set<Text> = Set(),
  notes: Set<Text> = Set(),
}

// `given` is what the command line says. Notes go to `note`, if the list isn't refused.
pub fn read(folder: io.Folder, list: Source, given: Layout, note: fn(Str)) -> Layout {
  var reader = Reader {
    folder,
    server_folder: given.search.server_folder,
    left_out: given.left_out,
  }

  found = config.read(list, (include, directory) => reader.read_include(include, directory))
  zone_files = reader.find_files(found)
  if not found.zones.any(entry => entry.kind() is :primary) {
    fail refusal("{list.name}: the list has no primary zone")
  }

  left_out = reader.left_out_here()
  var views = Map<(Text, Name), Set<View>>(), unread = List<Unread>(), skipped_files = Set<Text>()
  for at, entry in found.zones {
    if zone_files[at] is some(file) and not left_out.covers(file) {
      views.get_or_insert((file, entry.name), Set()).add(entry.view)
    } else if entry.kind() is :primary | :secondary {
      unread.push(Unread {
        view: entry.view,
        name: entry.name,
        is_primary: entry.kind() is :primary,
      })

      if zone_files[at] is some(file) { skipped_files.add(file) }
    }
  }

  if views.is_empty() { fail refusal("{list.name}: every primary zone is skipped") }
  var zones = views.map(((file, name), its_views) => Listed { file, name, views: its_views })
  zones.sort_by(zone => (copy zone.file, "{zone.name}"))
  for text in reader.notes { note(text) }
  Layout {
    naming: :by_list(Listing {
      zones,
      unread,
      skipped_files: skipped_files.keys().sorted(),
      signed: reader.signed,
    }),
    search: Search { ..given.search, directory: found.directory },
    left_out,
  }
}

// Returns all that --skip leaves out, by its name in the folder and not by the list's word for it.
fn Reader.left_out_here(self) -> LeftOut {
  own_names = @left_out.paths.filter(path => not @paths.has(path) or surely_exists(@folder, path))
  LeftOut { paths: own_names + @also_left_out.keys() }
}

// An include is followed even if it's skipped, since its zones may share files with the others.
fn Reader.read_include(edit self, include: Mention, directory: Str) -> Source? {
  @paths.add(include.word)
  target = @find(include.word, directory)
  @apply_skip(include, target, directory)
  :readable(name) = target else return none
  if @left_out.covers(name) or @also_left_out.has(name) {
    @notes.add("{include.place}: {name} is part of the list, so it's read in spite of --skip")
  }

  Source { name, bytes: @folder.read(name) }
}

// Returns each zone's file, if it's a primary whose file is in the folder, skipped or not.
fn Reader.find_files(edit self, found: Config) -> List<Text?> {
  var files = List<Text?>.filled(found.zones.size, none), reasons = Set<Text>()
  for at, entry in found.zones {
    if entry.file is some(given) { @paths.add(given.word) }
    if entry.kind() is not :primary { continue }
    given = entry.file else {
      reasons.add("{entry.place}: {entry.name} is primary, but has no file")
      continue
    }

    // A signer writes X.signed from X, which is the one that's kept by hand.
    path = given.word.strip_suffix(".signed") else given.word
    target = @find(path, found.directory)
    @apply_skip(given, target, found.directory) catch Refusal(e) {
      reasons.extend(e.reasons)
      continue
    }

    name = target.file() else continue
    files[at] = name
    if path != given.word or surely_exists(@folder, "{name}.signed") { @signed.add(name) }
  }

  if not reasons.is_empty() { fail Refusal { reasons: reasons.keys() } }
  files
}

// What a path of the list's leads to. All but the last have a name in the folder.
type Target =
  | readable(Text)
  | unreadable(Text, Trouble)
  | absent(Text, Trouble)
  | outside(path: Text, Trouble)

fn Target.file(self) -> Str? {
  if self is :readable(name) | :unreadable(name, _) { name } else { none }
}

fn Reader.find(self, path: Str, directory: Str) -> Target {
  name = includes.locate(path, directory, @server_folder)
    else return :outside(path, if @server_folder is none { :unplaced } else { :outside })
  _ = @folder.open(name) catch e {
    trouble: Trouble = if e.reason is :missing | :not_folder {
      :missing
    } else {
      :unopened(e.reason)
    }

    return if surely_exists(@folder, name) {
      :unreadable(name, trouble)
    } else {
      :absent(name, trouble)
    }
  }

  :readable(name)
}

// How --skip leaves a file out: by its name in the folder, or by the list's word for it.
type Skipping = by_name | as_listed

fn Reader.skipping(self, given: Mention, target: Target, directory: Str) -> Skipping? {
  if target is :readable(name) | :unreadable(name, _) | :absent(name, _)
      and @left_out.covers(name) {
    return :by_name
  }

  // A name that the folder has means that file first, which may be an old copy of the listed one.
  is_word_given = @left_out.paths.has(given.word)
    and not (target is :readable(_) and surely_exists(@folder, given.word))

  // The word leads to another file than the target if it's X.signed.
  is_as_listed = is_word_given
    or includes.locate(given.word, directory, @server_folder) is some(name)
      and @left_out.covers(name)
  if is_as_listed { :as_listed } else { none }
}

// Records what --skip means for the target. One that can't be read stops the run, unless it's
// skipped.
fn Reader.apply_skip(edit self, given: Mention, target: Target, directory: Str) {
  skipping = @skipping(given, target, directory)
  if skipping is some(:as_listed) and target.file() is some(name) { @also_left_out.add(name) }

  :unreadable(path, trouble) | :absent(path, trouble) | :outside(path, trouble) = target else return
  reason = "{given.place}: {path} {trouble.text()}"
  if skipping is none {
    message = "{reason}. To go on without it, pass --skip {given.word}"
    if trouble is :unopened(_) { fail Unopened { message } }
    fail refusal(message)
  }

  @notes.add("{reason}. It's skipped")
}

type Trouble = missing | outside | unplaced | unopened(FsError)

fn Trouble.text(self) -> Text {
  match self {
    :missing => "is missing"
    :outside => "is outside the folder"
    :unplaced => "is outside the folder, for all that's known without --server-folder"
    :unopened(:link) => "can't be opened: links aren't followed"
    :unopened(cause) => "can't be opened: {cause}"
  }
}

// Reads the zones' files and all that they include. No other file can stop a run, or be changed.
pub fn Listing.read_files(self, folder: io.Folder, left_out: LeftOut, search: Search) -> Files {
  var files = Map<Text, List<u8>>(), pending = @zones.map(zone => copy zone.file)
  while pending.pop() is some(file) {
    if files.has(file) { continue }
    files[file] = folder.read(file)
    included =
      includes.paths_in(files[file]).flat_map(path => includes.candidates(file, path, search))
    pending.extend(
      included.filter(name => not left_out.covers(name) and is_plain_file(folder, name))
    )
  }

  files
}

// An $INCLUDE of anything else is refused, with its line, when the zone is read.
fn is_plain_file(folder: io.Folder, name: Str) -> Bool {
  stat = folder.stat(name) catch io.Error { reason: :link | :not_folder | :invalid, .. } { none }
  stat?.kind == :file
}
