// Turns the moves into new contents for the zone files. Nothing here touches the disk.
import time { Date }
import ./audit { Harm, Loaded }
import ./catalog
import ./comments
import ./guesses
import ./layouts { Layout }
import ./leftovers
import ./moves { Moves }
import ./patches { Patches }
import ./pointers { IfBlocked, Transfers }
import ./records { Record }
import ./reverse { Directory }
import ./rewrite { Retimed }
import ./rules
import ./serials
import ./skips { Skipped }
import ./survey { Survey }
import ./wording
import ./zones { Files, Refusal, Zone, refusal }

pub data Request {
  moves: Moves,
  today: Date,
  layout: Layout = Layout {},
  if_blocked: IfBlocked = :refuse,
}

// `changed` has the files that are to be saved, `report` a line for each change in them, and
// `notes` what a person should look at.
pub data Plan { changed: Files, report: List<Text>, notes: List<Text> }

// Whether saving `changed` over `files` makes the moves by the rules. It's about the zones that are
// read from the two sets of files, and about nothing that the planner has worked out.
pub spec fn keeps_rules(files: Files, changed: Files, request: Request, skipped: Skipped) -> Bool {
  catalog.load(files, request.layout, skipped) returns before
    and each_zone_keeps_rules(before, files, changed, request)
    and are_in_zones(changed, before)
    and comments.are_kept(files, changed)
}

spec fn are_in_zones(changed: Files, before: [Zone]) -> Bool {
  every file, _ in changed {
    any zone in before { zone.sources.has(file) }
  }
}

spec fn each_zone_keeps_rules(
  before: [Zone],
  files: Files,
  changed: Files,
  request: Request,
) -> Bool {
  as_saved(files, changed) returns _ and every number, was in before {
    catalog.reload(as_saved(files, changed), was, request.layout) returns now
      and wording.is_kept(was, now, files, changed, request.moves)
      and rules.are_kept(
        Directory(before, request.layout.unread()),
        request.moves,
        number,
        now,
        request.today,
        request.if_blocked is :drop,
      )
  }
}

pub fn make(files: Files, request: Request, skipped: Skipped = Skipped {}) -> Plan {
  claim if succeeds { keeps_rules(files, result.changed, request, skipped) }
  claim if succeeds { skipped.is_spared(result.changed) }

  before = catalog.load(files, request.layout, skipped)
  outcome = pointers.plan(before, request.moves, request.if_blocked, request.layout.unread())
  guesses.check(before, request.layout, outcome.strangers)
  refuse_generated(before, request.moves, outcome.by_zone)

  var notes = outcome.notes + leftovers.notes(files, before, request.moves)
  retimed = Retimed(before, request.moves)
  var all_patches = Patches(), report = List<Text>(), signing_notes = Set<Text>()
  for number, zone in before {
    transfers = outcome.by_zone[number]
    if not changes_records(zone, request.moves, transfers) { continue }

    serial = serials.next(zone.serial, request.today)
    rewrite.patch_zone(edit all_patches, files, zone, request.moves, retimed, transfers, serial)
    report.append(describe(zone, request.moves, transfers, serial))
    if leftovers.signing_note(files, request.layout, zone) is some(note) { signing_notes.add(note) }
  }

  changed = serials_last(all_patches.apply(files), before)
  skipped.refuse_changes(changed)
  verify(files, changed, before, request)
  notes.append(signing_notes.keys() + leftovers.sharing_notes(before, changed, skipped))
  Plan { changed, report, notes }
}

// One record of a range can't be edited without the rest.
fn refuse_generated(before: [Zone], moves: Moves, transfers: [Transfers]) {
  var reasons = List<Text>()
  for zone_number, zone in before {
    for number, line in zone.lines {
      if not line.is_generated { continue }
      moving = transfers[zone_number]
      is_leaving = moving.removed.has(number) or moving.carried.has(number)
      if is_leaving or is_edited(line.record, moves) {
        reasons.push("{line.place()}: {line.record.owner} is generated. Give it a line of its own")
      }
    }
  }

  if not reasons.is_empty() { fail Refusal { reasons } }
}

// Files are saved in this order, so a server that reloads meanwhile never finds a zone's new serial
// with an included file's old records.
fn serials_last(changed: Files, before: [Zone]) -> Files {
  with_serial = Set.of(before.flat_map(zone => {
    zone.lines.filter(line => line.record.content is :authority(_)).map(line => line.file)
  }))

  in_order = changed.keys().sorted_by(file => with_serial.has(file))
  Map.of(in_order, file => (copy file, copy changed[file]))
}

// Reads every zone again from the new text, and refuses unless each is just what it should be.
fn verify(files: Files, changed: Files, before: [Zone], request: Request) {
  claim if succeeds { each_zone_keeps_rules(before, files, changed, request) }
  claim if succeeds {
    are_in_zones(changed, before) and comments.are_kept(files, changed)
  }

  sources = catalog.sources(before)
  for file, _ in changed {
    if not sources.has(file) { fail unsafe_edit(file, :outside_zones) }
  }

  saved = as_saved(files, changed)
  directory = Directory(before, request.layout.unread())
  survey = Survey(directory, request.moves)
  may_drop = request.if_blocked is :drop
  for number, zone in before {
    edited = catalog.reload(saved, zone, request.layout)
    was = Loaded(zone)
    now = Loaded(edited)
    if audit.find_harm(survey, number, was, now, request.today, may_drop) is some(harm) {
      fail unsafe_edit(label(zone), harm)
    }

    if not wording.check(was, now, files, changed, request.moves) {
      fail unsafe_edit(label(zone), :wrong_text)
    }
  }

  if comments.find_lost(files, changed) is some(comment) {
    fail refusal("the zones can't be edited safely: this comment would be lost: {comment}")
  }
}

// A file's name doesn't tell which of its zones is meant.
fn label(zone: Zone) -> Text {
  if zone.is_shared { "{zone.file}, as {zone.apex}," } else { zone.file }
}

fn unsafe_edit(file: Str, harm: Harm) -> Refusal {
  refusal("{file} can't be edited safely: {harm.message}")
}

fn as_saved(files: Files, changed: Files) -> Files {
  claim every file: Text { result.get(file) == (changed.get(file) else files.get(file)) }

  var saved = copy files
  for file, bytes in changed { saved[file] = bytes }
  saved
}

fn changes_records(zone: Zone, moves: Moves, transfers: Transfers) -> Bool {
  if not transfers.removed.is_empty() or not transfers.arrivals.is_empty() { return true }

  // Moves can cancel out, as when a host's two addresses are swapped.
  zone.lines.any(line => is_edited(line.record, moves))
    and Set.of(zone.lines.map(line => readdressed(line.record, moves))) != zone.records()
}

fn is_edited(record: Record, moves: Moves) -> Bool {
  record.content is :address(address) and moves.is_moving(address) or moves.changes_ttl(record)
}

fn readdressed(record: Record, moves: Moves) -> Record {
  :address(address) = record.content else return record
  Record { ..record, ttl: moves.ttl_after(record), content: :address(moves.destination(address)) }
}

fn describe(zone: Zone, moves: Moves, transfers: Transfers, serial: u32) -> List<Text> {
  var report: List<Text> = ["{zone.file}: {zone.apex} serial {zone.serial} -> {serial}"]
  for number, line in zone.lines {
    match line.record.content {
      :address(from) if is_edited(line.record, moves) => {
        var change = "{line.place()}: {line.record.owner} {from}"
        if moves.is_moving(from) { change.add(" -> {moves.destination(from)}") }
        if moves.changes_ttl(line.record) {
          change.add(", TTL {line.record.ttl} -> {moves.ttl_after(line.record)}")
        }

        report.push(change)
      }
      :pointer(host) if transfers.removed.has(number) => {
        report.push("{line.place()}: removed {line.record.owner} PTR {host}")
      }
      else => {}
    }
  }

  for arrival in transfers.arrivals {
    if arrival.record.content is :pointer(host) {
      report.push("{zone.file}: added {arrival.record.owner} PTR {host}")
    }
  }

  report
}
