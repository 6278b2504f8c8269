// Checks a zone's edited records against src/rules.stet, before anything is saved. This uses
// nothing that the planner has decided, so a slip there ends in a refusal and not in a damaged
// zone.
import time { Date }
import ./arrivals { Arrivals }
import ./moves { Moves }
import ./records { Record }
import ./rules
import ./serials
import ./survey { Survey }
import ./zones { Zone }

pub table Harm     | message: Str {
  lost_pointer     | "a reverse record that has to stay would be lost"
  outdated_pointer | "a reverse record would stay at an address that its host has left"
  stray_pointer    | "a reverse record would appear where it doesn't belong"
  shared_pointer   | "a reverse record would land beside an unrelated host's"
  missing_pointer  | "a reverse record wouldn't reach its host's new address"
  wrong_records    | "a record would change that shouldn't, or wouldn't change as it should"
  wrong_owner      | "a line would inherit another owner or TTL"
  wrong_serial     | "its serial wouldn't rise exactly when its records change"
  wrong_text       | "text that has nothing to do with the move would change"
  outside_zones    | "it isn't part of a zone"
}

// A zone, with its records ready to be looked up.
pub type Loaded { pub readonly zone: read Zone, pub readonly records: Set<read Record> }
  claim every record: Record { @records.has(record) == rules.has_record(@zone, record) }

pub fn Loaded.new(zone: Zone) -> Loaded {
  claim identical(result.zone, zone)

  var records = Set<read Record>()
  records.reserve(zone.lines.size)
  for line in zone.lines { records.put(line.record) }
  Loaded { zone, records }
}

// Judges the records of `after`, which is what the survey's zone at `number` has become.
pub fn find_harm(
  survey: Survey,
  number: Size,
  before: Loaded,
  after: Loaded,
  today: Date,
  may_drop: Bool,
) -> Harm? {
  proved require identical(survey.directory.zones.get(number), some(before.zone))
  claim if result is none {
    rules.are_kept(survey.directory, survey.moves, number, after.zone, today, may_drop)
  }

  // Other servers fetch the zone again exactly when its records have changed.
  claim if result is none {
    if rules.has_same_records(before.zone, after.zone) {
      after.zone.serial == before.zone.serial
    } else {
      serials.looks_newer(after.zone.serial, before.zone.serial)
    }
  }

  // With --ttl, no cache keeps an old address, or the one that replaces it, for any other time.
  claim if result is none and survey.moves.ttl is some(given) {
    (every line in after.zone.lines {
      if line.record.content is :address(address) and survey.moves.new_by_old.has(address) {
        line.record.ttl == given.seconds
      }
    })
      and every line in before.zone.lines {
        if line.record.content is :address(from) and survey.moves.new_by_old.get(from) is some(to) {
          rules.has_record(after.zone, Record {
            owner: line.record.owner,
            ttl: given.seconds,
            content: :address(to),
          })
        }
      }
  }

  was = before.zone
  now = after.zone
  if check_removals(survey, was, after) is some(harm) { return harm }

  arrived = Arrivals(survey, number, now)
  if not arrived.are_all_expected(before) { return :stray_pointer }
  if not arrived.are_clear_of_strangers(before) { return :shared_pointer }
  if not arrived.are_complete(may_drop) { return :missing_pointer }

  if not is_readdressed(was, after, survey.moves) { return :wrong_records }
  if not keeps_owners(before, after, survey.moves) { return :wrong_owner }
  serial = if has_same_records(before, after) {
    was.serial
  } else {
    serials.next(was.serial, today)
  }

  if now.serial == serial { none } else { :wrong_serial }
}

fn check_removals(survey: Survey, was: Zone, now: Loaded) -> Harm? {
  claim (result is none)
    == rules.removes_just_the_outdated(survey.directory, survey.moves, was, now.zone)

  for line in was.lines {
    if line.record.content is not :pointer(_) { continue }
    is_kept = now.records.has(line.record)
    if is_kept == survey.is_outdated(line.record) {
      return if is_kept { :outdated_pointer } else { :lost_pointer }
    }
  }

  none
}

fn has_same_records(was: Loaded, now: Loaded) -> Bool {
  claim result == rules.has_same_records(was.zone, now.zone)

  was.records == now.records
}

fn is_readdressed(was: Zone, now: Loaded, moves: Moves) -> Bool {
  claim result == rules.is_readdressed(was, now.zone, moves)

  var expected = Set<Record>()
  for at, line in was.lines {
    invariant every record in expected {
      any other in was.lines { rules.becomes(other.record, record, moves) }
    }

    invariant every other in was.lines[..at] {
      other.record.content is :pointer(_)
        or expected.has(at_new_address(other.record, moves))
          and now.records.has(at_new_address(other.record, moves))
    }

    if line.record.content is :pointer(_) { continue }
    record = at_new_address(line.record, moves)
    if not now.records.has(record) { return false }
    expected.put(record)
  }

  now.zone.lines.all(line => line.record.content is :pointer(_) or expected.has(line.record))
}

fn at_new_address(record: Record, moves: Moves) -> Record {
  claim every other: Record { rules.becomes(record, other, moves) == (other == result) }

  :address(address) = record.content else return record
  Record { ..record, ttl: moves.ttl_after(record), content: :address(moves.destination(address)) }
}

fn keeps_owners(was: Loaded, now: Loaded, moves: Moves) -> Bool {
  claim result == rules.keeps_owners(was.zone, now.zone, moves)

  before = lasting(was.zone, now)
  after = lasting(now.zone, was)
  if before.size != after.size { return false }
  for at, record in before {
    if after[at].owner != record.owner or after[at].ttl != moves.ttl_after(record) { return false }
  }

  true
}

fn lasting(zone: Zone, other: Loaded) -> List<read Record> {
  from zone
  claim result == rules.lasting(zone, other.zone)

  zone.lines.filter_map(line => {
    is_lasting = line.record.content is not :pointer(_) or other.records.has(line.record)
    if is_lasting { line.record } else { none }
  })
}
