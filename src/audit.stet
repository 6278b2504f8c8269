// Compares a zone with what its edited files now say, before anything is saved. This shares no code
// with the editing, so a slip there ends in a refusal and not in a damaged zone.
import time { Date }
import ./moves { Moves }
import ./names { Name }
import ./records { Record }
import ./serials
import ./zones { Zone }

pub table Harm  | message: Str {
  lost_pointer  | "an unrelated host would lose its reverse record"
  wrong_records | "a record would change that shouldn't, or wouldn't change as it should"
  wrong_serial  | "its serial wouldn't rise exactly when its records change"
}

// Returns the names that have an address that's moving.
pub fn moved_hosts(zones: [Zone], moves: Moves) -> Set<Name> {
  var hosts = Set<Name>()
  for zone in zones {
    for line in zone.lines {
      if line.record.content is :address(address) and moves.is_moving(address) {
        hosts.add(line.record.owner)
      }
    }
  }

  hosts
}

// What a name server would load from a zone's files.
pub data Loaded { serial: u32, records: Set<Record> }

pub fn loaded(zone: Zone) -> Loaded { Loaded { serial: zone.serial, records: zone.records() } }

// `wanted` has each record that the zone should end up with, including its owner and its TTL.
pub fn find_harm(
  was: Loaded,
  now: Loaded,
  wanted: Set<Record>,
  moved: Set<Name>,
  today: Date,
) -> Harm? {
  claim if result is none {
    (now.serial == was.serial) == (now.records == was.records)
      and (now.serial == was.serial or serials.looks_newer(now.serial, was.serial))
  }

  claim if result is none and now.records != was.records {
    now.serial == serials.risen_once(was.serial, today)
  }

  claim if result is none {
    every record in was.records {
      if record.content is :pointer(host) { moved.has(host) or now.records.has(record) }
    }
  }

  for record in was.records {
    if record.content is :pointer(host) and not moved.has(host) and not now.records.has(record) {
      return :lost_pointer
    }
  }

  if now.records != wanted { return :wrong_records }
  serial = if now.records == was.records { was.serial } else { serials.next(was.serial, today) }
  if now.serial == serial { none } else { :wrong_serial }
}
