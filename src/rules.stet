// What a move has to do to a zone's records, stated for the prover. `was` is the zone as it's read
// before the move, and `now` as it's read afterward. None of this runs: src/audit.stet checks it.
import addr { Addr }
import time { Date }
import ./moves { Moves }
import ./names { Name }
import ./records { Record }
import ./reverse { Directory }
import ./serials
import ./zones { Zone }

pub spec fn has_record(zone: Zone, record: Record) -> Bool {
  any line in zone.lines { line.record == record }
}

pub spec fn has_same_records(was: Zone, now: Zone) -> Bool {
  (every line in was.lines { has_record(now, line.record) })
    and every line in now.lines { has_record(was, line.record) }
}

// The serial rises exactly once if the records changed, and otherwise stays put.
pub spec fn serial_is_right(was: Zone, now: Zone, today: Date) -> Bool {
  now.serial
    == if has_same_records(was, now) {
      Int(was.serial)
    } else {
      serials.risen_once(was.serial, today)
    }
}

// Reverse records aside, the zone has just the records that it had, with the new addresses.
pub spec fn is_readdressed(was: Zone, now: Zone, moves: Moves) -> Bool {
  (every line in was.lines {
    line.record.content is :pointer(_)
      or any other in now.lines { becomes(line.record, other.record, moves) }
  })
    and every line in now.lines {
      line.record.content is :pointer(_)
        or any other in was.lines { becomes(other.record, line.record, moves) }
    }
}

pub spec fn becomes(was: Record, now: Record, moves: Moves) -> Bool {
  now.owner == was.owner
    and now.ttl == was.ttl
    and if was.content is :address(from) and moves.new_by_old.get(from) is some(to) {
      now.content == :address(to)
    } else {
      now.content == was.content
    }
}

// Line for line, whatever stays in the zone has the owner and the TTL that it had.
pub spec fn keeps_owners(was: Zone, now: Zone) -> Bool {
  lasting_owners(was, now) == lasting_owners(now, was)
}

// The owner and the TTL of each line, apart from the reverse records that `other` doesn't have.
pub spec fn lasting_owners(zone: Zone, other: Zone) -> [(Name, u32)] {
  zone.lines
    .filter(line => line.record.content is not :pointer(_) or has_record(other, line.record))
    .map(line => (line.record.owner, line.record.ttl))
}

// The rest is about reverse records. `directory` has all the zones as they were, and `number` says
// which of them `now` was.

pub spec fn has_address(zones: [Zone], host: Name, address: Addr) -> Bool {
  any zone in zones {
    any line in zone.lines {
      line.record.owner == host and line.record.content == :address(address)
    }
  }
}

pub spec fn is_name_of(directory: Directory, name: Name, address: Addr) -> Bool {
  directory.names_of(address) returns _ and directory.names_of(address).has(name)
}

// Whether `record` is the reverse record of a host that's leaving the address `from`. Any other
// reverse record is unrelated to the move, even if it names a host that has a moving address.
pub spec fn follows_host(directory: Directory, moves: Moves, record: Record, from: Addr) -> Bool {
  record.content is :pointer(host)
    and moves.is_moving(from)
    and has_address(directory.zones, host, from)
    and is_name_of(directory, record.owner, from)
}

// Whether the reverse record's host has the record's address once the moves are made.
pub spec fn is_true_afterward(directory: Directory, moves: Moves, record: Record) -> Bool {
  record.content is :pointer(host) and any address: Addr {
    has_address(directory.zones, host, address)
      and is_name_of(directory, record.owner, moves.destination(address))
  }
}

// A reverse record is removed exactly when its host is leaving that address for good.
pub spec fn removes_just_the_outdated(
  directory: Directory,
  moves: Moves,
  was: Zone,
  now: Zone,
) -> Bool {
  every line in was.lines {
    if line.record.content is :pointer(_) {
      has_record(now, line.record) == not is_outdated(directory, moves, line.record)
    }
  }
}

pub spec fn is_outdated(directory: Directory, moves: Moves, record: Record) -> Bool {
  (any from: Addr { follows_host(directory, moves, record, from) })
    and not is_true_afterward(directory, moves, record)
}
