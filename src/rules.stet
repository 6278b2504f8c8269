// What a move has to do to a zone's records, stated for the prover. `was` is the zone as it's read
// before the move, and `now` as it's read afterward. None of this runs: src/audit.stet checks it.
import addr { Addr }
import time { Date }
import ./moves { Moves }
import ./names { Name }
import ./records { Record }
import ./reverse { Directory, Home }
import ./serials
import ./zones { Zone }

// `directory` has all the zones as they were, and `number` says which of them has become `now`.
pub spec fn are_kept(
  directory: Directory,
  moves: Moves,
  number: Int,
  now: Zone,
  today: Date,
  may_drop: Bool,
) -> Bool {
  opaque

  was = directory.zones.get(number) else return false
  serial_is_right(was, now, today)
    and is_readdressed(was, now, moves)
    and keeps_owners(was, now, moves)
    and removes_just_the_outdated(directory, moves, was, now)
    and adds_only_followers(directory, moves, number, was, now)
    and joins_no_stranger(directory.zones, moves, was, now)
    and receives_every_follower(directory, moves, may_drop, number, now)
}

pub spec fn has_record(zone: Zone, record: Record) -> Bool {
  any line in zone.lines { line.record == record }
}

pub spec fn has_same_records(was: Zone, now: Zone) -> Bool {
  (every line in was.lines { has_record(now, line.record) })
    and every line in now.lines { has_record(was, line.record) }
}

// The serial rises exactly once if the records changed, and otherwise stays put.
pub spec fn serial_is_right(was: Zone, now: Zone, today: Date) -> Bool {
  now.serial
    == if has_same_records(was, now) {
      Int(was.serial)
    } else {
      serials.risen_once(was.serial, today)
    }
}

// Reverse records aside, the zone has just the records that it had, with the new addresses and
// TTLs.
pub spec fn is_readdressed(was: Zone, now: Zone, moves: Moves) -> Bool {
  (every line in was.lines {
    line.record.content is :pointer(_)
      or any other in now.lines { becomes(line.record, other.record, moves) }
  })
    and every line in now.lines {
      line.record.content is :pointer(_)
        or any other in was.lines { becomes(other.record, line.record, moves) }
    }
}

pub spec fn becomes(was: Record, now: Record, moves: Moves) -> Bool {
  now.owner == was.owner
    and now.ttl == due_ttl(was, moves)
    and if was.content is :address(from) and moves.new_by_old.get(from) is some(to) {
      now.content == :address(to)
    } else {
      now.content == was.content
    }
}

// An address record at an old address gets the TTL that's given. Any other record keeps its own.
pub spec fn due_ttl(was: Record, moves: Moves) -> u32 {
  if moves.ttl is some(given) and was.content is :address(from) and moves.new_by_old.has(from) {
    given.seconds
  } else {
    was.ttl
  }
}

// Line for line, whatever stays in the zone has the owner that it had, and the TTL that it's due.
pub spec fn keeps_owners(was: Zone, now: Zone, moves: Moves) -> Bool {
  lasting(was, now).map(record => (record.owner, due_ttl(record, moves)))
    == lasting(now, was).map(record => (record.owner, record.ttl))
}

// The record of each line, apart from the reverse records that `other` doesn't have.
pub spec fn lasting(zone: Zone, other: Zone) -> [Record] {
  zone.lines
    .filter(line => line.record.content is not :pointer(_) or has_record(other, line.record))
    .map(line => line.record)
}

pub spec fn has_address(zones: [Zone], host: Name, address: Addr) -> Bool {
  any zone in zones {
    any line in zone.lines {
      line.record.owner == host and line.record.content == :address(address)
    }
  }
}

pub spec fn is_name_of(directory: Directory, name: Name, address: Addr) -> Bool {
  directory.names_of(address) returns _ and directory.names_of(address).has(name)
}

// Whether `record` is the reverse record of a host that's leaving the address `from`. Any other
// reverse record is unrelated to the move, even if it names a host that has a moving address.
pub spec fn follows_host(directory: Directory, moves: Moves, record: Record, from: Addr) -> Bool {
  record.content is :pointer(host)
    and moves.is_moving(from)
    and has_address(directory.zones, host, from)
    and is_name_of(directory, record.owner, from)
}

// Whether the reverse record's host has the record's address once the moves are made.
pub spec fn is_true_afterward(directory: Directory, moves: Moves, record: Record) -> Bool {
  record.content is :pointer(host) and any address: Addr {
    has_address(directory.zones, host, address)
      and is_name_of(directory, record.owner, moves.destination(address))
  }
}

// A reverse record is removed exactly when its host is leaving that address for good.
pub spec fn removes_just_the_outdated(
  directory: Directory,
  moves: Moves,
  was: Zone,
  now: Zone,
) -> Bool {
  opaque

  every line in was.lines {
    if line.record.content is :pointer(_) {
      has_record(now, line.record) == not is_outdated(directory, moves, line.record)
    }
  }
}

pub spec fn is_outdated(directory: Directory, moves: Moves, record: Record) -> Bool {
  (any from: Addr { follows_host(directory, moves, record, from) })
    and not is_true_afterward(directory, moves, record)
}

// Whether some zone has a reverse record, with this TTL, that follows `host` from the address.
pub spec fn departs(directory: Directory, moves: Moves, host: Name, ttl: u32, from: Addr) -> Bool {
  opaque

  any zone in directory.zones, line in zone.lines {
    line.record.content == :pointer(host)
      and line.record.ttl == ttl
      and follows_host(directory, moves, line.record, from)
  }
}

// Whether the zone at `number` has a copy of the reverse record that follows `host` from the
// address.
pub spec fn holds_copy(
  directory: Directory,
  moves: Moves,
  number: Int,
  host: Name,
  from: Addr,
) -> Bool {
  0 <= number < directory.zones.size and any line in directory.zones[number].lines {
    line.record.content == :pointer(host) and follows_host(directory, moves, line.record, from)
  }
}

// Whether every view that has the zone at `number` had such a copy, in any of its zones.
pub spec fn is_known_in_views(
  directory: Directory,
  moves: Moves,
  number: Int,
  host: Name,
  from: Addr,
) -> Bool {
  opaque

  0 <= number < directory.zones.size and every view in directory.zones[number].views {
    any holder: Size {
      holds_copy(directory, moves, holder, host, from) and directory.zones[holder].views.has(view)
    }
  }
}

// Whether a view that had such a copy would look for it somewhere else than at its new `home`.
pub spec fn is_lost_to_a_view(
  directory: Directory,
  moves: Moves,
  host: Name,
  from: Addr,
  home: Home,
) -> Bool {
  opaque

  any holder: Size {
    holds_copy(directory, moves, holder, host, from)
      and directory.view_left_without(holder, host, moves.destination(from), home) is not none
  }
}

// Each new reverse record follows its host from an old address, to where the new one is looked up.
// It's written in the zone's own file. None is added to a zone that shares that file, or to a
// view that had no copy of it.
pub spec fn adds_only_followers(
  directory: Directory,
  moves: Moves,
  number: Int,
  was: Zone,
  now: Zone,
) -> Bool {
  opaque

  every line in now.lines {
    if line.record.content is :pointer(host) and not has_record(was, line.record) {
      line.file == was.file
        and is_follower(directory, moves, number, line.record.owner, host, line.record.ttl)
    }
  }
}

pub spec fn is_follower(
  directory: Directory,
  moves: Moves,
  number: Int,
  owner: Name,
  host: Name,
  ttl: u32,
) -> Bool {
  directory.answers_for(number, owner)
    and not directory.zones[number].is_shared
    and any from: Addr {
      departs(directory, moves, host, ttl, from)
        and directory.home_if_any(moves.destination(from)) is some(home)
        and home.zone == number
        and home.name == owner
        and is_known_in_views(directory, moves, number, host, from)
    }
}

// A new reverse record only shares its name with those of other hosts from the same old address.
pub spec fn joins_no_stranger(zones: [Zone], moves: Moves, was: Zone, now: Zone) -> Bool {
  opaque

  every line in now.lines {
    if line.record.content is :pointer(_) and not has_record(was, line.record) {
      every other in now.lines { may_stand_beside(zones, moves, line.record, other.record) }
    }
  }
}

pub spec fn may_stand_beside(zones: [Zone], moves: Moves, record: Record, other: Record) -> Bool {
  if other == record or other.owner != record.owner { return true }
  :pointer(neighbor) = other.content else return true
  record.content is :pointer(host) and host != neighbor and any from: Addr {
    moves.is_moving(from) and has_address(zones, host, from) and has_address(zones, neighbor, from)
  }
}

// Each reverse record that follows its host gets there. The one exception is a record that the user
// lets be dropped, because the new address has no home, its home is in a shared file, a view
// would gain or lose it, or an unrelated host has its record.
pub spec fn receives_every_follower(
  directory: Directory,
  moves: Moves,
  may_drop: Bool,
  number: Int,
  now: Zone,
) -> Bool {
  opaque

  every host: Name, ttl: u32, from: Addr {
    if departs(directory, moves, host, ttl, from) {
      is_received(directory, moves, may_drop, number, now, host, from)
    }
  }
}

pub spec fn is_received(
  directory: Directory,
  moves: Moves,
  may_drop: Bool,
  number: Int,
  now: Zone,
  host: Name,
  from: Addr,
) -> Bool {
  home = directory.home_if_any(moves.destination(from)) else return may_drop
  if home.zone != number { return true }
  if is_lost_to_a_view(directory, moves, host, from, home) { return may_drop }
  may_drop and directory.zones[number].is_shared
    or may_drop and not is_known_in_views(directory, moves, number, host, from)
    or has_arrived(directory.zones, may_drop, now, home.name, host, from)
}

pub spec fn has_arrived(
  zones: [Zone],
  may_drop: Bool,
  now: Zone,
  name: Name,
  host: Name,
  from: Addr,
) -> Bool {
  any line in now.lines {
    line.record.owner == name
      and line.record.content is :pointer(named)
      and (named == host or may_drop and not has_address(zones, named, from))
  }
}
