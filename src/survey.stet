// Works out from the zones and the moves alone what has to happen to each reverse record, so that
// the check before a save doesn't have to take the planner's word for it.
import addr { Addr }
import ./moves { Moves }
import ./names { Name }
import ./records { Record }
import ./reverse { Directory, Home }
import ./rules { has_address, is_name_of }
import ./zones { Zone }

// What an address record says.
data Hosting { host: read Name, address: Addr }

// What a reverse record says.
data Pointer { owner: Name, host: Name }

// A reverse record that follows its host. `home` is none if no zone answers for the new address.
pub data Departure { host: read Name, ttl: u32, from: Addr, home: Home? }

pub type Survey {
  pub readonly directory: read Directory,
  pub readonly moves: read Moves,
  moving: Set<Hosting>,
  // The old addresses that such a record would follow its host from.
  leaving: Map<Pointer, List<Addr>>,
  true_afterward: Set<Pointer>,
  departures: Map<Size?, List<Departure>>,  // These are listed under their new zone.
  holders: Map<Hosting, List<Size>>,        // The zones that have a copy of each such record.
}
  claim lists_holders(@holders, @directory, @moves)
  claim every hosting: Hosting {
    @moving.has(hosting)
      == (@moves.is_moving(hosting.address)
        and has_address(@directory.zones, hosting.host, hosting.address))
  }
  claim lists_leaving(@leaving, @directory, @moves)
  claim lists_true_afterward(@true_afterward, @directory, @moves)
  claim every zone, listed in @departures {
    every departure in listed {
      departure.home?.zone == zone and is_departure(@directory, @moves, departure)
    }
  }
  claim every departure: Departure {
    if is_departure(@directory, @moves, departure) {
      @departures.get(departure.home?.zone) is some(listed) and listed.has(departure)
    }
  }

pub fn Survey.new(directory: Directory, moves: Moves) -> Survey {
  claim identical(result.directory, directory) and identical(result.moves, moves)

  moving = find_hostings(directory.zones, (_, address) => moves.is_moving(address))
  leaving = find_leaving(directory, moves, moving)
  moved_hosts = Set.of(moving.map(hosting => hosting.host))
  of_moved = find_hostings(directory.zones, (host, _) => moved_hosts.has(host))
  true_afterward = find_true_afterward(directory, moves, of_moved)
  departures =
    find_departures(directory, moves, leaving).group_by(departure => departure.home?.zone)
  holders = find_holders(directory, moves, leaving)
  Survey { directory, moves, moving: Set.of(moving), leaving, true_afterward, departures, holders }
}

pub fn Survey.is_leaving(self, host: Name, from: Addr) -> Bool {
  claim result == (@moves.is_moving(from) and has_address(@directory.zones, host, from))

  @moving.has(Hosting { host, address: from })
}

// Returns the records that belong in a zone, or for none, those that have no home.
pub fn Survey.bound_for(self, zone: Size?) -> [Departure] {
  claim every departure in result {
    departure.home?.zone == zone and is_departure(@directory, @moves, departure)
  }

  claim every departure: Departure {
    if departure.home?.zone == zone and is_departure(@directory, @moves, departure) {
      result.has(departure)
    }
  }

  @departures.get(zone) else []
}

pub fn Survey.is_known_in_views(self, number: Size, host: Name, from: Addr) -> Bool {
  claim result == rules.is_known_in_views(@directory, @moves, number, host, from)

  @directory.view_with_no_copy(number, @holders_of(host, from)) is none
}

pub fn Survey.is_lost_to_a_view(self, host: Name, from: Addr, home: Home) -> Bool {
  claim result == rules.is_lost_to_a_view(@directory, @moves, host, from, home)

  @holders_of(host, from).any(holder => {
    @directory.view_left_without(holder, host, @moves.destination(from), home) is not none
  })
}

fn Survey.holders_of(self, host: Name, from: Addr) -> [Size] {
  claim every number: Size {
    result.has(number) == rules.holds_copy(@directory, @moves, number, host, from)
  }

  @holders.get(Hosting { host, address: from }) else []
}

pub fn Survey.is_outdated(self, record: Record) -> Bool {
  claim result == rules.is_outdated(@directory, @moves, record)

  :pointer(host) = record.content else return false
  pointer = Pointer { owner: record.owner, host }
  froms = @leaving.get(pointer) else return false
  prove rules.follows_host(@directory, @moves, record, froms[0])
  not @true_afterward.has(pointer)
}

fn find_hostings(zones: [Zone], is_wanted: fn(Name, Addr) -> Bool) -> List<Hosting> {
  claim every hosting in result {
    has_address(zones, hosting.host, hosting.address) and is_wanted(hosting.host, hosting.address)
  }

  claim every host: Name, address: Addr {
    if has_address(zones, host, address) and is_wanted(host, address) {
      result.has(Hosting { host, address })
    }
  }

  var found = List<Hosting>()
  for number, zone in zones {
    invariant every done in zones[..number], line in done.lines {
      if line.record.content is :address(address) and is_wanted(line.record.owner, address) {
        found.has(Hosting { host: line.record.owner, address })
      }
    }

    for line in zone.lines {
      if line.record.content is :address(address) and is_wanted(line.record.owner, address) {
        found.push(Hosting { host: line.record.owner, address })
      }
    }
  }

  found
}

spec fn is_moved(zones: [Zone], moves: Moves, host: Name) -> Bool {
  any address: Addr {
    moves.is_moving(address) and has_address(zones, host, address)
  }
}

spec fn leaves(directory: Directory, moves: Moves, pointer: Pointer, from: Addr) -> Bool {
  moves.is_moving(from)
    and has_address(directory.zones, pointer.host, from)
    and is_name_of(directory, pointer.owner, from)
}

spec fn is_listed(leaving: Map<Pointer, List<Addr>>, pointer: Pointer, from: Addr) -> Bool {
  leaving.get(pointer) is some(froms) and froms.has(from)
}

spec fn lists_only_leaving(
  leaving: Map<Pointer, List<Addr>>,
  directory: Directory,
  moves: Moves,
) -> Bool {
  every pointer, froms in leaving {
    froms.size > 0 and every from in froms { leaves(directory, moves, pointer, from) }
  }
}

spec fn lists_leaving(
  leaving: Map<Pointer, List<Addr>>,
  directory: Directory,
  moves: Moves,
) -> Bool {
  lists_only_leaving(leaving, directory, moves) and every pointer: Pointer, from: Addr {
    if leaves(directory, moves, pointer, from) { is_listed(leaving, pointer, from) }
  }
}

fn find_leaving(directory: Directory, moves: Moves, moving: [Hosting]) -> Map<Pointer, List<Addr>> {
  proved require every hosting in moving {
    moves.is_moving(hosting.address) and has_address(directory.zones, hosting.host, hosting.address)
  }

  claim lists_only_leaving(result, directory, moves)
  claim every hosting in moving, owner: Name {
    if is_name_of(directory, owner, hosting.address) {
      is_listed(result, Pointer { owner, host: hosting.host }, hosting.address)
    }
  }

  var leaving = Map<Pointer, List<Addr>>()
  for at, hosting in moving {
    invariant lists_only_leaving(leaving, directory, moves)
    invariant every done in moving[..at], owner: Name {
      if is_name_of(directory, owner, done.address) {
        is_listed(leaving, Pointer { owner, host: done.host }, done.address)
      }
    }

    owners = directory.names_of(hosting.address)
    spec earlier = leaving
    for nth, owner in owners {
      invariant lists_only_leaving(leaving, directory, moves)
      invariant every pointer: Pointer, from: Addr {
        if is_listed(earlier, pointer, from) { is_listed(leaving, pointer, from) }
      }

      invariant every done in owners[..nth] {
        is_listed(leaving, Pointer { owner: done, host: hosting.host }, hosting.address)
      }

      leaving.get_or_insert(Pointer { owner, host: copy hosting.host }, []).push(hosting.address)
    }
  }

  leaving
}

// Hosts that aren't moving are left out, to save time.
spec fn lists_true_afterward(pointers: Set<Pointer>, directory: Directory, moves: Moves) -> Bool {
  every pointer: Pointer {
    if is_moved(directory.zones, moves, pointer.host) {
      pointers.has(pointer) == any address: Addr {
        has_address(directory.zones, pointer.host, address)
          and is_name_of(directory, pointer.owner, moves.destination(address))
      }
    }
  }
}

spec fn makes_true(directory: Directory, moves: Moves, hosting: Hosting, pointer: Pointer) -> Bool {
  hosting.host == pointer.host
    and is_name_of(directory, pointer.owner, moves.destination(hosting.address))
}

fn find_true_afterward(directory: Directory, moves: Moves, hostings: [Hosting]) -> Set<Pointer> {
  claim every pointer in result {
    any hosting in hostings { makes_true(directory, moves, hosting, pointer) }
  }

  claim every hosting in hostings, pointer: Pointer {
    if makes_true(directory, moves, hosting, pointer) { result.has(pointer) }
  }

  var pointers = Set<Pointer>()
  for at, hosting in hostings {
    invariant every done in hostings[..at], pointer: Pointer {
      if makes_true(directory, moves, done, pointer) { pointers.has(pointer) }
    }

    owners = directory.names_of(moves.destination(hosting.address))
    spec earlier = pointers
    for nth, owner in owners {
      invariant every pointer in earlier { pointers.has(pointer) }
      invariant every done in owners[..nth] {
        pointers.has(Pointer { owner: done, host: hosting.host })
      }

      pointers.put(Pointer { owner, host: copy hosting.host })
    }
  }

  pointers
}

pub spec fn is_departure(directory: Directory, moves: Moves, departure: Departure) -> Bool {
  rules.departs(directory, moves, departure.host, departure.ttl, departure.from)
    and departure.home == directory.home_if_any(moves.destination(departure.from))
}

spec fn is_departure_of(
  directory: Directory,
  moves: Moves,
  record: Record,
  departure: Departure,
) -> Bool {
  record.content == :pointer(departure.host)
    and record.ttl == departure.ttl
    and rules.follows_host(directory, moves, record, departure.from)
    and departure.home == directory.home_if_any(moves.destination(departure.from))
}

fn find_departures(
  directory: Directory,
  moves: Moves,
  leaving: Map<Pointer, List<Addr>>,
) -> List<Departure> {
  from directory
  proved require lists_leaving(leaving, directory, moves)
  claim every departure: Departure {
    result.has(departure) == is_departure(directory, moves, departure)
  }

  var found = List<Departure>()
  for number, zone in directory.zones {
    invariant every departure in found { is_departure(directory, moves, departure) }
    invariant every done in directory.zones[..number], line in done.lines, departure: Departure {
      if is_departure_of(directory, moves, line.record, departure) { found.has(departure) }
    }

    spec earlier = found
    for at, line in zone.lines {
      invariant every departure in found { is_departure(directory, moves, departure) }
      invariant every departure in earlier { found.has(departure) }
      invariant every done in zone.lines[..at], departure: Departure {
        if is_departure_of(directory, moves, done.record, departure) { found.has(departure) }
      }

      found.append(departures_of(directory, moves, leaving, line.record))
    }
  }

  found
}

fn departures_of(
  directory: Directory,
  moves: Moves,
  leaving: Map<Pointer, List<Addr>>,
  record: Record,
) -> List<Departure> {
  from record
  proved require lists_leaving(leaving, directory, moves)
  claim every departure: Departure {
    result.has(departure) == is_departure_of(directory, moves, record, departure)
  }

  :pointer(host) = record.content else return []
  froms = leaving.get(Pointer { owner: record.owner, host }) else return []
  var found = List<Departure>()
  for at, from in froms {
    invariant every departure in found { is_departure_of(directory, moves, record, departure) }
    invariant every departure: Departure {
      if is_departure_of(directory, moves, record, departure) and froms[..at].has(departure.from) {
        found.has(departure)
      }
    }

    home = directory.home_if_any(moves.destination(from))
    found.push(Departure { host, ttl: record.ttl, from, home })
  }

  found
}

spec fn is_holder(holders: Map<Hosting, List<Size>>, hosting: Hosting, number: Size) -> Bool {
  holders.get(hosting) is some(numbers) and numbers.has(number)
}

spec fn lists_holders(
  holders: Map<Hosting, List<Size>>,
  directory: Directory,
  moves: Moves,
) -> Bool {
  every hosting: Hosting, number: Size {
    is_holder(holders, hosting, number)
      == rules.holds_copy(directory, moves, number, hosting.host, hosting.address)
  }
}

fn find_holders(
  directory: Directory,
  moves: Moves,
  leaving: Map<Pointer, List<Addr>>,
) -> Map<Hosting, List<Size>> {
  from directory
  proved require lists_leaving(leaving, directory, moves)
  claim lists_holders(result, directory, moves)

  var holders = Map<Hosting, List<Size>>()
  for number, zone in directory.zones {
    invariant every hosting: Hosting, other: Size {
      is_holder(holders, hosting, other)
        == (other < number
          and rules.holds_copy(directory, moves, other, hosting.host, hosting.address))
    }

    copied = copies_in(directory, moves, leaving, zone)
    spec earlier = holders
    for at, held in copied {
      invariant every hosting: Hosting, other: Size {
        is_holder(holders, hosting, other)
          == (is_holder(earlier, hosting, other) or other == number and copied[..at].has(hosting))
      }

      _ = holders.get_or_insert(held, []).push_unique(number)
    }
  }

  holders
}

spec fn is_copy_for(directory: Directory, moves: Moves, record: Record, hosting: Hosting) -> Bool {
  record.content == :pointer(hosting.host)
    and rules.follows_host(directory, moves, record, hosting.address)
}

// Returns the host and the old address of each reverse record in the zone that follows its host.
fn copies_in(
  directory: Directory,
  moves: Moves,
  leaving: Map<Pointer, List<Addr>>,
  zone: Zone,
) -> List<Hosting> {
  from zone
  proved require lists_leaving(leaving, directory, moves)
  claim every hosting: Hosting {
    result.has(hosting)
      == any line in zone.lines { is_copy_for(directory, moves, line.record, hosting) }
  }

  var found = List<Hosting>()
  for at, line in zone.lines {
    invariant every done in zone.lines[..at], hosting: Hosting {
      if is_copy_for(directory, moves, done.record, hosting) { found.has(hosting) }
    }

    :pointer(host) = line.record.content else continue
    froms = leaving.get(Pointer { owner: line.record.owner, host }) else continue
    found.append(froms.map(from => Hosting { host, address: from }))
  }

  found
}
