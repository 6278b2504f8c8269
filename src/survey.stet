// Works out from the zones and the moves alone what has to happen to each reverse record, so that
// the check before a save doesn't have to take the planner's word for it.
import addr { Addr }
import ./moves { Moves }
import ./names { Name }
import ./records { Record }
import ./reverse { Directory }
import ./rules { has_address, is_name_of }
import ./zones { Zone }

// What an address record says.
data Hosting { host: Name, address: Addr }

// What a reverse record says.
data Pointer { owner: Name, host: Name }

pub type Survey {
  pub readonly directory: read Directory,
  pub readonly moves: read Moves,
  // The old addresses that such a record would follow a host from.
  leaving: Map<Pointer, List<Addr>>,
  true_afterward: Set<Pointer>,
}
  claim lists_leaving(@leaving, @directory, @moves)
  claim lists_true_afterward(@true_afterward, @directory, @moves)

pub fn Survey.new(directory: Directory, moves: Moves) -> Survey {
  claim identical(result.directory, directory) and identical(result.moves, moves)

  moving = find_hostings(directory.zones, (_, address) => moves.is_moving(address))
  leaving = find_leaving(directory, moves, moving)
  moved_hosts = Set.of(moving.map(hosting => hosting.host))
  of_moved = find_hostings(directory.zones, (host, _) => moved_hosts.has(host))
  true_afterward = find_true_afterward(directory, moves, of_moved)
  Survey { directory, moves, leaving, true_afterward }
}

pub fn Survey.is_outdated(self, record: Record) -> Bool {
  claim result == rules.is_outdated(@directory, @moves, record)

  :pointer(host) = record.content else return false
  pointer = Pointer { owner: record.owner, host }
  froms = @leaving.get(pointer) else return false
  prove rules.follows_host(@directory, @moves, record, froms[0])
  prove is_moved(@directory.zones, @moves, host)
  not @true_afterward.has(pointer)
}

fn find_hostings(zones: [Zone], is_wanted: fn(Name, Addr) -> Bool) -> List<Hosting> {
  claim every hosting in result {
    has_address(zones, hosting.host, hosting.address) and is_wanted(hosting.host, hosting.address)
  }

  claim every host: Name, address: Addr {
    if has_address(zones, host, address) and is_wanted(host, address) {
      result.has(Hosting { host, address })
    }
  }

  var found = List<Hosting>()
  for number, zone in zones {
    invariant every hosting in found {
      has_address(zones, hosting.host, hosting.address) and is_wanted(hosting.host, hosting.address)
    }

    invariant every done in zones[..number], line in done.lines {
      if line.record.content is :address(address) and is_wanted(line.record.owner, address) {
        found.has(Hosting { host: line.record.owner, address })
      }
    }

    for at, line in zone.lines {
      invariant every hosting in found {
        has_address(zones, hosting.host, hosting.address)
          and is_wanted(hosting.host, hosting.address)
      }

      invariant every done in zones[..number], other in done.lines {
        if other.record.content is :address(address) and is_wanted(other.record.owner, address) {
          found.has(Hosting { host: other.record.owner, address })
        }
      }

      invariant every other in zone.lines[..at] {
        if other.record.content is :address(address) and is_wanted(other.record.owner, address) {
          found.has(Hosting { host: other.record.owner, address })
        }
      }

      if line.record.content is :address(address) and is_wanted(line.record.owner, address) {
        found.push(Hosting { host: line.record.owner, address })
      }
    }
  }

  found
}

spec fn is_moved(zones: [Zone], moves: Moves, host: Name) -> Bool {
  any address: Addr {
    moves.is_moving(address) and has_address(zones, host, address)
  }
}

spec fn leaves(directory: Directory, moves: Moves, pointer: Pointer, from: Addr) -> Bool {
  moves.is_moving(from)
    and has_address(directory.zones, pointer.host, from)
    and is_name_of(directory, pointer.owner, from)
}

spec fn is_listed(leaving: Map<Pointer, List<Addr>>, pointer: Pointer, from: Addr) -> Bool {
  leaving.get(pointer) is some(froms) and froms.has(from)
}

spec fn lists_only_leaving(
  leaving: Map<Pointer, List<Addr>>,
  directory: Directory,
  moves: Moves,
) -> Bool {
  every pointer, froms in leaving {
    froms.size > 0 and every from in froms { leaves(directory, moves, pointer, from) }
  }
}

spec fn lists_leaving(
  leaving: Map<Pointer, List<Addr>>,
  directory: Directory,
  moves: Moves,
) -> Bool {
  lists_only_leaving(leaving, directory, moves) and every pointer: Pointer, from: Addr {
    if leaves(directory, moves, pointer, from) { is_listed(leaving, pointer, from) }
  }
}

fn find_leaving(directory: Directory, moves: Moves, moving: [Hosting]) -> Map<Pointer, List<Addr>> {
  proved require every hosting in moving {
    moves.is_moving(hosting.address) and has_address(directory.zones, hosting.host, hosting.address)
  }

  claim lists_only_leaving(result, directory, moves)
  claim every hosting in moving, owner: Name {
    if is_name_of(directory, owner, hosting.address) {
      is_listed(result, Pointer { owner, host: hosting.host }, hosting.address)
    }
  }

  var leaving = Map<Pointer, List<Addr>>()
  for at, hosting in moving {
    invariant lists_only_leaving(leaving, directory, moves)
    invariant every done in moving[..at], owner: Name {
      if is_name_of(directory, owner, done.address) {
        is_listed(leaving, Pointer { owner, host: done.host }, done.address)
      }
    }

    owners = directory.names_of(hosting.address)
    spec earlier = leaving
    for nth, owner in owners {
      invariant lists_only_leaving(leaving, directory, moves)
      invariant every pointer: Pointer, from: Addr {
        if is_listed(earlier, pointer, from) { is_listed(leaving, pointer, from) }
      }

      invariant every done in owners[..nth] {
        is_listed(leaving, Pointer { owner: done, host: hosting.host }, hosting.address)
      }

      leaving.get_or_insert(Pointer { owner, host: hosting.host }, []).push(hosting.address)
    }
  }

  leaving
}

// Hosts that aren't moving are left out, to save time.
spec fn lists_true_afterward(pointers: Set<Pointer>, directory: Directory, moves: Moves) -> Bool {
  every pointer: Pointer {
    if is_moved(directory.zones, moves, pointer.host) {
      pointers.has(pointer) == any address: Addr {
        has_address(directory.zones, pointer.host, address)
          and is_name_of(directory, pointer.owner, moves.destination(address))
      }
    }
  }
}

spec fn makes_true(directory: Directory, moves: Moves, hosting: Hosting, pointer: Pointer) -> Bool {
  hosting.host == pointer.host
    and is_name_of(directory, pointer.owner, moves.destination(hosting.address))
}

fn find_true_afterward(directory: Directory, moves: Moves, hostings: [Hosting]) -> Set<Pointer> {
  claim every pointer in result {
    any hosting in hostings { makes_true(directory, moves, hosting, pointer) }
  }

  claim every hosting in hostings, pointer: Pointer {
    if makes_true(directory, moves, hosting, pointer) { result.has(pointer) }
  }

  var pointers = Set<Pointer>()
  for at, hosting in hostings {
    invariant every pointer in pointers {
      any other in hostings { makes_true(directory, moves, other, pointer) }
    }

    invariant every done in hostings[..at], pointer: Pointer {
      if makes_true(directory, moves, done, pointer) { pointers.has(pointer) }
    }

    owners = directory.names_of(moves.destination(hosting.address))
    spec earlier = pointers
    for nth, owner in owners {
      invariant every pointer in pointers {
        earlier.has(pointer) or makes_true(directory, moves, hosting, pointer)
      }

      invariant every pointer in earlier { pointers.has(pointer) }
      invariant every done in owners[..nth] {
        pointers.has(Pointer { owner: done, host: hosting.host })
      }

      pointers.put(Pointer { owner, host: copy hosting.host })
    }
  }

  pointers
}
