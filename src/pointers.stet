// Decides which reverse (PTR) records leave their old address, and where they arrive.
import addr { Addr }
import ./listing { Unread }
import ./moves { Moves }
import ./names { Name }
import ./records { Record }
import ./reverse { Directory, Home }
import ./zones { Line, Refusal, Zone }

// What happens to one zone's reverse records. Lines are given by their position in the zone.
pub data Transfers {
  removed: Set<Size> = Set(),
  carried: Set<Size> = Set(),  // The lines whose text, with its comments, arrives somewhere else.
  arrivals: List<Arrival> = [],
}

// A new record, and the line that it's a copy of.
pub data Arrival { record: Record, source: Line }

pub data Outcome {
  by_zone: List<Transfers>,
  strangers: Map<Addr, List<Name>> = Map(),  // Whose records stay at each old address.
  notes: List<Text> = [],
}

// What to do with a record that can't be moved.
pub type IfBlocked = refuse | drop

// Why a record can't be moved. It has no home, or it mustn't be put there.
data Blocked { reason: Text }

data Pointer { zone: Size, line: Size, host: Name }

data Planner {
  directory: Directory,
  hosts: Map<Addr, Set<Name>> = Map(),  // The hosts at each address that's moving.
  moved_hosts: Set<Name> = Set(),
  pointers: Map<Name, List<Pointer>> = Map(),  // Every reverse record, by its owner.
  occupants: Map<Home, List<Name>> = Map(),  // The hosts that each new address's records will name.
  holders: Map<(Addr, Name), List<Size>> = Map(),  // The zones that each host's record leaves.
  outcome: Outcome,
}

pub fn plan(zones: [Zone], moves: Moves, if_blocked: IfBlocked, unread: [Unread] = []) -> Outcome {
  var planner = Planner(zones, unread, moves), reasons = List<Text>()

  // Every record leaves before any arrives, so that one can take the place of another that moves.
  for (from, pointer) in planner.depart(zones, moves) {
    to = moves.destination(from)
    planner.arrive(zones, pointer, from, to) catch e {
      place = zones[pointer.zone].lines[pointer.line].place()
      reason = "{place}: the reverse record of {pointer.host} can't move to {to}, since {e.reason}"
      match if_blocked {
        :refuse => reasons.push(reason)
        :drop if planner.is_removed(pointer) => {
          planner.outcome.notes.push("{reason}. It's dropped")
        }
        :drop => {
          planner.outcome.notes.push(
            "{reason}. It stays, since its host will still have that address"
          )
        }
      }
    }
  }

  if not reasons.is_empty() {
    fail Refusal { reasons: reasons + ["to drop such records and go on, pass --drop-blocked"] }
  }

  take planner.outcome
}

fn Planner.new(zones: [Zone], unread: [Unread], moves: Moves) -> Planner {
  outcome = Outcome { by_zone: List.filled(zones.size, Transfers {}) }
  var planner = Planner { directory: Directory(zones, unread), outcome }
  for zone_number, zone in zones {
    for line_number, line in zone.lines {
      match line.record.content {
        :address(address) if moves.is_moving(address) => {
          planner.hosts.get_or_insert(address, Set()).add(line.record.owner)
          planner.moved_hosts.add(line.record.owner)
        }
        :pointer(host) => {
          pointer = Pointer { zone: zone_number, line: line_number, host }
          planner.pointers.get_or_insert(line.record.owner, []).push(pointer)
        }
        else => {}
      }
    }
  }

  for from, to in moves.new_by_old {
    if from != to { _ = planner.hosts.get_or_insert(from, Set()) }
  }

  planner
}

// Removes the records that name a host at the address it's leaving, and returns them. Those that no
// lookup finds come last, so that a stale copy can't take the place of the record that's in use.
fn Planner.depart(edit self, zones: [Zone], moves: Moves) -> List<(Addr, Pointer)> {
  still_true = @true_after_move(zones, moves)
  var departed = List<(Addr, Pointer)>(), hidden = List<(Addr, Pointer)>()
  var strangers = Map<Pointer, Addr>()
  for from, hosts in @hosts {
    home = @directory.home_if_any(from)
    for owner in @directory.names_of(from) {
      pointers = @pointers.get(owner) else continue
      for pointer in pointers {
        if not hosts.has(pointer.host) {
          strangers[pointer] = from
          continue
        }

        _ = @holders.get_or_insert((from, pointer.host), []).push_unique(pointer.zone)
        is_hidden = home is not none and home != Home { zone: pointer.zone, name: owner }
        if is_hidden { hidden.push((from, pointer)) } else { departed.push((from, pointer)) }
        if not still_true.has((owner, pointer.host)) {
          @outcome.by_zone[pointer.zone].removed.add(pointer.line)
        }
      }
    }
  }

  @note_staying(zones, strangers, still_true)
  departed + hidden
}

// Points out the records that stay at an old address, and any of a moved host's that may be its old
// address's by a way that isn't known here.
fn Planner.note_staying(
  edit self,
  zones: [Zone],
  strangers: Map<Pointer, Addr>,
  still_true: Set<(Name, Name)>,
) {
  for owner, pointers in @pointers {
    for pointer in pointers {
      if @is_removed(pointer) { continue }
      reason = if strangers.get(pointer) is some(from) {
        @outcome.strangers.get_or_insert(from, []).push(pointer.host)
        "{pointer.host} isn't a host at {from}"
      } else if @moved_hosts.has(pointer.host) and not still_true.has((owner, pointer.host)) {
        "no address of {pointer.host} is known to lead here"
      } else {
        continue
      }

      place = zones[pointer.zone].lines[pointer.line].place()
      @outcome.notes.push("{place}: {reason}, so its record stays")
    }
  }
}

fn Planner.is_removed(self, pointer: Pointer) -> Bool {
  @outcome.by_zone[pointer.zone].removed.has(pointer.line)
}

// Returns the owner and host of each reverse record that would be right for a moved host afterward.
// A host's old record still is if another of its addresses moves there.
fn Planner.true_after_move(self, zones: [Zone], moves: Moves) -> Set<(Name, Name)> {
  var pairs = Set<(Name, Name)>()
  for zone in zones {
    for line in zone.lines {
      if line.record.content is :address(address) and @moved_hosts.has(line.record.owner) {
        for owner in @directory.names_of(moves.destination(address)) {
          pairs.add((owner, copy line.record.owner))
        }
      }
    }
  }

  pairs
}

fn Planner.arrive(edit self, zones: [Zone], pointer: Pointer, from: Addr, to: Addr) {
  home = @directory.home(to) catch e { fail Blocked { reason: e.reason } }
  if not @occupants.has(home) { @occupants[home] = @staying_at(home) }

  match admission(@occupants[home], pointer.host, @hosts[from]) {
    :already_there => @check_views(pointer.host, from, to, home, is_added: false)
    :taken_by(other) => {
      fail Blocked { reason: "that address belongs to {other} in {zones[home.zone].file}" }
    }
    :free if zones[home.zone].is_shared => {
      zone = zones[home.zone]
      fail Blocked { reason: "{zone.apex}, in {zone.file}, shares its file with another zone" }
    }
    :free => {
      @check_views(pointer.host, from, to, home, is_added: true)
      source = zones[pointer.zone].lines[pointer.line]
      record = Record { ..source.record, owner: home.name }
      @occupants[home].push(pointer.host)
      @outcome.by_zone[pointer.zone].carried.add(pointer.line)
      @outcome.by_zone[home.zone].arrivals.push(Arrival { record, source })
    }
  }
}

// Blocks a record that a view would gain or lose.
fn Planner.check_views(self, host: Name, from: Addr, to: Addr, home: Home, is_added: Bool) {
  holders = @holders[(from, host)]
  var reasons = List<Text>()
  if is_added and @directory.view_with_no_copy(home.zone, holders) is some(view) {
    reasons.push("{view} had no copy of it")
  }

  losers = holders.filter_map(holder => @directory.view_left_without(holder, host, to, home))
  if losers.first() is some(view) { reasons.push("{view} would be left without it") }
  if not reasons.is_empty() { fail Blocked { reason: reasons.join(", and ") } }
}

fn Planner.staying_at(self, home: Home) -> List<Name> {
  pointers = @pointers.get(home.name) else return []
  staying = pointers.filter(pointer => pointer.zone == home.zone and not @is_removed(pointer))
  staying.map(pointer => pointer.host)
}

type Admission = free | already_there | taken_by(Name)

// Whether a record for `host` may join those for `occupants`. `companions` are all the hosts that
// come from the same old address. Any other is unrelated.
fn admission(occupants: [Name], host: Name, companions: Set<Name>) -> Admission {
  claim (result is :already_there) == occupants.has(host)
  claim (result is :free)
    == (not occupants.has(host) and every occupant in occupants { companions.has(occupant) })

  if occupants.has(host) { return :already_there }
  other = occupants.first_where(occupant => not companions.has(occupant)) else return :free
  :taken_by(other)
}
