// Checks the reverse records that arrive in a zone against those that the survey says should.
import addr { Addr }
import ./audit { Loaded }
import ./names { Name }
import ./records { Record }
import ./reverse { Home }
import ./rules
import ./survey { Departure, Survey, is_departure }
import ./zones { Zone }

// `now` is what the survey's zone at `number` has become. `expected` has the records that are bound
// for it, and `present` the reverse records that it has at their names.
pub type Arrivals {
  pub readonly survey: read Survey,
  pub readonly number: Size,
  pub readonly now: read Zone,
  expected: Map<Name, List<Departure>>,
  present: Map<Name, List<read Record>>,
}
  claim lists_expected(@expected, @survey, @number)
  claim lists_present(@present, @now, @expected)

pub fn Arrivals.new(survey: Survey, number: Size, now: Zone) -> Arrivals {
  claim identical(result.survey, survey) and result.number == number and identical(result.now, now)

  expected = find_expected(survey, number)
  present = find_present(now, expected)
  Arrivals { survey, number, now, expected, present }
}

pub fn Arrivals.are_all_expected(self, was: Loaded) -> Bool {
  claim if result {
    rules.adds_only_followers(@survey.directory, @survey.moves, @number, was.zone, @now)
  }

  @now.lines.all(line => {
    line.record.content is not :pointer(_)
      or was.records.has(line.record)
      or line.file == was.zone.file and @is_expected(line.record)
  })
}

fn Arrivals.is_expected(self, record: Record) -> Bool {
  claim if result and record.content is :pointer(host) {
    rules.is_follower(@survey.directory, @survey.moves, @number, record.owner, host, record.ttl)
  }

  :pointer(host) = record.content else return true
  departures = @expected.get(record.owner) else return false
  not @is_shared() and departures.any(departure => {
    departure.host == host
      and departure.ttl == record.ttl
      and @survey.is_known_in_views(@number, host, departure.from)
  })
}

fn Arrivals.is_shared(self) -> Bool { @survey.directory.zones[@number].is_shared }

pub fn Arrivals.are_clear_of_strangers(self, was: Loaded) -> Bool {
  claim if result {
    rules.joins_no_stranger(@survey.directory.zones, @survey.moves, was.zone, @now)
  }

  @now.lines.all(line => was.records.has(line.record) or @has_only_related_neighbors(line.record))
}

fn Arrivals.has_only_related_neighbors(self, record: Record) -> Bool {
  claim if result and record.content is :pointer(_) {
    every line in @now.lines {
      rules.may_stand_beside(@survey.directory.zones, @survey.moves, record, line.record)
    }
  }

  :pointer(host) = record.content else return true
  departures = @expected.get(record.owner) else return false
  neighbors = @present.get(record.owner) else return true

  // Either host's record may have come from the address that they share.
  froms = Set.of(departures.map(departure => departure.from)).keys()
  neighbors.all(other => other == record or share_an_address(@survey, host, other, froms))
}

// Whether `other` names a second host that leaves one of the addresses along with `host`.
fn share_an_address(survey: Survey, host: Name, other: Record, froms: [Addr]) -> Bool {
  other.content is :pointer(neighbor)
    and neighbor != host
    and froms.any(from => survey.is_leaving(host, from) and survey.is_leaving(neighbor, from))
}

pub fn Arrivals.are_complete(self, may_drop: Bool) -> Bool {
  claim if result {
    rules.receives_every_follower(@survey.directory, @survey.moves, may_drop, @number, @now)
  }

  homeless = @survey.bound_for(none)
  if not may_drop and not homeless.is_empty() { return false }
  is_complete = may_drop and @is_shared()
    or @expected.all(
      (name, departures) => departures.all(departure => @is_received(name, departure, may_drop))
    )

  prove every host: Name, ttl: u32, from: Addr {
    if is_complete and rules.departs(@survey.directory, @survey.moves, host, ttl, from) {
      rules.is_received(@survey.directory, @survey.moves, may_drop, @number, @now, host, from)
    }
  } by {
    // The departure that stands for this record is either homeless, or expected here, or bound for
    // another zone.
    home = @survey.directory.home_if_any(@survey.moves.destination(from))
    departure = Departure { host, ttl, from, home }
    prove @survey.moves.is_moving(from)
    prove if home is none { homeless.has(departure) }
    prove if home is some(found) and found.zone == @number {
      is_bound_for(@survey, departure, @number, found.name)
    }
  }

  is_complete
}

fn Arrivals.is_received(self, name: Name, departure: Departure, may_drop: Bool) -> Bool {
  home = Home { zone: @number, name }
  if @survey.is_lost_to_a_view(departure.host, departure.from, home) { return may_drop }
  @has_arrived(name, departure, may_drop)
    or may_drop and not @survey.is_known_in_views(@number, departure.host, departure.from)
}

fn Arrivals.has_arrived(self, name: Name, departure: Departure, may_drop: Bool) -> Bool {
  claim if result and @survey.moves.is_moving(departure.from) {
    rules.has_arrived(@survey.directory.zones, may_drop, @now, name, departure.host, departure.from)
  }

  records = @present.get(name) else return false
  records.any(record => {
    record.content is :pointer(host)
      and (host == departure.host or may_drop and not @survey.is_leaving(host, departure.from))
  })
}

spec fn is_bound_for(survey: Survey, departure: Departure, number: Int, name: Name) -> Bool {
  is_departure(survey.directory, survey.moves, departure)
    and departure.home is some(home)
    and home.zone == number
    and home.name == name
}

spec fn lists_expected(expected: Map<Name, List<Departure>>, survey: Survey, number: Int) -> Bool {
  (every name, departures in expected {
    every departure in departures { is_bound_for(survey, departure, number, name) }
  })
    and every name: Name, departure: Departure {
      if is_bound_for(survey, departure, number, name) {
        expected.get(name) is some(departures) and departures.has(departure)
      }
    }
}

fn find_expected(survey: Survey, number: Size) -> Map<Name, List<Departure>> {
  claim lists_expected(result, survey, number)

  survey.bound_for(number).group_by(departure => departure.home?.name else names.root())
}

spec fn lists_present(
  present: Map<Name, List<read Record>>,
  now: Zone,
  expected: Map<Name, List<Departure>>,
) -> Bool {
  (every name, records in present {
    every record in records { record.owner == name and rules.has_record(now, record) }
  })
    and every line in now.lines {
      if line.record.content is :pointer(_) and expected.has(line.record.owner) {
        present.get(line.record.owner) is some(records) and records.has(line.record)
      }
    }
}

fn find_present(now: Zone, expected: Map<Name, List<Departure>>) -> Map<Name, List<read Record>> {
  from now
  claim lists_present(result, now, expected)

  var present = Map<Name, List<read Record>>()
  for at, line in now.lines {
    invariant every done in now.lines[..at] {
      if done.record.content is :pointer(_) and expected.has(done.record.owner) {
        present.get(done.record.owner) is some(records) and records.has(done.record)
      }
    }

    if line.record.content is :pointer(_) and expected.has(line.record.owner) {
      present.get_or_insert(line.record.owner, []).push(line.record)
    }
  }

  present
}
