import ./fixtures { moves_of, soa, zone_of }

// Takes the records of the zone `a.` and of the reverse zone for 10.0.0.0/24. Returns the lines
// that leave the second, the records that arrive and the notes, or else the reasons for a refusal.
fn decide(moves: Str, forward: Str, reverse: Str, if_blocked: IfBlocked = :refuse) -> List<Text> {
  wanted = moves_of(moves.words().map(move => "10.0.{move.replace("=", "=10.0.")}").join(" "))
  both = [zone_of("f", "a", soa + forward), zone_of("r", "0.0.10.in-addr.arpa", soa + reverse)]
  outcome = plan(both, wanted, if_blocked) catch e { return e.reasons }

  transfers = outcome.by_zone[1]
  removed = transfers.removed.map(line => "-{line}")
  added = transfers.arrivals.filter_map(arrival => {
    :pointer(host) = arrival.record.content else return none
    "+{arrival.record.owner.relative_to(both[1].apex)} {host}"
  })

  removed + added + outcome.notes
}

const two_hosts = "x A 10.0.0.1\ny A 10.0.0.2"

test "a moved host's record moves, and another at the same address stays" {
  expect decide("0.1=0.5", two_hosts, "1 PTR y.a.\n PTR X.A.")
    == ["-2", "+5 x.a.", "r:2: y.a. isn't a host at 10.0.0.1, so its record stays"]
}

test "a host that had no reverse record doesn't get one" {
  expect decide(each("0.1=0.2", "0.1=9.9"), two_hosts, "2 PTR y.a.") == []
}

test "an unrelated host's record blocks the move" {
  reason = "r:2: the reverse record of x.a. can't move to 10.0.0.2, "
    + "since that address belongs to y.a. in r"
  expect decide("0.1=0.2", two_hosts, "1 PTR x.a.\n2 PTR y.a.")
    == [reason, "to drop such records and go on, pass --drop-blocked"]
  expect decide("0.1=0.2", two_hosts, "1 PTR x.a.\n2 PTR y.a.", :drop)
    == ["-1", "{reason}. It's dropped"]
}

test "a record is blocked by a host that has only just arrived, or by the lack of a zone" {
  reverse = "1 PTR x.a.\n2 PTR y.a."
  expect decide("0.1=0.5 0.2=0.5", two_hosts, reverse)[0].ends_with("belongs to x.a. in r")
  expect decide("0.1=9.9", two_hosts, reverse)[0].ends_with("holds 9.9.0.10.in-addr.arpa.")
}

test "a record may take the place of one that's leaving" {
  expect decide("0.1=0.2 0.2=0.1", two_hosts, "1 PTR x.a.\n2 PTR y.a.")
    == ["-1", "-2", "+2 x.a.", "+1 y.a."]
}

test "the names of one machine move together, and none is added twice" {
  expect decide("0.1=0.5", "x A 10.0.0.1\ny A 10.0.0.1", "1 PTR x.a.\n PTR y.a.\n5 PTR x.a.")
    == ["-1", "-2", "+5 y.a."]
}

test "a record stays if its host will still be at that address" {
  forward = "x A 10.0.0.1\n A 10.0.0.2"
  expect decide("0.1=0.2 0.2=0.3", forward, "1 PTR x.a.\n2 PTR x.a.") == ["-1", "+3 x.a."]
  expect decide("0.1=0.5", forward, "1 CNAME 2\n2 PTR x.a.") == ["+5 x.a."]
}

test "a blocked record that stays isn't said to be dropped" {
  [note] = decide("0.1=9.9 0.2=0.1", "x A 10.0.0.1\n A 10.0.0.2", "1 PTR x.a.", :drop)
    else panic("the record stays, with one note")
  expect note.ends_with("It stays, since its host will still have that address")
}

test "a record that two old addresses lead to isn't said to stay if it moves" {
  expect decide("0.1=0.5 0.2=0.6", two_hosts, "1 CNAME 2\n2 PTR y.a.") == ["-2", "+6 y.a."]
}
