import ./config { View }
import ./fixtures { moves_of, soa_with, today, zone_of }
import ./reverse { Directory }

// The zones are for `a.`, for 10.0.0.0/16, and for three of the /24s in that.
table Area | apex: Str             | original: Str {
  forward  | "a"                   | "x A 10.0.0.1\n A 10.0.0.3\ny A 10.0.0.2\nz A 10.0.0.1"
  wide     | "0.10.in-addr.arpa"   | ""
  source   | "0.0.10.in-addr.arpa" | "1 PTR x.a.\n TXT t\n2 PTR y.a.\n3 PTR x.a.\n1 TXT t\n@ TXT t"
  target   | "1.0.10.in-addr.arpa" | "2 PTR other."
  ready    | "3.0.10.in-addr.arpa" | "1 5 PTR x.a."
}

// What's left of the source zone once x.a. has left 10.0.0.1.
const remaining = "1 TXT t\n2 PTR y.a.\n3 PTR x.a.\n1 TXT t\n@ TXT t"

fn load(area: Area, serial: Int, text: Str) -> Zone {
  zone_of("z", area.apex, "{soa_with(serial)}{text}")
}

// Judges a zone's new text, for a move from 10.0.0.1 to the address `to`.
fn judge(
  area: Area,
  text: Str,
  serial: Int = 8,
  to: Str = "10.0.1.1",
  may_drop: Bool = false,
  ttl: Str? = none,
  views: [(Area, Str)] = [],
) -> Harm? {
  var before = Area.all.map(other => load(other, 7, other.original))
  for (listed, view) in views { before[Int(listed)].views.add(View.named(view)) }
  moves = moves_of("10.0.0.1={to}", ttl)
  directory = Directory(before)
  now = load(area, serial, text)
  find_harm(
    Survey(directory, moves),
    Int(area),
    Loaded(before[Int(area)]),
    Loaded(now),
    today,
    may_drop,
  )
}

test "the serial has to rise once with a change, and stay without one" {
  expect judge(:wide, "", 7) is none and judge(:source, remaining, 8) is none
  expect judge(:wide, "", 8) == :wrong_serial
  expect judge(:source, remaining, each(6, 7, 9)) == :wrong_serial
}

test "just the moving addresses have to change" {
  readdressed = "x A 10.0.1.1\n A 10.0.0.3\ny A 10.0.0.2\nz A 10.0.1.1"
  expect judge(:forward, readdressed) is none
  (right, wrong) = each(("z A 10.0.1.1", "z A 10.0.0.1"), ("0.2", "1.1"), ("\ny", "\nw TXT t\ny"))
  expect judge(:forward, readdressed.replace(right, wrong)) == :wrong_records
}

test "just the records at an old address have to get the TTL" {
  to = each("10.0.0.1", "10.0.1.1")
  lowered = "x 5 A {to}\n 60 A 10.0.0.3\ny A 10.0.0.2\nz 5 A {to}"
  expect judge(:forward, lowered, 8, to, ttl: "5") is none
  expect judge(:forward, lowered, 7, to, ttl: "5") == :wrong_serial
  expect judge(:forward, lowered, 8, to) == :wrong_records
  (right, wrong) = each(("z 5 A", "z A"), ("z 5 A", "z 6 A"), (" 60 A", " A"))
  expect judge(:forward, lowered.replace(right, wrong), 8, to, ttl: "5") == :wrong_records
}

test "a line that would inherit another owner or TTL is noticed" {
  expect judge(:source, " TXT t\n2 PTR y.a.\n3 PTR x.a.\n@ TXT t") == :wrong_records
  expect judge(:source, "1 5 TXT t\n2 60 PTR y.a.\n3 PTR x.a.\n1 TXT t\n@ TXT t") == :wrong_records

  // Here, duplicates leave the set of records just as it should be.
  expect judge(:source, remaining.trim_prefix("1")) == :wrong_owner
}

test "an unrelated host's record can't be overwritten" {
  expect judge(:source, remaining.replace("y.a.", "x.a.")) == :lost_pointer
}

test "a moved host's record goes from the address that it leaves, and from no other" {
  expect judge(:source, remaining.replace("3 PTR x.a.\n", "")) == :lost_pointer
  expect judge(:source, Area.source.original, 7) == :outdated_pointer
}

test "a record has to arrive, with its TTL, and only once" {
  expect judge(:target, "1 PTR x.a.\n2 PTR other.") is none
  expect judge(:target, "2 PTR other.", 7, may_drop: each(false, true)) == :missing_pointer
  expect judge(:target, "2 PTR other.\n1 5 PTR x.a.") == :stray_pointer
  expect judge(:ready, "1 5 PTR x.a.", 7, "10.0.3.1") is none
  expect judge(:ready, "1 5 PTR x.a.\n 60 PTR x.a.", 8, "10.0.3.1") == :shared_pointer
}

test "a record can't land in a less specific zone, at another name, or for a host that had none" {
  expect judge(:wide, "1.1 PTR x.a.") == :stray_pointer
  expect judge(:wide, "1.2 PTR x.a.", to: "10.0.2.1") is none
  expect judge(:target, "2 PTR other.\n3 PTR x.a.") == :stray_pointer
  expect judge(:target, "2 PTR other.\n1 PTR z.a.\n1 PTR x.a.") == :stray_pointer
}

test "a record can't arrive beside an unrelated host's" {
  both = "2 PTR other.\n PTR x.a."
  expect judge(:target, both, to: "10.0.1.2", may_drop: each(false, true)) == :shared_pointer
}

test "a blocked record may only be dropped if the user has said so" {
  (area, text, serial, to) =
    each((Area.target, "2 PTR other.", 7, "10.0.1.2"), (Area.source, remaining, 8, "10.9.0.1"))
  expect judge(area, text, serial, to) == :missing_pointer
  expect judge(area, text, serial, to, may_drop: true) is none
}

test "a record can't reach a view that had no copy, or miss one that would look for it" {
  arrived = "1 PTR x.a.\n2 PTR other."
  fair: List<(Area, Str)> = [(:source, "int"), (:source, "ext"), (:target, "int")]
  expect judge(:target, arrived, views: fair) is none
  expect judge(:target, "2 PTR other.", 7, may_drop: true, views: fair) == :missing_pointer

  gaining = fair + [(Area.target, "lab")]
  losing = fair + [(Area.wide, "ext")]
  expect judge(:target, arrived, may_drop: each(false, true), views: gaining) == :stray_pointer
  expect judge(:target, arrived, views: losing) == :missing_pointer
  expect judge(:target, "2 PTR other.", 7, may_drop: true, views: each(gaining, losing)) is none
}
