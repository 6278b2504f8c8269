import ./fixtures { files_of, name_of, request_for, soa }
import ./plans
import ./zones { Files }

table Role | apex: Str             | before: Str           | after: Str {
  forward  | "acme.org"            | "www A 10.0.0.1"      | "www A 10.0.1.2"
  source   | "0.0.10.in-addr.arpa" | "1 PTR www.acme.org." | ""
  target   | "1.0.10.in-addr.arpa" | ""                    | "2 PTR www.acme.org.\n"
  wide     | "10.in-addr.arpa"     | ""                    | ""
}

type Ending = moved | half_moved | asked_for_origin

// Moves a host in a folder where one zone is in `file`, and the rest are named after their zones.
fn move_with(role: Role, file: Str, extra: [(Str, Str)] = [], has_origin: Bool = false) -> Ending {
  file_names = Role.all.map(other => "{if other == role { file } else { other.apex }}")
  var files: Files =
    Map.of(Role.all, other => (copy file_names[Int(other)], concat([soa, other.before])))
  for (name, text) in extra { files[name] = copy text.bytes }

  var request = request_for("10.0.0.1=10.0.1.2")
  if has_origin {
    request.layout.naming = :by_contents(Map.of_pairs([("{file}", name_of(role.apex))]))
  }

  plan = plans.make(files, request) catch e {
    expect e.reasons.all(reason => reason.starts_with("{file}:") and reason.ends_with("--origin"))
    return :asked_for_origin
  }

  is_whole = Role.all.all(other => {
    name = file_names[Int(other)]
    (plan.changed.get(name) else files[name]).cut('\n').1 == other.after.bytes
  })

  if is_whole { :moved } else { :half_moved }
}

test "a file's name that isn't quite its zone's doesn't leave a move half made" {
  (role, file) = each(
    (Role.source, "pri.0.0.10.in-addr.arpa"),
    (Role.target, "1.0.10.in-addr.arpa.txt"),
    (Role.target, "10.0.1.reverse"),
    (Role.forward, "acme.org.txt"),
    (Role.forward, "acme.fwd"),
  )
  expect move_with(role, file) == :asked_for_origin
  expect move_with(role, file, has_origin: true) == :moved
}

test "a zone that another includes whole doesn't leave a move half made" {
  second_domain: List<(Str, Str)> = [("b.org", "$ORIGIN b.org.\n$INCLUDE acme.org")]
  expect move_with(:forward, "acme.org", second_domain) == :asked_for_origin
  expect move_with(:forward, "acme.org", second_domain, has_origin: true) == :moved
}

test "whatever is around a zone's name in its file's, the move is whole or --origin is asked for" {
  role = each(Role.all)
  start = each("", "db.", "x/", "pri.", "named.", "zone_", "int-")
  ending = each("", ".zone", ".db", ".txt", ".zone.txt", ".internal", "-ext", "_2")
  is_usual = start is "" | "db." | "x/" and ending is "" | ".zone" | ".db"
  file = "{start}{role.apex}{ending}"
  expect move_with(role, file) == if is_usual { Ending.moved } else { Ending.asked_for_origin }
  expect move_with(role, file, has_origin: true) == :moved
}

test "an included SOA line names the zone before its file does" {
  authority = each("acme.org. 60", "$ORIGIN acme.org.\n@ 60")
  files = files_of([
    ("acme.org.txt", "$INCLUDE head.inc\nwww A 10.0.0.1\n"),
    ("head.inc", "{authority} SOA ns.isp.net. root.isp.net. 7 1 2 3 4\n"),
    ("0.10.in-addr.arpa.zone", "{soa}1.0 PTR www.acme.org.\n"),
  ])

  expect plans.make(files, request_for("10.0.0.1=10.0.1.1")).report == [
    "acme.org.txt: acme.org. serial 7 -> 8",
    "acme.org.txt:2: www.acme.org. 10.0.0.1 -> 10.0.1.1",
    "0.10.in-addr.arpa.zone: 0.10.in-addr.arpa. serial 7 -> 8",
    "0.10.in-addr.arpa.zone:2: removed 1.0.0.10.in-addr.arpa. PTR www.acme.org.",
    "0.10.in-addr.arpa.zone: added 1.1.0.10.in-addr.arpa. PTR www.acme.org.",
  ]
}

test "an odd name isn't doubted without a reason" {
  extra: List<(Str, Str)> = [
    ("2.0.10.in-addr.arpa", "{soa}1 CNAME 1.acme"),
    ("acme.2.0.10.in-addr.arpa", soa),
    ("64-26.3.0.10.in-addr.arpa", soa),
    ("8.b.d.0.1.0.0.2.ip6.arpa", soa),
    ("4.4.e164.arpa", soa),
    ("ip6.acme.org", soa),
    ("acme.org.internal", "{soa}www A 10.0.0.1"),
    ("old/0.0.10.in-addr.arpa", "{soa}1 PTR www.b.org.\n PTR ftp.acme.net.\n PTR acme.b.net."),
  ]
  expect move_with(:forward, "acme.org", extra) == :moved
}
