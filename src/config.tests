// Returns each zone's place, name, kind and file, or else the reasons for the refusal. The list is
// called `top`, and the files that it may include are given by their directory and path.
fn zones_in(text: Str, others: [(Str, Str)] = []) -> List<Text> {
  config = read(Source { name: "top", bytes: copy text.bytes }, (include, directory) => {
    name = "{directory}/{include.word}".trim_prefix("./")
    other = try others.first_where(other => other.0 == name)
    Source { name, bytes: copy other.1.bytes }
  }) catch e {
    return e.reasons
  }

  config.zones.map(zone => "{zone.place} {zone.name} {zone.kind()} {zone.file?.word else "-"}")
}

test "a zone counts at the top or directly in a view" {
  expect zones_in(`
    options { response-policy { zone "x"; }; catalog-zones { zone "x" { type master; }; }; };
    zone a { type master; file "f"; also-notify { file x; type slave; }; };
    view v { response-policy { zone "x"; } break-dnssec yes; zone "b." IN { type slave; }; };
    view w in { zone c { file g; type primary; }; zone d { type secondary; }; };
    logging { channel zone { file "log"; }; }; acl zone { any; };
    ZONE "E" in { TYPE "Master"; }; "zone" f { in-view v; };
    `)
    == [
      "top:2 a. primary f",
      "top:3 b. secondary -",
      "top:4 c. primary g",
      "top:4 d. secondary -",
      "top:6 e. primary -",
      "top:6 f. other -",
    ]
}

test "a zone with in-view is listed as the other view lists it" {
  expect zones_in(`
    view u { zone a { in-view w; }; zone b { in-view u; }; };
    view v { zone a { type master; file f; }; zone b { type master; file g; }; };
    view w { zone A. { IN-VIEW "v"; }; zone b { type master; file h; in-view v; }; };
    `)
    == [
      "top:2 a. primary f",
      "top:1 b. other -",
      "top:2 a. primary f",
      "top:2 b. primary g",
      "top:2 a. primary f",
      "top:3 b. primary h",
    ]
}

test "a zone of another class is passed over" {
  expect zones_in(each(`zone a CH { type master; };`, `view v chaos { zone a { type master; }; };`))
    == []
}

test "an include is followed wherever it stands" {
  expect zones_in(`view v { include "z"; }; view w { include z; }; acl x { include z; };`, [
    ("z", "\nzone a \{ include body; };"),
    ("body", "type master; file f;"),
  ]) == ["z:2 a. primary f", "z:2 a. primary f"]
}

test "an include starts at the directory once that's been read" {
  expect zones_in(`include z; options { include o; }; include z;`, [
    ("o", "directory live;"),
    ("z", `zone a { };`),
    ("live/z", `zone b { };`),
  ]) == ["z:1 a. other -", "live/z:1 b. other -"]
}

test "a loop of includes is refused" {
  expect zones_in("include a;", [("a", "include a;")]) == ["a:1: a includes itself"]
  expect zones_in("include a;", [("a", "include b;"), ("b", "\nacl x \{ include a; };")])
    == ["b:2: a includes itself, by way of a:1"]
}

test "a zone can only be listed once in each view" {
  expect zones_in(
    "zone a \{ type master; };\nzone A. \{ type {each("master", "slave", "forward")}; };"
  ) == ["top:2: a. is already listed in this view, at top:1"]
  expect zones_in(`view v { include z; include z; };`, [("z", `zone a { };`)])
    == ["z:1: a. is already listed in this view, at z:1"]
  expect zones_in(`zone . { type hint; }; zone . { type redirect; }; zone . { type slave; };`).size
    == 3
}

test "a missing semicolon can't hide a statement that counts" {
  (text, keyword) = each(
    (`zone a { } zone b { };`, "zone"),
    (`logging { } zone b { };`, "zone"),
    (`view v { recursion no include z; };`, "include"),
    (`options { recursion no directory d; };`, "directory"),
    (`zone a { notify no type master; };`, "type"),
    (`zone a { notify no in-view v; };`, "in-view"),
  )

  expect zones_in(text) == ["top:1: a ; is missing before {keyword}"]
}

test "a statement that counts has to be well formed" {
  (text, reason) = each(
    ("zone a;", "this zone statement isn't understood"),
    ("include;", "this include statement isn't understood"),
    (`zone a { file f g; };`, "this file statement isn't understood"),
    (`zone a { file f; file g; };`, "file is already given, at top:1"),
    (`zone a..b { };`, `"a..b" isn't a zone's name`),
  )

  expect zones_in(text) == ["top:1: {reason}"]
  expect zones_in("include z;", [("z", "\n};")]) == ["z:2: a } has no \{"]
}
