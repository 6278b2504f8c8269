import ./fixtures { files_of, name_of, soa }

// Returns each zone's file and name, or else the reasons for the refusal.
fn survey(texts: [(Str, Str)], layout: Layout = Layout {}) -> List<Text> {
  found = load(files_of(texts), layout) catch e { return e.reasons }
  found.map(zone => "{zone.file} {zone.apex}")
}

test "a zone that doesn't give its name is named after its file" {
  file = each("a.org", "a.org.zone", "db.a.org", "x.y/a.org.db", "A.org.hosts")
  expect survey([(file, soa)]) == ["{file} a.org."]
}

test "a zone's contents count for more than its file's name" {
  expect survey([("a.org", "$ORIGIN b.org.\n{soa}")]) == ["a.org b.org."]
  expect survey([("a.org", "b.org. 60 IN SOA(ns root 7 1 2 3 4)")]) == ["a.org b.org."]
}

test "an SOA line can give any name, even one that's kept for what's invalid" {
  expect survey([("acme", "unknown-origin.invalid. 60 SOA ns root 7 1 2 3 4")])
    == ["acme unknown-origin.invalid."]
}

test "wherever an SOA line gives the zone's name, it's read as if --origin had given that" {
  file = each("a.org.txt", "a.org", "b.org.zone", "x.a.org", "org.a.org", "db.192.0.2", "acme")
  name = each("a.org", "x.a.org")
  authority = each(
    "{name}. 60 SOA ns root 7 1 2 3 4\n",
    "$ORIGIN {name}.\n{soa}",
    "$ORIGIN .\n{name} 60 SOA ns root 7 1 2 3 4\n",
    "$INCLUDE bare.inc {name}.\n",
  )

  start = each(copy authority, "$INCLUDE head.inc\n", "$INCLUDE outer.inc\n")
  hosts = each("www 60 A 10.0.0.1\n", "$INCLUDE hosts.inc\n", "$ORIGIN lab\n@ 60 CNAME www\n")
  var files: Files = Map.of_pairs([
    ("{file}", concat(each([copy start, "{hosts}"], ["{hosts}", copy start]))),
    ("outer.inc", concat(["$INCLUDE head.inc\nftp CNAME www\n"])),
    ("head.inc", concat([authority])),
    ("bare.inc", concat([soa])),
    ("hosts.inc", concat(["www 60 A 10.0.0.1\n"])),
  ])

  // The parts that it doesn't use would be taken for zones.
  given = zones.load(files, file, names.parse_full(name))
  files.retain((part, _) => given.sources.has(part))
  expect load(files, Layout {}) == [given]
}

test "a name that can't be worked out has to be given" {
  file = each("db.192.0.2", "acme.zone")
  expect survey([(file, soa)])
    == ["{file}:1: @ is relative, and the zone's name isn't known. Name it with --origin"]
  origins = Map.of_pairs([("{file}", name_of("b.org"))])
  expect survey([(file, soa)], Layout { naming: :by_contents(origins) }) == ["{file} b.org."]
  expect survey([("a.org", soa)], Layout { naming: :by_contents(origins) })
    == ["{file}: --origin names it, but there's no such file"]
}

test "a mistake in the SOA line that names a zone is reported, unless a line above needs the name" {
  (values, reason) = each(
    ("x 1 2 3 4", "the serial isn't from 0 to 4294967295"),
    ("7 1 2 3", "the SOA record has the wrong number of fields"),
    ("7 1 2 3 x", "x isn't a TTL"),
  )

  expect survey([("acme", "a.org. SOA ns root {values}")])[0] == "acme:1: {reason}"
  expect survey([("acme", "www.a.org. 60 A x\na.org. SOA ns root {values}")])[0]
    == "acme:1: the zone's name isn't known. Name it with --origin"
}

test "a reverse zone isn't given a wrong name from its file's" {
  expect survey([("rev.192.0.2.txt", "{soa}{each("10", "f.0")} PTR a.org.")])
    == ["rev.192.0.2.txt: it has reverse records, so is it rev.192.0.2.txt.? Name it with --origin"]
  expect survey([("a.org", "{soa}_ipp._tcp PTR printer")]) == ["a.org a.org."]
}

test "backups and other files aren't zones" {
  expect survey([("a.org~", soa), ("a.org.bak", soa), ("README", "; SOA\nHi"), ("raw", "\0 SOA")])
    == ["the folder has no zone files"]
}

test "a byte-order mark or a NUL byte doesn't hide a zone" {
  expect survey([("soa", soa), ("a.org", "$INCLUDE soa"), ("b.org", "\u{feff}$INCLUDE soa")])
    == ["a.org a.org.", "b.org b.org."]
  expect survey([("a.org", soa), ("b.org", "{soa}; \0")])
    == ["b.org: it has a NUL byte, so it isn't plain text. Mend it, or leave it out with --skip"]
}

test "however a zone is spelled or encoded, it's read or refused" {
  authority = each("@ 1 IN SOA", "@ 1 soa", "@ 1 TYPE6", "@ ( 1\nSOA )")
  start = each("{authority} a b 7 1 2 3 4", "$INCLUDE soa", "$INCLUDE (\nsoa )")
  text = "{each("", "; top\n")}{start}\nx TXT y\n".replace("\n", each("\n", "\r\n", "\r"))
  utf16_le = concat([[0xff, 0xfe], text.bytes.flat_map(byte => concat([[byte, 0]]))])
  utf16_be = concat([[0xfe, 0xff], text.bytes.flat_map(byte => concat([[0, byte]]))])
  files: Files = Map.of_pairs([
    ("soa", concat([soa])),
    ("a.org", concat(["$INCLUDE soa"])),
    (
      "b.org",
      each(concat([text]), concat(["\u{feff}", text]), concat([text, "\0"]), utf16_le, utf16_be),
    ),
  ])

  found = load(files, Layout {}) catch e {
    expect e.reasons.size == 1 and e.reasons[0].starts_with("b.org:")
    expect files["b.org"].has(0) or not text.has('\n')
    return
  }

  expect found.map(zone => (zone.file, zone.lines.size)) == [("a.org", 1), ("b.org", 2)]
}

test "every broken zone is reported" {
  expect survey([("a.org", "@ INN SOA a b 1 2 3 4 5"), ("b.org", soa), ("c.org", "{soa}x")])
    == ["a.org:1: INN isn't a record type", "c.org:2: the record has no type"]
}

test "an included file is part of a zone, even if it has the SOA record" {
  expect survey([("soa.inc", soa), ("a.org", "$INCLUDE soa.inc"), ("b.org", "$include soa.inc")])
    == ["a.org a.org.", "b.org b.org."]
  expect survey([("our soa", soa), ("a.org", `$INCLUDE "our soa"`)]) == ["a.org a.org."]
}

test "an include that's missing or in a loop is refused" {
  expect survey([("a.org", "{soa}$INCLUDE x")]) == ["a.org:2: x isn't among the folder's files"]
  expect survey([("a.org", "{soa}$INCLUDE x"), ("x", "$INCLUDE x")]) == ["x:1: x includes itself"]
  expect survey([("a.org", "{soa}$INCLUDE a.org"), ("b.org", soa)])
    == ["a.org: it's only reached by a loop of includes"]
}

test "a leftover file that includes another is named when it stops the run" {
  expect survey([("a.org", "{soa}$INCLUDE x"), ("x", "w A 10.0.0.1"), ("unused", "$INCLUDE x")])
    == [
      "x:1: w is relative, and the zone's name isn't known. Name it with --origin",
      "unused: it's read as a zone. If it isn't one, leave it out with --skip",
    ]
}
