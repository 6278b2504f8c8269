import ./fixtures { name_of, soa, zone_of }

// Takes each zone's name, which is also its file's, and its records.
fn zones_of(texts: [(Str, Str)]) -> List<Zone> {
  texts.map(((apex, text)) => zone_of(apex, apex, "{soa} NS ns\n{text}"))
}

fn address_of(word: Str) -> Addr { addr.parse(word) else panic("not an address") }

// Returns the position of the address's zone and the name in it, or why there's none.
fn home_of(word: Str, texts: [(Str, Str)], unread_names: [Str] = []) -> Text {
  found = zones_of(texts)
  unread = unread_names.map(apex => Unread { view: :top, name: name_of(apex), is_primary: false })
  directory = Directory(found, unread)
  home = directory.home(address_of(word)) catch e { return e.reason }
  "{home.zone} {home.name}"
}

test "the most specific zone is chosen, whatever the order" {
  texts: List<(Str, Str)> = [
    ("0.10.in-addr.arpa", ""),
    ("1.0.10.in-addr.arpa", ""),
    ("10.in-addr.arpa", ""),
    ("8.b.d.0.1.0.0.2.ip6.arpa", ""),
  ]
  expect home_of("10.0.1.5", texts) == "1 5.1.0.10.in-addr.arpa."
  expect home_of("10.0.11.5", texts) == "0 5.11.0.10.in-addr.arpa."
  expect home_of("10.1.1.5", texts) == "2 5.1.1.10.in-addr.arpa."
  expect home_of("2001:db8::a", texts) == "3 a{".0".repeat(23)}.8.b.d.0.1.0.0.2.ip6.arpa."
  expect home_of("100.0.1.5", texts) == "no zone here holds 5.1.0.100.in-addr.arpa."
}

test "a zone doesn't hold what it has delegated" {
  parent: (Str, Str) = ("10.in-addr.arpa", each("1.0 NS elsewhere.", "1.0 DNAME elsewhere."))
  expect home_of("10.0.1.5", [parent])
    == "10.in-addr.arpa hands 1.0.10.in-addr.arpa. to another zone"
  expect home_of("10.0.2.5", [parent]) == "0 5.2.0.10.in-addr.arpa."
  expect home_of("10.0.1.5", [parent, ("1.0.10.in-addr.arpa", "")]) == "1 5.1.0.10.in-addr.arpa."
}

test "neither of two zones with the same name is chosen" {
  expect home_of("10.0.0.5", [("10.in-addr.arpa", ""), ("10.IN-ADDR.ARPA", "")])
    == "10.in-addr.arpa and 10.IN-ADDR.ARPA both hold 5.0.0.10.in-addr.arpa."
}

test "CNAME records are followed" {
  texts: List<(Str, Str)> = [
    ("0.0.10.in-addr.arpa", "5 CNAME 5.rev.a.org.\n6 CNAME 6.rev.b.org.\n7 CNAME 8\n8 CNAME 7"),
    ("a.org", ""),
  ]
  expect home_of("10.0.0.5", texts) == "1 5.rev.a.org."
  expect home_of("10.0.0.6", texts) == "no zone here holds 6.rev.b.org."
  expect home_of("10.0.0.7", texts) == "the CNAME records at 7.0.0.10.in-addr.arpa. form a loop"
  expect "{Directory(zones_of(texts)).names_of(address_of("10.0.0.7"))}"
    == "[7.0.0.10.in-addr.arpa., 8.0.0.10.in-addr.arpa.]"
}

test "a block's label gives its addresses" {
  expect block_range(each("64/26", "64-26", "64-127")) == (64, 127)
  expect block_range("0-25") == (0, 127) and block_range("0-31") == (0, 31)
  expect block_range("10-20") == (10, 20) and block_range("0/24") == (0, 255)
  expect block_range(each("5", "65/26", "0/8", "9-3", "a-b")) is none
}

test "the smallest block holds an address if no zone here answers for its /24" {
  blocks: List<(Str, Str)> = [("0/25.0.0.10.in-addr.arpa", ""), ("64/26.0.0.10.in-addr.arpa", "")]
  expect home_of("10.0.0.63", blocks) == "0 63.0/25.0.0.10.in-addr.arpa."
  expect home_of("10.0.0.64", blocks) == "1 64.64/26.0.0.10.in-addr.arpa."
  expect home_of("10.0.0.128", blocks) == "no zone here holds 128.0.0.10.in-addr.arpa."
  expect Directory(zones_of(blocks)).names_of(address_of("10.0.0.64")).size == 3

  with_parent = blocks + [("0.0.10.in-addr.arpa", "64/26 NS a.\n$GENERATE 64-127 $ CNAME $.64/26")]
  expect home_of("10.0.0.64", with_parent) == "1 64.64/26.0.0.10.in-addr.arpa."
  expect home_of("10.0.0.63", with_parent) == "2 63.0.0.10.in-addr.arpa."
}

test "a block isn't used if the zones here send the lookup somewhere else" {
  block: (Str, Str) = ("64/26.0.0.10.in-addr.arpa", "")
  network: (Str, Str) = ("0.0.10.in-addr.arpa", "65 PTR other.")
  expect home_of("10.0.0.65", [block, network, network])
    .ends_with("both hold 65.0.0.10.in-addr.arpa.")

  parent: (Str, Str) = ("0.10.in-addr.arpa", each("65.0 NS elsewhere.", "0 DNAME elsewhere."))
  expect home_of("10.0.0.65", [block, parent]).ends_with("to another zone")
}

test "a block is used if each of the closest zones leads to it, or leaves the /24 to others" {
  block: (Str, Str) = ("64/26.0.0.10.in-addr.arpa", "")
  parent: (Str, Str) = ("0.10.in-addr.arpa", each("65.0 CNAME 65.64/26.0", "0 NS elsewhere."))
  expect home_of("10.0.0.65", [block, parent, parent]) == "0 65.64/26.0.0.10.in-addr.arpa."

  other: (Str, Str) = ("0.10.in-addr.arpa", each("", "65.0 CNAME elsewhere."))
  expect home_of("10.0.0.65", [block, parent, other]).ends_with("both hold 65.0.0.10.in-addr.arpa.")
}

test "an unread zone hides the part of a wider one that it holds" {
  wide: (Str, Str) = ("10.in-addr.arpa", each("", "5.1.0 CNAME 5.2.0"))
  unread: List<Str> = ["in-addr.arpa", "10.in-addr.arpa", "1.0.10.in-addr.arpa"]
  expect home_of("10.0.1.5", [wide], unread)
    == "5.1.0.10.in-addr.arpa. is in 1.0.10.in-addr.arpa., which is a secondary or a skipped zone"
  expect home_of("10.0.11.5", [wide], unread) == "0 5.11.0.10.in-addr.arpa."
  expect home_of("10.0.1.5", [wide, ("1.0.10.in-addr.arpa", "")], unread)
    == "1 5.1.0.10.in-addr.arpa."
}

test "an unread zone hides a CNAME record's target, but not a block below it" {
  texts: List<(Str, Str)> = [("0.0.10.in-addr.arpa", "5 CNAME 5.rev.a.org."), ("a.org", "")]
  expect home_of("10.0.0.5", texts, ["rev.a.org"]).starts_with("5.rev.a.org. is in rev.a.org.")
  expect home_of("10.0.0.5", [("0/25.0.0.10.in-addr.arpa", "")], ["0.0.10.in-addr.arpa"])
    == "0 5.0/25.0.0.10.in-addr.arpa."
}
