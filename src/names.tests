fn name(word: Str) -> Name { parse(word, parse_full("example.com")) }

test "a name is relative to the origin unless it ends with a dot" {
  expect "{name("www")}" == "www.example.com."
  expect "{name("a.b")}" == "a.b.example.com."
  expect "{name("www.example.net.")}" == "www.example.net."
  expect "{name("@")}" == "example.com."
  expect "{name(".")}" == "."
}

test "case and escapes don't make a different name" {
  expect name("WWW") == name(`\119w\w.Example.COM.`)
  expect name(`a\.b`) != name("a.b")
  expect "{name(`a\.`)}" == `a\046.example.com.`
}

test "a zone holds whole labels only" {
  expect name("www").is_within(name("@")) and name("@").is_within(name("@"))
  expect not name("badexample.com.").is_within(name("@"))
  expect not name("example2.com.").is_within(name("@"))
  expect not name(`a\.example.com.`).is_within(name("@"))
}

test "no name that a file spells in full is within the unknown origin" {
  expect not name(each("?.", "a.?.", `\?.`, `\063.`)).is_within(unknown_origin())
}

test "broken names are refused" {
  expect name(each("", "a..b", ".a")) fails :empty_label
  expect name(each(`a\`, `a\25`, `a\256`)) fails :bad_escape
  expect parse(each("www", "@"), none) fails :no_origin
}

test "a name reads back from its spelling under any origin" (word: List<u8>, zone: List<u8>) {
  origin = parse_full(zone) else root()
  original = parse(word, origin) catch _ { return }
  expect parse(original.relative_to(origin), origin) == original
  expect parse(original.relative_to(name("@")), name("@")) == original
}
