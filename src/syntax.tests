// Returns each entry as its line number and its words.
fn outline(text: Str) -> List<Text> {
  entries(text).map(entry => {
    words = entry.words.map(word => word.of(text).utf8_lossy())
    "{entry.line_number}: {words.join("|")}"
  })
}

test "parentheses join lines, and comments and blank lines have no words" {
  expect outline("; top (\n\n@ SOA a b (1 ; serial )\r\n  2)\r\nwww A 1.2.3.4;x")
    == ["3: @|SOA|a|b|1|2", "5: www|A|1.2.3.4"]
}

test "quotes and escapes hide what's special" {
  expect outline(`a TXT "x; (y \" z" b\;c k="1 2"`) == [`1: a|TXT|"x; (y \" z"|b\;c|k="1 2"`]
}

test "only a word that's wholly in quotes loses them" {
  for inside in ["", "a", "a b", `a\"`, `\"a\"`, `a\\`] {
    expect unquoted("\"{inside}\"") == inside.bytes
  }

  word = each("a", `"`, `"a".b`, `a."b"`, `"a"."b"`, `\"a\"`, `"a\"`)
  expect unquoted(word) == word.bytes
}

test "a byte-order mark isn't part of the first word" {
  expect outline("\u{feff}$TTL 1h") == ["1: $TTL|1h"]
}

test "a comment ends before its line break" {
  text = "a ( ; one\r\n b ) ;two"
  expect entries(text)[0].comments.map(span => span.of(text).utf8_lossy()) == ["; one", ";two"]
}

test "what isn't closed is refused" {
  expect entries(each("a\nb (\nc", "a\nb )", "a\nb \"c\nd\"", "a\n(b)")) fails Mistake {
    line_number: 2,
    ..,
  }
}

test "any bytes are refused, or split into entries that don't overlap" (bytes: List<u8>) {
  found = entries(bytes) catch _ { return }
  for at in 1..found.size { expect found[at - 1].span.end <= found[at].span.start }
}
