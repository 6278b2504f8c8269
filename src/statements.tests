// Returns each statement's line, depth and parts, or else the mistake.
fn outline(text: Str) -> List<Text> {
  found = split(text) catch e { return ["{e.line_number}: {e.message}"] }
  found.map(statement => {
    words = statement.parts.map(part => if part is :word(word) { "<{word}>" } else { "block" })
    "{statement.line_number} {statement.depth} {words.join(" ")}"
  })
}

test "a statement is followed by those in its braces" {
  text = `
    controls {
      inet ::1 allow { !10/8; { any; }; }
        keys { k; };
    };
    zone"a"{};
    `.replace("\n", each("\n", "\r\n"))
  expect outline("{each("", "\u{feff}")}{text}") == [
    "1 0 <controls> block",
    "2 1 <inet> <::1> <allow> block <keys> block",
    "2 2 <!10/8>",
    "2 2 block",
    "2 3 <any>",
    "3 2 <k>",
    "5 0 <zone> <a> block",
  ]
}

test "a comment hides braces and quotes, and can end a word" {
  comment = each("# \"\{ /*\n", "// }; \"\n", "/* # \"\n// } */", "/*/\n**/")
  expect outline("a/b{comment}c; d;#") == ["1 0 <a/b> <c>", "2 0 <d>"]
}

test "quotes hide braces and comments, and may hold line breaks" {
  expect outline(`a "{;#//*" "" "b\"c" "d\.e\\";`) == [`1 0 <a> <{;#//*> <> <b"c> <d\.e\\>`]
  expect outline("a \"b\nc\";\nd;") == ["1 0 <a> <b\nc>", "3 0 <d>"]
}

test "broken syntax is refused, with its line" {
  expect outline(each("a;\nb", "a;\nb \{\nc;\n}", "a \{\nb\n};"))
    == ["2: this statement doesn't end with ;"]
  expect outline("a;\nb \{\nc \{ };") == ["2: a \{ isn't closed"]
  expect outline("a;\n};") == ["2: a } has no \{"]
  expect outline("a\n{each(`"b;`, `"b\";`, `"b\`)}") == ["2: a quote isn't closed"]
  expect outline("a;\n{each("/*", "/*/", "/* *\n/")}") == ["2: a comment isn't closed"]
}

test "braces can nest to any depth" {
  expect split("{"a \{".repeat(100_000)}{"};".repeat(100_000)}").last()?.depth == 99_999
}

// Any failure but a mistake would be a panic.
test "any text is split or refused" (picks: List<u8>) {
  alphabet = `a {};"\#/*` + "\n"
  found = split(picks.map(pick => alphabet[Int(pick) % alphabet.size])) catch _ { return }
  for at, statement in found {
    expect statement.depth <= if at == 0 { 0 } else { found[at - 1].depth + 1 }
  }
}
