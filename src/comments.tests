import ./fixtures { files_of }
import ./syntax

fn two_files(first: Str, second: Str) -> Files { files_of([("a", first), ("b", second)]) }

test "a comment may go to another file, or be copied" {
  files = two_files("1 PTR x. ; web\n", "; top\r\n")
  expect find_lost(files, two_files(each("", "; web"), "; top\r\n2 PTR x. ; web\r\n")) is none
}

test "a comment that's lost is noticed, even if another reads the same" {
  files = two_files("1 PTR x. ; web\n2 PTR y. ; web\n", "")
  expect find_lost(files, two_files("2 PTR y. ; web\n", each("", "; we", `1 TXT "; web`)))
    == "; web"
}

table Token       | written: Str {
  word            | "a"
  space           | " "
  semicolon       | ";"
  quote           | "\""
  backslash       | "\\"
  line_feed       | "\n"
  carriage_return | "\r"
}

// Each line starts with a word, since the reader passes over lines that have none.
test "the zone reader finds the same comments" (tokens: List<Token>) {
  text = "a " + tokens.map(token => token.written).join("").replace("\n", "\na ")
  entries = syntax.entries(text) catch _ { return }
  expect in_text(text)
    == entries.flat_map(entry => entry.comments.map(span => span.of(text).trim_end()))
}
