// Splits a zone file into entries and words (RFC 1035, section 5.1). Everything is a position in
// the file's bytes, so that an edit can leave the rest alone, whatever its encoding.

pub data Span { start: Size, end: Size }

pub fn Span.of(self, bytes: [u8]) -> [u8] { bytes[@start..@end] }

pub fn Span.empty_start(self) -> Span { Span { start: @start, end: @start } }

// A record or a directive: one line with its line break, or several that parentheses join.
pub data Entry { line_number: Int, span: Span, words: List<Span>, comments: List<Span> }

// What's wrong with a line of the file that's being read.
pub data Mistake { line_number: Int, message: Text }

const word_ends = ascii_set(" \t\r\n;()")
const byte_order_mark: [u8] = [0xef, 0xbb, 0xbf]

pub fn text_start(bytes: [u8]) -> Size {
  if bytes.starts_with(byte_order_mark) { byte_order_mark.size } else { 0 }
}

// Returns the entries that have any words.
pub fn entries(bytes: [u8]) -> List<Entry> {
  var found = List<Entry>(), line_number = 1
  var at = text_start(bytes)
  while at < bytes.size {
    entry = read_entry(bytes, at, line_number)
    at = entry.span.end
    line_number += entry.span.of(bytes).count(byte => byte == '\n')
    if not entry.words.is_empty() { found.push(entry) }
  }

  found
}

fn read_entry(bytes: [u8], start: Size, line_number: Int) -> Entry {
  var words = List<Span>(), comments = List<Span>(), depth = 0, at = start
  if bytes[start] == '(' {
    fail Mistake { line_number, message: "a line can't start with (" }
  }

  while at < bytes.size {
    byte = bytes[at]
    var end = at + 1
    match byte {
      ' ' | '\t' | '\r' | '\n' => {}
      '(' => depth += 1
      ')' if depth == 0 => fail Mistake { line_number, message: "a ) has no (" }
      ')' => depth -= 1
      ';' => {
        end = at + bytes[at..].find_or_end('\n')
        comments.push(Span { start: at, end: if bytes[end - 1] == '\r' { end - 1 } else { end } })
      }
      else => {
        end = word_end(bytes, at) else fail Mistake { line_number, message: "a quote isn't closed" }
        words.push(Span { start: at, end })
      }
    }

    at = end
    if byte == '\n' and depth == 0 { break }
  }

  if depth > 0 { fail Mistake { line_number, message: "a ( isn't closed" } }
  Entry { line_number, span: Span { start, end: at }, words, comments }
}

// Returns what's inside a word that's wholly in double quotes, and any other word as it is.
pub fn unquoted(word: [u8]) -> [u8] {
  if not word.starts_with("\"") { return word }
  var at = 1
  while at < word.size and word[at] != '"' {
    at += if word[at] == '\\' { 2 } else { 1 }
  }

  if at == word.size - 1 { word[1..at] } else { word }
}

// Returns none if a quote is still open at the end of the line.
pub fn word_end(bytes: [u8], start: Size) -> Size? {
  var at = start, is_quoted = false
  while at < bytes.size and bytes[at] != '\n' and (is_quoted or not word_ends.has(bytes[at])) {
    if bytes[at] == '"' { is_quoted = not is_quoted }
    is_escape =
      bytes[at] == '\\' and bytes.get(at + 1) is some(next) and (is_quoted or next != '\n')
    at += if is_escape { 2 } else { 1 }
  }

  if is_quoted { none } else { at }
}
