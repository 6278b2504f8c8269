// Splits a file into pieces that can be compared with those of another version of it.
import ./syntax
import ./zones { Line, Zone }

// The text of the record `line`, or else one line that has no record, or a byte-order mark.
pub data Piece { text: [u8], line: read Line? = none }

// `file` is one of the zone's sources, and `bytes` its contents.
pub fn split(zone: Zone, file: Str, bytes: [u8]) -> List<Piece> {
  // No byte is left out of the comparison.
  claim result.flat_map(piece => piece.text) == bytes

  var at = syntax.text_start(bytes)
  var found: List<Piece> = [Piece { text: bytes[..at] }]
  for number in zone.sources[file] {
    invariant at <= bytes.size and found.flat_map(piece => piece.text) == bytes[..at]

    // One line has several records if it's generated, or if its file is included again.
    line = zone.lines[number]
    if line.span.start < at { continue }
    add_lines(edit found, bytes[at..line.span.start])
    found.push(Piece { text: line.span.of(bytes), line })
    at = line.span.end
  }

  add_lines(edit found, bytes[at..])
  found
}

fn add_lines(edit found: List<Piece>, text: [u8]) {
  from text

  claim found.flat_map(piece => piece.text) == (old found).flat_map(piece => piece.text) + text

  var at = 0
  while at < text.size {
    end = min(at + text[at..].find_or_end('\n') + 1, text.size)
    found.push(Piece { text: text[at..end] })
    at = end
  }
}

// A record's text, cut around the words that a move may write. `fields` is all that's between the
// first word after the owner and the value.
pub data Parts { owner: [u8], gap: [u8], fields: [u8], value: [u8], rest: [u8] }

// Returns none if `text` isn't that of `line`.
pub fn parts(text: [u8], line: Line) -> Parts? {
  from text
  claim if result is some(cut) {
    cut.owner + cut.gap + cut.fields + cut.value + cut.rest == text
  }

  owner_end = line.owner_span.end - line.span.start
  fields_start = line.fields_start - line.span.start
  value_start = line.value_span.start - line.span.start
  value_end = line.value_span.end - line.span.start
  Parts {
    owner: try text.slice(0, owner_end),
    gap: try text.slice(owner_end, fields_start),
    fields: try text.slice(fields_start, value_start),
    value: try text.slice(value_start, value_end),
    rest: try text.slice(value_end, text.size),
  }
}
