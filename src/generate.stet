// The ranges and templates of BIND's $GENERATE lines, which stand for many records each.

// The most records that one line may stand for. Each of them is held in memory.
pub const max_records = 1_000_000

pub data Range { first: u32, last: u32, step: u32 }

pub fn Range.count(self) -> Int { (Int(@last) - @first) / @step + 1 }

// Reads FIRST-LAST or FIRST-LAST/STEP.
pub fn parse_range(word: [u8]) -> Range? {
  (bounds, step) = word.cut('/')
  (first, last) = bounds.cut('-')
  range = Range {
    first: try number(first),
    last: try number(try last),
    step: if step is some(digits) { try number(digits) } else { 1 },
  }

  if range.first <= range.last and range.step > 0 { range } else { none }
}

fn number(digits: [u8]) -> u32? { u32.of(try digits.parse_digits(10)) }

// Replaces each $ or ${OFFSET,WIDTH,BASE} with the counter. Returns none if one is malformed.
pub fn expand(template: [u8], counter: Int) -> List<u8>? {
  var expanded = List<u8>(), rest = template
  while not rest.is_empty() {
    if rest.strip_prefix("$$") is some(after) {
      expanded.push('$')
      rest = after
    } else if rest.strip_prefix(`${`) is some(after) {
      (modifiers, after_brace) = after.cut('}')
      expanded.extend(try formatted(counter, modifiers))
      rest = try after_brace
    } else if rest.strip_prefix("$") is some(after) {
      expanded.extend("{counter}")
      rest = after
    } else {
      literal = rest.first_items(if rest[0] == '\\' { 2 } else { 1 })
      expanded.extend(literal)
      rest = rest[literal.size..]
    }
  }

  expanded
}

fn formatted(counter: Int, modifiers: [u8]) -> Text? {
  parts = modifiers.split(',').list()
  if parts.size > 3 { return none }
  value = try u32.of(try counter.checked_add(try parts[0].to_int()))
  width = if parts.get(1) is some(digits) { try u8.of(try digits.parse_digits(10)) } else { 0 }
  base = if parts.get(2) is some(letter) { letter.utf8_lossy() } else { "d" }
  match base {
    "d" => Int(value).zero_pad(width)
    "o" => Int(value).to_radix(8, width)
    "x" | "X" => Int(value).hex(width)
    "n" | "N" => nibbles(value, width)
    else => none
  }
}

// Writes hex digits from the lowest up, with dots between them that count toward the width.
fn nibbles(value: Int, width: Int) -> Text {
  var text = "", left = value
  loop {
    text.add((left % 16).hex(1))
    left /= 16
    if left == 0 and text.size >= width { return text }
    text.push('.')
    if left == 0 and text.size >= width { return text }
  }
}

test "a range goes up, by a step" {
  expect parse_range("1-254") == Range { first: 1, last: 254, step: 1 }
  expect parse_range("0-8/4") == Range { first: 0, last: 8, step: 4 }
  expect parse_range(each("1", "2-1", "1-2/0", "a-b")) is none
}

test "the counter is written as the template asks" {
  expect expand(`h-$.${-20,3}.${0,4,x}.${0,0,o}.$$\$`, 26) == `h-26.006.001a.32.$\$`.bytes
  expect expand(`${0,0,n} ${0,7,n} ${0,4,n}`, 26) == "a.1 a.1.0.0 a.1.".bytes
  expect expand(each(`${1`, `${}`, `${-27}`, `${0,0,z}`, `${0,0,d,0}`), 26) is none
}
