// Domain names, in a form where two spellings of one name are equal.

// `key` has the labels from the root down, in lower case, each followed by a dot, so
// WWW.Example.com is "com.example.www.". Odd bytes, such as a dot inside a label, are written as
// \DDD. A name is therefore inside a zone exactly when its key starts with the zone's.
pub type Name { pub readonly key: List<u8> }

Name is Shown {
  fn text(self) -> Text {
    if @key.is_empty() { "." } else { "{written_labels(@key)}." }
  }
}

pub table BadName | message: Str {
  empty_label     | "has an empty label"
  bad_escape      | "has a broken escape"
  no_origin       | "is relative, and the zone's name isn't known. Name it with --origin"
}

const plain = ascii_set_where(c => c is 'a'..='z' | '0'..='9' | '-' | '_' | '*' | '/')

pub fn root() -> Name { Name { key: [] } }

// Stands for an origin that isn't known yet. No file can spell it, since `parse` escapes a `?`.
pub fn unknown_origin() -> Name { Name { key: copy "?.".bytes } }

// Reads a name as a zone file writes it. One that doesn't end with a dot is relative to `origin`.
pub fn parse(word: [u8], origin: read Name?) -> Name {
  if word == ".".bytes { return root() }
  if word == "@".bytes { return origin else fail BadName.no_origin }

  var labels = List<u8>(), at = 0
  labels.reserve(word.size + 1)
  while at < word.size {
    if word[at] == '.' {
      if labels.is_empty() or labels.last() == '.' { fail BadName.empty_label }
      labels.push('.')
      at += 1
    } else {
      (byte, size) = first_byte(word[at..]) else fail BadName.bad_escape
      lower = byte.lower_ascii()
      if plain.has(lower) {
        labels.push(lower)
      } else {
        labels.extend("\\{Int(lower).zero_pad(3)}")
      }

      at += size
    }
  }

  if labels.is_empty() { fail BadName.empty_label }
  if labels.last() == '.' { return Name { key: with_reversed([], labels) } }
  base = origin else fail BadName.no_origin
  labels.push('.')
  Name { key: with_reversed(base.key, labels) }
}

// Returns `start`, followed by the labels in the opposite order. Each of them ends with a dot.
fn with_reversed(start: [u8], labels: [u8]) -> List<u8> {
  var joined = List<u8>(), rest = labels
  joined.reserve(start.size + labels.size)
  joined.extend(start)
  while not rest.is_empty() {
    last_start = if rest[..rest.size - 1].find_last('.') is some(dot) { dot + 1 } else { 0 }
    joined.extend(rest[last_start..])
    rest = rest[..last_start]
  }

  joined
}

// Reads a name that's complete with or without its last dot, as a person would give a zone's.
pub fn parse_full(word: [u8]) -> Name? {
  parse(word, root()) catch _ { none }
}

// Returns the byte that `text` starts with, and the size of its spelling, which may be \X or \DDD.
fn first_byte(text: [u8]) -> (u8, Int)? {
  if text[0] != '\\' { return (text[0], 1) }
  escaped = try text.get(1)
  if not escaped.is_digit() { return (escaped, 2) }
  digits = try text.slice(1, 4)
  (try u8.of(try digits.parse_digits(10)), 4)
}

pub fn Name.is_within(self, zone: Name) -> Bool { @key.starts_with(zone.key) }

// Returns the labels from the root down.
pub fn Name.labels(self) -> List<Text> {
  @key.split('.').filter(label => not label.is_empty()).map(label => label.utf8_lossy())
}

// Returns a key that sorts names as a person would list them in a reverse zone, with 9 before 10.
pub fn Name.rank(self) -> List<(Int, Text)> { @labels().map(label => (label.size, copy label)) }

// Returns the name as it's best written where `origin` is in force.
pub fn Name.relative_to(self, origin: Name) -> Text {
  if self == origin { return "@" }
  if origin.key.is_empty() { return "{self}" }
  if @key.strip_prefix(origin.key) is some(rest) { written_labels(rest) } else { "{self}" }
}

fn written_labels(key: [u8]) -> Text { with_reversed([], key).trim_chars(".").utf8_lossy() }
