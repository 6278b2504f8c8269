// Splits a file in the syntax of BIND's named.conf into statements.
import ./syntax { Mistake }

// A word has lost any quotes that it had.
pub type Part = word(Text) | block

// `depth` is the number of braces around it.
pub data Statement { line_number: Int, depth: Size, parts: List<Part> }

data Splitter {
  found: List<Statement> = [],
  enclosing: List<Size> = [],  // The positions of the statements whose braces are open.
  unended: Size? = none,       // The position of the one that the next word belongs to.
  line_number: Int = 1,
}

const word_ends = ascii_set(" \t\r\n\{};\"#")

// Returns the statements in the order that they start, so each is followed by those in its braces.
pub fn split(bytes: [u8]) -> List<Statement> {
  var splitter = Splitter {}, rest = bytes[syntax.text_start(bytes)..]
  while not rest.is_empty() {
    size = splitter.read_token(rest)
    splitter.line_number += rest[..size].count(byte => byte == '\n')
    rest = rest[size..]
  }

  splitter.expect_ended()
  if splitter.enclosing.last() is some(at) { fail splitter.mistake_in(at, "a \{ isn't closed") }
  take splitter.found
}

// Returns the size of the word, mark, space or comment that `text` starts with.
fn Splitter.read_token(edit self, text: [u8]) -> Size {
  match text {
    [' ' | '\t' | '\r' | '\n', ..] => 1
    ['#', ..] | ['/', '/', ..] => text.find_or_end('\n')
    ['/', '*', ..] => 4 + (text[2..].find_bytes("*/") else fail @mistake("a comment isn't closed"))
    [';', ..] => {
      @unended = none
      1
    }
    ['{', ..] => {
      @enclosing.push(@add(:block))
      @unended = none
      1
    }
    ['}', ..] => {
      @expect_ended()
      @unended = @enclosing.pop() else fail @mistake("a } has no \{")
      1
    }
    ['"', ..] => {
      size = quoted_size(text) else fail @mistake("a quote isn't closed")
      _ = @add(:word(text[1..size - 1].replace(`\"`, `"`).utf8_lossy()))
      size
    }
    else => {
      size = bare_size(text)
      _ = @add(:word(text[..size].utf8_lossy()))
      size
    }
  }
}

// Returns the position of the statement that the part has joined or started.
fn Splitter.add(edit self, take part: Part) -> Size {
  at = @unended else @found.size
  if at == @found.size {
    @found.push(Statement { line_number: @line_number, depth: @enclosing.size, parts: [] })
  }

  @found[at].parts.push(part)
  @unended = at
  at
}

fn Splitter.expect_ended(self) {
  if @unended is some(at) { fail @mistake_in(at, "this statement doesn't end with ;") }
}

fn Splitter.mistake(self, take message: Text) -> Mistake {
  Mistake { line_number: @line_number, message }
}

fn Splitter.mistake_in(self, at: Size, take message: Text) -> Mistake {
  Mistake { line_number: @found[at].line_number, message }
}

// A quoted word may run over several lines, as a key does.
fn quoted_size(text: [u8]) -> Size? {
  var at = 1
  while try text.get(at) != '"' {
    at += if text[at] == '\\' { 2 } else { 1 }
  }

  at + 1
}

// As in BIND, a comment may start in the middle of a word.
fn bare_size(text: [u8]) -> Size {
  var at = 1
  while at < text.size and not word_ends.has(text[at]) and text[at..] is not ['/', '/' | '*', ..] {
    at += 1
  }

  at
}
