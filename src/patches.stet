// Changes single words of a line, and single lines of a file, and leaves every other byte alone.
import ./syntax { Span }
import ./zones { Files, Line }

// The words to write in a line. Each one that's none stays as it is.
pub data Wording { owner: Text? = none, ttl: Text? = none, value: Text? = none }

// Returns the line's text with the new words.
pub fn reworded(files: Files, line: Line, wording: Wording) -> List<u8> {
  var text = copy line.span.of(files[line.file])
  start = line.span.start

  // These go from right to left, so that each leaves the positions of the next as they were.
  if wording.value is some(value) {
    overwrite(edit text, line.value_span.start - start, line.value_span.end - start, value)
  }

  if wording.ttl is some(ttl) {
    gap = if line.states_ttl { "" } else { " " }
    text =
      concat([text[..line.ttl_span.start - start], ttl, gap, text[line.ttl_span.end - start..]])
  }

  if wording.owner is some(owner) { overwrite(edit text, 0, line.owner_span.end - start, owner) }
  text
}

// Returns what's left of a line without its record: each comment, on a line of its own.
pub fn comments_only(files: Files, line: Line) -> List<u8> {
  bytes = files[line.file]
  line.comments.flat_map(comment => concat([comment.of(bytes), line_break(bytes)]))
}

// Returns the kind of line break that a file starts with.
fn line_break(bytes: [u8]) -> Str {
  if bytes.cut('\n').0.ends_with("\r") { "\r\n" } else { "\n" }
}

// Replaces a word. If it's padded with spaces, whatever follows stays in its column where it can.
fn overwrite(edit text: List<u8>, start: Size, end: Size, word: Str) {
  next = text.skip(end, " ")
  is_padded = next - end > 1 and text.get(next) is some(byte) and not byte.is_space()
  gap = if is_padded { max(next - start - word.size, 1) } else { next - end }
  text = concat([text[..start], word, " ".repeat(gap), text[next..]])
}

// New text for some lines of some files.
pub type Patches { by_file: Map<Text, Map<Span, List<u8>>> = Map() }

pub fn Patches.new() -> Patches { Patches {} }

pub fn Patches.replace(edit self, line: Line, take text: List<u8>) {
  @by_file.get_or_insert(line.file, Map()).put(line.span, text)
}

// Adds a line where another ends, after any that were added there before.
pub fn Patches.add(edit self, files: Files, file: Str, at: Size, text: [u8]) {
  ending = line_break(files[file])
  gap = Span { start: at, end: at }
  edit added = @by_file.get_or_insert(file, Map()).get_or_insert(gap, [])
  for part in (text.strip_suffix("\n") else text).split('\n') {
    added.extend(concat([part.strip_suffix("\r") else part, ending]))
  }
}

// Returns the new contents of each file that has a patch.
pub fn Patches.apply(self, files: Files) -> Files {
  var changed = Map<Text, List<u8>>()
  for file, texts in @by_file {
    bytes = files[file]
    var patched = List<u8>(), done = 0
    for span in texts.keys().sorted_by(span => (span.start, span.end)) {
      patched.extend(bytes[done..span.start])
      is_after_unended_line = span.start == bytes.size and not patched.ends_with("\n")
      if is_after_unended_line { patched.extend(line_break(bytes)) }
      patched.extend(texts[span])
      done = span.end
    }

    patched.extend(bytes[done..])
    changed[file] = patched
  }

  changed
}
