// Changes single words of a line, and single lines of a file, and leaves every other byte alone.
import ./syntax { Span }
import ./zones { Files, Line }

// The words to write in a line. Each one that's none stays as it is.
pub data Wording { value: Text? = none }

// Returns the line's text with the new words.
pub fn reworded(files: Files, line: Line, wording: Wording) -> List<u8> {
  var text = copy line.span.of(files[line.file])
  start = line.span.start
  if wording.value is some(value) {
    overwrite(edit text, line.value_span.start - start, line.value_span.end - start, value)
  }

  text
}

// Replaces a word. If it's padded with spaces, whatever follows stays in its column where it can.
fn overwrite(edit text: List<u8>, start: Size, end: Size, word: Str) {
  next = text.skip(end, " ")
  is_padded = next - end > 1 and text.get(next) is some(byte) and not byte.is_space()
  gap = if is_padded { max(next - start - word.size, 1) } else { next - end }
  text = concat([text[..start], word, " ".repeat(gap), text[next..]])
}

// New text for some lines of some files.
pub type Patches { by_file: Map<Text, Map<Span, List<u8>>> = Map() }

pub fn Patches.new() -> Patches { Patches {} }

pub fn Patches.replace(edit self, line: Line, take text: List<u8>) {
  @by_file.get_or_insert(line.file, Map()).put(line.span, text)
}

// Returns the new contents of each file that has a patch.
pub fn Patches.apply(self, files: Files) -> Files {
  var changed = Map<Text, List<u8>>()
  for file, texts in @by_file {
    bytes = files[file]
    var patched = List<u8>(), done = 0
    for span in texts.keys().sorted_by(span => span.start) {
      patched.extend(bytes[done..span.start])
      patched.extend(texts[span])
      done = span.end
    }

    patched.extend(bytes[done..])
    changed[file] = patched
  }

  changed
}
