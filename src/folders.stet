// Which of the folder's files are looked at, and what's said of one that can't be read.
import io

// The files and subfolders that --skip leaves out, by their tidied paths.
pub data LeftOut { paths: List<Text> = [] }

// Whether the file is one of them, or is in one.
pub fn LeftOut.covers(self, file: Str) -> Bool {
  @paths.any(path => {
    rest = file.strip_prefix(path) else return false
    rest.is_empty() or rest.starts_with("/")
  })
}

pub fn is_hidden(file: Str) -> Bool { file.starts_with(".") or file.contains("/.") }

pub fn is_wanted(file: Str, left_out: LeftOut) -> Bool {
  not is_hidden(file) and not left_out.covers(file)
}

pub fn surely_exists(folder: io.Folder, name: Str) -> Bool {
  folder.exists(name) catch _ { false }
}

// If that can't be told, the file gets its note when it can't be opened either.
pub fn may_exist(folder: io.Folder, name: Str) -> Bool {
  folder.exists(name) catch _ { true }
}

pub fn unopened_note(name: Str, e: io.Error) -> Text {
  if e.reason is :link | :not_file {
    not_plain_note(name)
  } else {
    "{name} couldn't be opened: {e.reason}"
  }
}

pub fn not_plain_note(name: Str) -> Text { "{name} isn't a plain file, so it wasn't read" }
