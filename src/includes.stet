// Finds a file's $INCLUDE lines, and the files that they name.
import ./syntax
import ./zones { Files }

pub const separators = ascii_set(" \t()")
const line_breaks = ascii_set("\r\n")

// Collects the path of each $INCLUDE line from a file's pieces, without holding the rest of it.
// Each line is judged by itself, so that no mistake hides a later one, and nor does a byte-order
// mark, the NULs of UTF-16, or CR as a line break.
pub type Finder {
  paths: Set<List<u8>> = Set(),
  line: List<u8> = [],  // The line so far, without its indent.
  state: State = :file_start,
  is_path_below: Bool = false,  // Whether an $INCLUDE has opened a bracket before its path.
}

type State = file_start | indent | directive | other_line

pub fn Finder.new() -> Finder { Finder {} }

pub fn Finder.add(edit self, piece: [u8]) {
  var at = 0
  while at < piece.size {
    if @state is :other_line { at += piece[at..].find_in(line_breaks) else return }
    byte = piece[at]
    at += 1
    match @state {
      _ if line_breaks.has(byte) => @end_line()
      :file_start if byte >= 0x80 => {}
      _ if byte == 0 => {}
      :directive => @line.push(byte)
      _ if separators.has(byte) => @state = :indent
      _ if byte == '$' or @is_path_below => {
        @state = :directive
        @line.push(byte)
      }
      else => @state = :other_line
    }
  }
}

fn Finder.end_line(edit self) {
  @state = :indent
  if @line.is_empty() { return }

  line = replace(edit @line, [])
  keyword = loose_word(line)
  is_include = keyword.equals_no_case_ascii("$INCLUDE")
  if not is_include and not @is_path_below { return }

  start = if is_include { line.skip(keyword.size, separators) } else { 0 }
  if start == line.size or line[start] == ';' {
    if is_include { @is_path_below = line[..start].has('(') }
    return
  }

  rest = line[start..]
  @paths.add(if syntax.word_end(rest, 0) is some(end) { rest[..end] } else { loose_word(rest) })
  @is_path_below = false
}

fn loose_word(text: [u8]) -> [u8] { text[..text.find_in(separators) else text.size].cut(';').0 }

pub fn Finder.finish(edit self) -> List<List<u8>> {
  @end_line()
  @paths.keys()
}

// Returns the path of each $INCLUDE line, as it's written.
pub fn paths_in(bytes: [u8]) -> List<List<u8>> {
  var finder = Finder()
  finder.add(bytes)
  finder.finish()
}

// What's known of where the server looks for a file.
pub data Search {
  server_folder: Text? = none,  // Where the server sees the folder.
  directory: Text? = none,      // Where a relative path starts. Only the server's list can tell.
}

// Returns the file's name in the folder, if it's there.
pub fn resolve(files: Files, including: Str, word: [u8], search: Search) -> Text? {
  candidates(including, word, search).first_where(name => files.has(name))
}

// Returns the names to try, in order. If the server's directory isn't known, a relative path starts
// at the folder, or else beside `including`. A full path has to be below the server's folder.
pub fn candidates(including: Str, word: [u8], search: Search) -> List<Text> {
  path = word.trim_chars("\"").utf8() else return []
  if search.directory is some(directory) {
    return [locate(path, directory, search.server_folder) else return []]
  }

  if path.starts_with("/") {
    return [locate(path, ".", search.server_folder) else return []]
  }

  [name_below(path), name_below("{including}/../{path}")].filter_map(name => name)
}

// Returns the name in the folder that the server means by `path`, or none if that may be outside
// it.
pub fn locate(path: Str, directory: Str, server_folder: Str?) -> Text? {
  joined = followed(followed(server_folder else ".", directory), path)
  top = server_folder else return if joined.starts_with("/") { none } else { name_below(joined) }
  start = try name_below(top)
  full = try name_below(joined)
  if start.is_empty() { full } else { "{try full.strip_prefix("{start}/")}" }
}

fn followed(start: Str, path: Str) -> Text {
  if path.starts_with("/") { "{path}" } else { "{start}/{path}" }
}

// Returns another spelling of the same path, with no spare slash or `.`, unless that's all it has.
pub fn tidied(path: Str) -> Text {
  parts = parts_of(path)
  if parts.is_empty() { return path }
  "{if path.starts_with("/") { "/" } else { "" }}{parts.join("/")}"
}

// Returns the name that a path leads to from where it starts, or none if a `..` climbs above that.
fn name_below(path: Str) -> Text? {
  var kept = List<Str>()
  for part in parts_of(path) {
    if part == ".." { _ = try kept.pop() } else { kept.push(part) }
  }

  kept.join("/")
}

fn parts_of(path: Str) -> List<Str> { path.split('/').filter(part => part is not "" | ".") }

test "a path is relative to the folder, to the including file or to the server's folder" {
  var files = Map<Text, List<u8>>()
  for name in ["ns", "acme/ns", "acme/hosts"] { files[name] = [] }
  expect resolve(files, "acme/z", each("ns", "./ns", "../ns", `"ns"`), Search {}) == "ns"
  expect resolve(files, "acme/z", "hosts", Search {}) == "acme/hosts"

  search = Search { server_folder: each("/etc/bind", "/etc/bind/") }
  expect resolve(files, "acme/z", "/etc/bind/acme/ns", search) == "acme/ns"
  expect resolve(files, "acme/z", each("../../ns", "/ns", "/etc/bind2/ns"), search) is none
}

test "if the server's directory is known, a relative path starts there and nowhere else" {
  expect candidates("acme/z", "ns", Search { directory: each(".", "") }) == ["ns"]
  expect candidates("acme/z", `"ns"`, Search { directory: "live/" }) == ["live/ns"]
  expect locate("../ns", "live", none) == "ns"
  expect locate(each("../../ns", "/ns"), "live", none) is none
  expect locate("ns", "/etc/bind", none) is none
}

test "the server's folder shows where its directory is" {
  top = each("/etc/bind", "/etc//bind/")
  expect locate("ns", each("/etc/bind", "/etc/bind/", ".", "../bind"), top) == "ns"
  expect locate(each("bind/a/ns", "/etc/bind/a/ns", "../etc/bind/./a/ns"), "/etc", top) == "a/ns"
  expect locate(each("ns", "/etc/bind2/ns", "/etc/bind/../ns"), "/var/cache/bind", top) is none
  expect locate("ns", "/var/named", "/") == "var/named/ns"
}

test "every include is found, however the file is spelled, broken or cut into pieces" {
  text = """
    $INCLUDE a;x
    ; $INCLUDE x
    t TXT "open $INCLUDE x
     $include\t"b ;(c)" x
    $INCLUDE "d x
    $INCLUDE ( ; x
    ; x
      e ) x
    $INCLUDE
    x
    $INCLUDES x
    $INCLUDE (
    $INCLUDE(f)
    """.replace("\n", each("\n", "\r\n", "\r"))
  utf16 = concat([[0xff, 0xfe], text.bytes.flat_map(byte => concat([[byte, 0]]))])
  var finder = Finder()
  for piece in each(concat([text]), concat(["\u{feff}", text]), utf16).chunks(each(1, 7, 999)) {
    finder.add(piece)
  }

  expect finder.finish().map(path => path.utf8_lossy()).join("|") == `a|"b ;(c)"|"d|e|f`
}
