// Finds the files that the name server's list names, and works out which zones a run may edit.
import io
import system { FsError }
import ./catalog { Layout }
import ./config { Entry, Mention, Source }
import ./includes { Search }
import ./names { Name }
import ./zones { Files, Refusal, refusal }

// A primary zone, with its file's name in the folder.
pub data Listed { file: Text, name: Name }

pub data Listing {
  // The zones that are read and may be edited, in the order that they're reported.
  zones: List<Listed>,
}

// A file that the list names is there, but can't be opened.
pub data Unopened { message: Text }

data Reader { folder: read io.Folder, server_folder: Str? }

pub fn read(folder: io.Folder, list: Source, server_folder: Str?) -> Layout {
  var reader = Reader { folder, server_folder }
  found = config.read(list, (include, directory) => reader.read_include(include, directory))

  var listed = Set<Listed>(), reasons = Set<Text>()
  for entry in found.zones {
    if entry.kind() is not :primary { continue }
    {
      listed.add(Listed { file: reader.find_zone(entry, found.directory), name: entry.name })
    } catch Refusal(e) {
      reasons.extend(e.reasons)
    }
  }

  if not reasons.is_empty() { fail Refusal { reasons: reasons.keys() } }
  if listed.is_empty() { fail refusal("{list.name}: the list has no primary zone") }
  Layout {
    search: Search { server_folder, directory: found.directory },
    listing: Listing { zones: listed.keys().sorted_by(zone => (copy zone.file, "{zone.name}")) },
  }
}

fn Reader.read_include(self, include: Mention, directory: Str) -> Source {
  name = @find(include, include.word, directory)
  Source { name, bytes: @folder.read(name) }
}

// A signer writes X.signed from X, which is the one that's kept by hand.
fn Reader.find_zone(self, entry: Entry, directory: Str) -> Text {
  given = entry.file else fail refusal("{entry.place}: {entry.name} is primary, but has no file")
  @find(given, given.word.strip_suffix(".signed") else given.word, directory)
}

// Returns the name in the folder of `path`, which `given` stands for.
fn Reader.find(self, given: Mention, path: Str, directory: Str) -> Text {
  file = includes.locate(path, directory, @server_folder)
  trouble = @trouble_with(file) else return file else panic("a file that opens has a name")
  reason = "{given.place}: {file else path} {trouble.text()}"
  if trouble is :unopened(_) { fail Unopened { message: reason } }
  fail refusal(reason)
}

type Trouble = missing | outside | unplaced | unopened(FsError)

fn Trouble.text(self) -> Text {
  match self {
    :missing => "is missing"
    :outside => "is outside the folder"
    :unplaced => "is outside the folder, for all that's known without --server-folder"
    :unopened(:link) => "can't be opened: links aren't followed"
    :unopened(cause) => "can't be opened: {cause}"
  }
}

fn Reader.trouble_with(self, file: Str?) -> Trouble? {
  name = file else return if @server_folder is none { :unplaced } else { :outside }
  _ = @folder.open(name) catch e {
    return if e.reason is :missing | :not_folder { :missing } else { :unopened(e.reason) }
  }

  none
}

// Reads the zones' files and all that they include. No other file can stop a run, or be changed.
pub fn Listing.read_files(self, folder: io.Folder, search: Search) -> Files {
  var files = Map<Text, List<u8>>(), pending = @zones.map(zone => copy zone.file)
  while pending.pop() is some(file) {
    if files.has(file) { continue }
    files[file] = folder.read(file)
    included =
      includes.paths_in(files[file]).flat_map(path => includes.candidates(file, path, search))
    pending.extend(included.filter(name => is_plain_file(folder, name)))
  }

  files
}

// An $INCLUDE of anything else is refused, with its line, when the zone is read.
fn is_plain_file(folder: io.Folder, name: Str) -> Bool {
  stat = folder.stat(name) catch io.Error { reason: :link | :not_folder | :invalid, .. } { none }
  stat?.kind == :file
}
