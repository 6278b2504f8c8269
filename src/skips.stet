// Finds what the files that --skip leaves out include. A skipped zone's serial is never raised, so
// nothing that it includes may change.
import io
import ./folders
import ./includes { Finder, Search }
import ./zones { Files, Refusal }

pub data Skipped {
  // The files of the skipped zones that include another. With no list, any that does is a zone.
  zones: List<Text> = [],
  // The files that were searched as skipped zones, and all that those surely include.
  parts: Set<Text> = Set(),
  // The $INCLUDE lines of each of those, and of each file that a doubt may lead to.
  by_file: Map<Text, Includes> = Map(),
  // A note for each file or subfolder that may have includes which aren't known.
  unopened: List<Text> = [],
  // What the user can do about a zone that includes a changing file.
  advice: Text = "",
}

// What one file includes directly.
pub data Includes { files: List<Text> = [], doubts: List<Doubt> = [] }

// A path that can't be followed, but may lead into the folder. `may_mean` has the files there whose
// names it ends in.
pub type Doubt { written: Text, path: Text, may_mean: List<Text> }
  claim @path == includes.tidied(@written)

// Whether to go by just what's surely included, or by what a doubt may mean too.
type Reach = sure | possible

fn Includes.within(self, reach: Reach) -> List<Text> {
  // The claims on what's reached go by this, so it mustn't leave a file out.
  claim every file in @files { result.has(file) }
  claim if reach is :possible {
    every doubt in @doubts, file in doubt.may_mean { result.has(file) }
  }

  match reach {
    :sure => @files
    :possible => @files + @doubted_files()
  }
}

fn Includes.doubted_files(self) -> List<Text> { @doubts.flat_map(doubt => doubt.may_mean) }

// Finds all that `zone_files` include, or may include, directly or not. `files` are those that have
// been read already.
pub fn Skipped.follow(
  edit self,
  folder: io.Folder,
  files: Files,
  search: Search,
  zone_files: [Text],
  exists: fn(Str) -> Bool,
) {
  source = Source { folder, files, search }
  @parts = @explore(source, zone_files.reversed(), :sure, exists)
  @zones = zone_files.filter(file => @by_file[file] != Includes {})

  // A file that may not be meant isn't a part of the skipped zone.
  doubted = @parts.keys().flat_map(file => @by_file[file].doubted_files())
  _ = @explore(source, doubted, :possible, exists)
}

// Where the $INCLUDE lines are read from.
data Source { folder: read io.Folder, files: read Files, search: read Search }

// Fills in `by_file` for the pending files, from the last, and for all within their reach. Returns
// them all.
fn Skipped.explore(
  edit self,
  source: Source,
  take pending: List<Text>,
  reach: Reach,
  exists: fn(Str) -> Bool,
) -> Set<Text> {
  var seen = Set<Text>()
  while pending.pop() is some(file) {
    if not seen.add(file) { continue }
    if not @by_file.has(file) {
      @by_file[file] = source.includes_in(file, exists) catch e {
        @unopened.push(folders.unopened_note(file, e))
        Includes {}
      }
    }

    pending.append(@by_file[file].within(reach))
  }

  seen
}

fn Source.includes_in(self, file: Str, exists: fn(Str) -> Bool) -> Includes {
  var found = Includes {}
  for word in @paths_in(file) {
    if includes.candidates(file, word, @search).first_where(name => exists(name)) is some(name) {
      found.files.push(name)
      continue
    }

    written = word.trim_chars("\"").utf8_lossy()
    path = includes.tidied(written)
    if path.contains("../") or path.starts_with("/") and @search.server_folder is none {
      may_mean = endings(path).filter(name => exists(name))
      found.doubts.push(Doubt { written, path, may_mean })
    }
  }

  found
}

// A file may have been skipped for its size, so it's read a piece at a time.
fn Source.paths_in(self, file: Str) -> List<List<u8>> {
  if @files.get(file) is some(bytes) { return includes.paths_in(bytes) }
  var finder = Finder()
  @folder.open(file).read_with(piece => finder.add(piece))
  finder.finish()
}

// Returns each name that a file in the folder could have, and that the tidied path ends in.
fn endings(path: Str) -> List<Text> {
  parts = path.split('/').list()
  start = (parts.find_last_where(part => part is "" | "." | "..") else 0) + 1
  List.filled_by(parts.size - start, at => parts[start + at..].join("/"))
}

// Returns the file and all that it surely includes, directly or through other files.
pub fn Skipped.sources(self, file: Str) -> Set<Text> { reached(@by_file, file, :sure) }

// Returns the file and all that's within its reach, through any number of others.
fn reached(by_file: Map<Text, Includes>, file: Str, reach: Reach) -> Set<Text> {
  claim result.has(file)
  claim every source in result {
    if by_file.get(source) is some(included) {
      every other in included.within(reach) { result.has(other) }
    }
  }

  var found = Set<Text>(), pending: List<Text> = ["{file}"]
  while pending.pop() is some(source) {
    invariant found.has(file) or pending.has("{file}")
    invariant every done in found {
      if by_file.get(done) is some(included) {
        every other in included.within(reach) { found.has(other) or pending.has(other) }
      }
    }

    if found.add(source) and by_file.get(source) is some(included) {
      pending.append(included.within(reach))
    }
  }

  found
}

// No skipped zone includes a file that changes, or has a doubt that may lead to one.
pub spec fn Skipped.is_spared(self, changed: Files) -> Bool {
  (every zone in @zones, file, _ in changed { not @sources(zone).has(file) })
    and every zone in @zones { @has_only_harmless_doubts(zone, changed) }
}

spec fn Skipped.has_only_harmless_doubts(self, zone: Str, changed: Files) -> Bool {
  every source in @sources(zone) { @are_doubts_harmless_in(source, changed) }
}

spec fn Skipped.are_doubts_harmless_in(self, source: Str, changed: Files) -> Bool {
  if @by_file.get(source) is some(included) {
    every doubt in included.doubts { @is_harmless(doubt, changed) }
  }
}

// The path ends neither in a changing file's name, nor in that of a file which includes one.
spec fn Skipped.is_harmless(self, doubt: Doubt, changed: Files) -> Bool {
  opaque

  (every file, _ in changed { not ends_in(doubt.path, file) })
    and every name in endings(doubt.path) { @leads_to_no_change(name, changed) }
}

spec fn Skipped.leads_to_no_change(self, name: Str, changed: Files) -> Bool {
  opaque

  every file in reached(@by_file, name, :possible) { not changed.has(file) }
}

pub fn Skipped.refuse_changes(self, changed: Files) {
  claim succeeds == @is_spared(changed)

  reasons = @zones.flat_map(zone => {
    sources = @sources(zone)
    changed.keys()
      .filter(file => sources.has(file))
      .map(file => "{zone} is skipped, but it includes {file}, which would change")
  })

  if not reasons.is_empty() { fail Refusal { reasons: reasons + [@advice] } }

  doubt_reasons = @zones.flat_map(zone => @doubt_reasons(zone, changed))
  if not doubt_reasons.is_empty() { fail Refusal { reasons: doubt_reasons + [doubt_advice] } }
}

// Returns a reason for each changing file that one of the zone's doubts may lead to.
fn Skipped.doubt_reasons(self, zone: Str, changed: Files) -> List<Text> {
  claim result.is_empty() == @has_only_harmless_doubts(zone, changed)

  @sources(zone).keys().flat_map(source => @doubt_reasons_in(zone, source, changed))
}

fn Skipped.doubt_reasons_in(self, zone: Str, source: Str, changed: Files) -> List<Text> {
  claim result.is_empty() == @are_doubts_harmless_in(source, changed)

  included = @by_file.get(source) else return []
  included.doubts.flat_map(doubt => {
    includer = if source == zone { "it" } else { "its part {source}" }
    @harms(doubt, changed).map(harm => {
      "{zone} is skipped, but {includer} includes {doubt.written}. That may be {harm}, which would change"
    })
  })
}

// Describes each changing file that the doubt may mean, or else each that it may lead to.
fn Skipped.harms(self, doubt: Doubt, changed: Files) -> List<Text> {
  claim result.is_empty() == @is_harmless(doubt, changed)

  meant = changed.keys().filter(file => ends_in(doubt.path, file))
  if not meant.is_empty() { return meant }
  endings(doubt.path).flat_map(name => @harms_through(name, changed))
}

fn Skipped.harms_through(self, name: Str, changed: Files) -> List<Text> {
  claim result.is_empty() == @leads_to_no_change(name, changed)

  reached(@by_file, name, :possible)
    .keys()
    .filter(file => changed.has(file))
    .map(file => "{name}, and so lead to {file}")
}

fn ends_in(path: Str, file: Str) -> Bool {
  path.strip_suffix(file) is some(start) and start.ends_with("/")
}

const doubt_advice = "to go on, stop skipping the zone, or show which file it means: "
  + "write the path in full, and give --server-folder"

test "a path ends in each name that follows one of its slashes" {
  expect endings(includes.tidied(each("/etc/bind/a", "/etc//bind/./a", "/etc/bind/a/")))
    == ["etc/bind/a", "bind/a", "a"]
  expect endings(includes.tidied(each("../b/a", "c/../b/a", ".//../b//a"))) == ["b/a", "a"]
  expect endings(includes.tidied(each("/", "/./", "../..", ""))) == []
}
