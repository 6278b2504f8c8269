// Finds what the files that --skip leaves out include. A skipped zone's serial is never raised, so
// nothing that it includes may change.
import io
import ./folders
import ./includes { Finder, Search }
import ./zones { Files, Refusal }

pub data Skipped {
  // The files of the skipped zones that include another. With no list, any that does is a zone.
  zones: List<Text> = [],
  // What each of those includes directly, and so on for each file that's reached.
  includes: Map<Text, List<Text>> = Map(),
  // A note for each file or subfolder that may have includes which aren't known.
  unopened: List<Text> = [],
  // The paths that each file includes, and that can't be followed but may lead into the folder.
  unfollowed: Map<Text, List<Text>> = Map(),
  // What each file that such a path may mean includes, or may include, and so on from those.
  may_include: Map<Text, List<Text>> = Map(),
  // What the user can do about a zone that includes a changing file.
  advice: Text = "",
}

// Finds all that the files in `counted` include, or may include, directly or not. `files` are
// those that have been read already.
pub fn Skipped.follow(
  edit self,
  folder: io.Folder,
  files: Files,
  search: Search,
  counted: [Text],
  exists: fn(Str) -> Bool,
) {
  var pending = counted.reversed()
  while pending.pop() is some(file) {
    if @includes.has(file) { continue }
    (included, unfollowed) = @read_includes(folder, files, search, file, exists)
    if not unfollowed.is_empty() { @unfollowed[file] = unfollowed }
    pending.extend(included)
    @includes[file] = included
  }

  @zones = counted.filter(file => not @includes[file].is_empty() or @unfollowed.has(file))

  // These are kept apart, since a file that may not be meant isn't a part of the skipped zone.
  pending = @unfollowed.values().flat_map(paths => meanings(paths, exists))
  while pending.pop() is some(file) {
    if @may_include.has(file) { continue }
    (included, unfollowed) = if @includes.has(file) {
      (copy @includes[file], copy (@unfollowed.get(file) else []))
    } else {
      @read_includes(folder, files, search, file, exists)
    }

    @may_include[file] = included + meanings(unfollowed, exists)
    pending.extend(@may_include[file])
  }
}

// Returns the files that `file` includes directly, and its paths that can't be followed.
fn Skipped.read_includes(
  edit self,
  folder: io.Folder,
  files: Files,
  search: Search,
  file: Str,
  exists: fn(Str) -> Bool,
) -> (List<Text>, List<Text>) {
  paths = paths_in(folder, files, file) catch e {
    @unopened.push(folders.unopened_note(file, e))
    []
  }

  var included = List<Text>(), unfollowed = List<Text>()
  for path in paths {
    written = path.trim_chars("\"").utf8_lossy()
    if includes.candidates(file, path, search).first_where(name => exists(name)) is some(name) {
      included.push(name)
    } else if includes.tidied(written).contains("../")
        or written.starts_with("/") and search.server_folder is none {
      unfollowed.push(written)
    }
  }

  (included, unfollowed)
}

// Returns the files in the folder whose names end one of the paths.
fn meanings(paths: [Text], exists: fn(Str) -> Bool) -> List<Text> {
  paths.flat_map(path => endings(includes.tidied(path))).filter(name => exists(name))
}

// Returns each name that a file in the folder could have, and that the tidied path ends in.
fn endings(path: Str) -> List<Text> {
  parts = path.split('/').list()
  start = (parts.find_last_where(part => part is "" | "." | "..") else 0) + 1
  List.filled_by(parts.size - start, at => parts[start + at..].join("/"))
}

// A file may have been skipped for its size, so it's read a piece at a time.
fn paths_in(folder: io.Folder, files: Files, file: Str) -> List<List<u8>> {
  if files.get(file) is some(bytes) { return includes.paths_in(bytes) }
  var finder = Finder()
  folder.open(file).read_with(piece => finder.add(piece))
  finder.finish()
}

// Returns the file and all that it includes, directly or through other files.
pub fn Skipped.sources(self, file: Str) -> Set<Text> { reached(@includes, file) }

// Returns the file and all that it leads to. `links` has what each file leads to directly.
fn reached(links: Map<Text, List<Text>>, file: Str) -> Set<Text> {
  claim result.has(file)
  claim every source in result {
    if links.get(source) is some(included) {
      every other in included { result.has(other) }
    }
  }

  var found = Set<Text>(), pending: List<Text> = ["{file}"]
  while pending.pop() is some(source) {
    invariant found.has(file) or pending.has("{file}")
    invariant every done in found {
      if links.get(done) is some(included) {
        every other in included { found.has(other) or pending.has(other) }
      }
    }

    if found.add(source) and links.get(source) is some(included) { pending.extend(included) }
  }

  found
}

// No skipped zone includes a file that changes, or a path that may be the server's way to one.
pub spec fn Skipped.is_spared(self, changed: Files) -> Bool {
  (every zone in @zones, file, _ in changed { not @sources(zone).has(file) })
    and every zone in @zones { @is_beyond_doubt(zone, changed) }
}

spec fn Skipped.is_beyond_doubt(self, zone: Str, changed: Files) -> Bool {
  every source in @sources(zone) { @has_no_way_to(source, changed) }
}

spec fn Skipped.has_no_way_to(self, source: Str, changed: Files) -> Bool {
  if @unfollowed.get(source) is some(paths) {
    every path in paths { @is_no_way_to(includes.tidied(path), changed) }
  }
}

// The path ends neither in a changing file's name, nor in that of a file which includes one.
spec fn Skipped.is_no_way_to(self, path: Str, changed: Files) -> Bool {
  opaque

  (every file, _ in changed { not ends_in(path, file) })
    and every name in endings(path), file in reached(@may_include, name) { not changed.has(file) }
}

pub fn Skipped.refuse_changes(self, changed: Files) {
  claim succeeds == @is_spared(changed)

  reasons = @zones.flat_map(zone => {
    sources = @sources(zone)
    changed.keys()
      .filter(file => sources.has(file))
      .map(file => "{zone} is skipped, but it includes {file}, which would change")
  })

  if not reasons.is_empty() { fail Refusal { reasons: reasons + [@advice] } }

  doubts = @zones.flat_map(zone => @doubts(zone, changed))
  if not doubts.is_empty() { fail Refusal { reasons: doubts + [path_advice] } }
}

// Returns a reason for each changing file that the zone may include by a path that can't be
// followed.
fn Skipped.doubts(self, zone: Str, changed: Files) -> List<Text> {
  claim result.is_empty() == @is_beyond_doubt(zone, changed)

  @sources(zone).keys().flat_map(source => @doubts_in(zone, source, changed))
}

fn Skipped.doubts_in(self, zone: Str, source: Str, changed: Files) -> List<Text> {
  claim result.is_empty() == @has_no_way_to(source, changed)

  paths = @unfollowed.get(source) else return []
  includer = if source == zone { "it" } else { "its part {source}" }
  paths.flat_map(path => {
    @ways_to(includes.tidied(path), changed).map(way => {
      "{zone} is skipped, but {includer} includes {path}. That may be {way}, which would change"
    })
  })
}

// Describes each changing file that the tidied path may mean, or else each that it may lead to.
fn Skipped.ways_to(self, path: Str, changed: Files) -> List<Text> {
  claim result.is_empty() == @is_no_way_to(path, changed)

  meant = changed.keys().filter(file => ends_in(path, file))
  if not meant.is_empty() { return meant }
  endings(path).flat_map(name => {
    reached(@may_include, name)
      .keys()
      .filter(file => changed.has(file))
      .map(file => "{name}, and so lead to {file}")
  })
}

fn ends_in(path: Str, file: Str) -> Bool {
  path.strip_suffix(file) is some(start) and start.ends_with("/")
}

const path_advice = "to go on, stop skipping the zone, or show which file it means: "
  + "write the path in full, and give --server-folder"

test "a path ends in each name that follows one of its slashes" {
  expect endings(includes.tidied(each("/etc/bind/a", "/etc//bind/./a", "/etc/bind/a/")))
    == ["etc/bind/a", "bind/a", "a"]
  expect endings(includes.tidied(each("../b/a", "c/../b/a", ".//../b//a"))) == ["b/a", "a"]
  expect endings(includes.tidied(each("/", "/./", "../..", ""))) == []
}
