// Works out which files in a folder are zones, and what each zone is called.
import ./includes { Search, separators }
import ./layouts { Layout, Origins }
import ./listing { Listed }
import ./names { Name }
import ./records
import ./skips { Skipped }
import ./zones { Files, Line, Refusal, Zone, refusal }

// Backups, and files that a server or a signer writes.
const copy_endings: List<Text> = [
  "~", ",v", ".bak", ".old", ".orig", ".save", ".dpkg-old", ".dpkg-dist", ".rpmsave", ".signed",
]

const zone_endings: List<Text> = [".zone", ".db", ".hosts", ".rev", ".dns"]

// Reads every zone. If any can't be read, the refusal names them all.
pub fn load(files: Files, layout: Layout, skipped: Skipped = Skipped {}) -> List<Zone> {
  // With a list, they're just the listed zones, each under its listed name and in its views.
  claim if succeeds and layout.naming is :by_list(listing) { are_as_listed(result, listing.zones) }

  match layout.naming {
    :by_list(listing) => load_all_listed(files, listing.zones, layout.search)
    :by_contents(origins) => discover(files, origins, layout.search, skipped)
  }
}

spec fn are_as_listed(found: [Zone], listed: [Listed]) -> Bool {
  found.size == listed.size and every at, zone in found {
    zone.file == listed[at].file and zone.apex == listed[at].name and zone.views == listed[at].views
  }
}

fn load_all_listed(files: Files, listed: [Listed], search: Search) -> List<Zone> {
  claim if succeeds { are_as_listed(result, listed) }

  var found = List<Zone>(), reasons = Set<Text>()
  for at, zone in listed {
    invariant found.size <= at and if found.size == at { are_as_listed(found, listed[..at]) }

    var loaded = load_listed(files, zone.file, zone.name, search) catch e {
      reasons.extend(e.reasons)
      continue
    }

    loaded.views = zone.views
    found.push(loaded)
  }

  if found.size < listed.size { fail Refusal { reasons: reasons.keys() } }
  mark_shared(edit found)
  found
}

fn mark_shared(edit found: List<Zone>) {
  claim found.size == (old found).size and every at, zone in found {
    zone.file == (old found)[at].file
      and zone.apex == (old found)[at].apex
      and zone.views == (old found)[at].views
  }

  var zone_counts = Map<Text, Int>()
  for zone in found {
    for file, _ in zone.sources { zone_counts.increment(file) }
  }

  for edit zone in found { zone.is_shared = zone_counts[zone.file] > 1 }
}

fn load_listed(files: Files, file: Str, name: Name, search: Search) -> Zone {
  claim if succeeds { result.file == file and result.apex == name }

  refuse_binary(files, file)
  zone = zones.load(files, file, name, search)
  if zone.apex != name {
    fail refusal("{file}: it's listed as {name}, but its SOA record is for {zone.apex}")
  }

  zone
}

// Reads a zone again from edited files, in the way that it was read before.
pub fn reload(files: Files, zone: Zone, layout: Layout) -> Zone {
  match layout.naming {
    :by_list(_) => load_listed(files, zone.file, zone.apex, layout.search)
    :by_contents(origins) => load_zone(files, zone.file, origins, layout.search)
  }
}

// With no list, the zones are told by their contents.
fn discover(files: Files, origins: Origins, search: Search, skipped: Skipped) -> List<Zone> {
  var found = List<Zone>(), reasons = List<Text>()
  for file, _ in origins {
    if not files.has(file) {
      reasons.push("{file}: --origin names it, but there's no such file")
    }
  }

  // A file that another includes is part of that zone, unless the user has named a zone for it.
  candidates = files.keys().filter(file => {
    origins.has(file)
      or looks_like_zone(file, files[file]) and not is_skipped_part(files, file, skipped)
  })

  parts = Set.of(candidates.flat_map(file => included_by(files, file, search)))
  for file in candidates {
    if parts.has(file) and not origins.has(file) { continue }
    found.push(load_zone(files, file, origins, search)) catch e {
      reasons.extend(e.reasons)
      is_named = e.reasons.any(reason => reason.starts_with("{file}:"))
      if not is_named and origin_in_name(file) is none {
        reasons.push("{file}: it's read as a zone. If it isn't one, leave it out with --skip")
      }
    }
  }

  if reasons.is_empty() {
    was_read = sources(found)
    for file in candidates {
      if not was_read.has(file) {
        reasons.push("{file}: it's only reached by a loop of includes")
      }
    }
  }

  if found.is_empty() and reasons.is_empty() { reasons.push("the folder has no zone files") }
  if not reasons.is_empty() { fail Refusal { reasons } }
  found
}

// Returns every file that's part of a zone.
pub fn sources(found: [Zone]) -> Set<Text> {
  claim every file in result {
    any zone in found { zone.sources.has(file) }
  }

  Set.of(found.flat_map(zone => zone.sources.keys()))
}

// Whether the file could be one that people keep by hand and a server reads.
pub fn is_live_text(file: Str, bytes: [u8]) -> Bool { not is_copy(file) and not bytes.has(0) }

pub fn is_copy(file: Str) -> Bool { copy_endings.any(ending => file.ends_with(ending)) }

// This is loose on purpose, so that a zone with a mistake in it is refused and not passed over.
fn looks_like_zone(file: Str, bytes: [u8]) -> Bool {
  not is_copy(file) and (mentions_soa(bytes) or not includes.paths_in(bytes).is_empty())
}

// Whether a skipped zone includes the file, and it has no SOA record to make it a zone by itself.
fn is_skipped_part(files: Files, file: Str, skipped: Skipped) -> Bool {
  skipped.parts.has(file)
    and not skipped.sources(file).any(source => files.has(source) and mentions_soa(files[source]))
}

fn mentions_soa(bytes: [u8]) -> Bool {
  is_binary = bytes.has(0)
  loose_text(bytes).split('\n').any(line => {
    words = first_words(line)
    if is_binary and words.size == 1 { return false }  // A lone word may be there by chance.
    words.any(word => records.parse_type(word) == "SOA")
  })
}

// Undoes what could hide a word: a byte-order mark, the NULs of UTF-16, and CR as a line break.
fn loose_text(bytes: [u8]) -> List<u8> {
  start = bytes.find_where(byte => byte < 0x80) else bytes.size
  bytes[start..].replace("\0", "").replace("\r", "\n")
}

fn included_by(files: Files, file: Str, search: Search) -> List<Text> {
  includes.paths_in(files[file]).filter_map(path => includes.resolve(files, file, path, search))
}

// Returns enough words to include a record's type, which may follow an owner, a TTL and a class.
fn first_words(line: [u8]) -> List<[u8]> {
  var words = List<[u8]>(), rest = line.cut(';').0
  while words.size < 4 {
    rest = rest[rest.skip(0, separators)..]
    if rest.is_empty() { break }
    size = rest.find_in(separators) else rest.size
    words.push(rest[..size])
    rest = rest[size..]
  }

  words
}

fn refuse_binary(files: Files, file: Str) {
  if files[file].has(0) {
    fail refusal(
      "{file}: it has a NUL byte, so it isn't plain text. Mend it, or leave it out with --skip"
    )
  }
}

// The file's name is only a guess, so it counts only if the contents don't give the origin.
fn load_zone(files: Files, file: Str, origins: Origins, search: Search) -> Zone {
  refuse_binary(files, file)
  if origins.get(file) is some(origin) { return zones.load(files, file, origin, search) }
  if zones.stated_name(files, file, search) is some(origin) {
    return zones.load(files, file, origin, search)
  }

  var zone = zones.load(files, file, origin_in_name(file), search)
  zone.is_name_guessed = true

  // Under a wrong name, a reverse zone's records would be passed over without a word.
  if zone.lines.any(is_stray_pointer) {
    fail refusal("{file}: it has reverse records, so is it {zone.apex}? Name it with --origin")
  }

  zone
}

// Whether the record looks like an address's, but is outside the reverse tree.
fn is_stray_pointer(line: Line) -> Bool {
  if line.record.content is not :pointer(_) { return false }
  [top, .., lowest] = line.record.owner.labels() else return false
  top != "arpa" and lowest.parse_digits(if lowest.size == 1 { 16 } else { 10 }) is not none
}

// Finds example.com in names such as example.com.zone and db.example.com. There's no answer for a
// name such as db.192.0.2, because people write those numbers in both orders.
fn origin_in_name(file: Str) -> Name? {
  (before, after) = file.cut_last('/')
  var name = (after else before).trim_prefix("db.")
  if zone_endings.first_where(ending => name.ends_with(ending)) is some(ending) {
    name = name.trim_suffix(ending)
  }

  origin = try names.parse_full(name)
  labels = origin.labels()
  if labels.size >= 2 and labels[0].parse_digits(10) is none { origin } else { none }
}
