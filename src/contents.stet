// Reads what a plan needs from the folder, with the server's list or without it.
import io
import ./catalog
import ./folders
import ./layouts { Layout }
import ./listing { Listing }
import ./moves { Moves }
import ./skips { Skipped }
import ./unlisted
import ./zones { Files }

pub data Contents { files: Files, skipped: Skipped }

// Notes go to `note` as they come up, so that a later failure doesn't lose them.
pub fn read(folder: io.Folder, layout: Layout, note: fn(Str)) -> Contents {
  match layout.naming {
    :by_list(listing) => read_listed(folder, layout, listing)
    :by_contents(_) => read_all(folder, layout, note)
  }
}

// Returns the notes on the files that `read` had no reason to open.
pub fn other_notes(folder: io.Folder, layout: Layout, files: Files, moves: Moves) -> List<Text> {
  match layout.naming {
    :by_list(_) => unlisted.notes(folder, layout.left_out, files, moves)
    :by_contents(_) => []
  }
}

fn read_listed(folder: io.Folder, layout: Layout, listing: Listing) -> Contents {
  files = listing.read_files(folder, layout.left_out, layout.search)
  var skipped = Skipped { advice: listed_advice }
  skipped.follow(folder, files, layout.search, listing.skipped_files, name => {
    folders.may_exist(folder, name)
  })

  Contents { files, skipped }
}

// Reads everything below the folder that isn't hidden or left out.
fn read_all(folder: io.Folder, layout: Layout, note: fn(Str)) -> Contents {
  var files = Map<Text, List<u8>>()
  for entry in folder.walk(enter: name => folders.is_wanted(name, layout.left_out)) {
    if not folders.is_wanted(entry.name, layout.left_out) or entry.stat.kind is :folder { continue }
    if entry.stat.kind is :file {
      files[entry.name] = folder.read(entry.name)
    } else {
      note(folders.not_plain_note(entry.name))
    }
  }

  skipped = find_skipped(folder, layout, files)
  Contents { files, skipped }
}

// With no list, any file that's left out may be a zone.
fn find_skipped(folder: io.Folder, layout: Layout, files: Files) -> Skipped {
  var skipped = Skipped { advice: copy_advice }
  if layout.left_out.paths.is_empty() { return skipped }

  entries = folder.walk(
    enter: name => not folders.is_hidden(name),
    on_failure: (name, e) => skipped.unopened.push(folders.unopened_note(name, e)),
  )

  covered = Set.of(entries.filter_map(entry => {
    is_visible_file = entry.stat.kind is not :folder and not folders.is_hidden(entry.name)
    if is_visible_file and layout.left_out.covers(entry.name) { copy entry.name } else { none }
  }))

  // A hidden file or a backup isn't a zone, but a zone's includes may lead through one.
  zone_files = covered.keys().filter(file => not catalog.is_copy(file))
  skipped.follow(folder, files, layout.search, zone_files, name => {
    files.has(name)
      or covered.has(name)
      or folders.is_hidden(name) and folders.may_exist(folder, name)
  })

  skipped
}

const listed_advice = "to go on, stop skipping the zone, or take it off the server's list"

const copy_advice =
  "to go on, stop skipping the zone. If it's only a copy, give it a backup's name, "
    + "such as *.bak, or move it out of the folder"
