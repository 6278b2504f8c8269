// Gives their notes to the files that the server's list doesn't lead to. None of them may stop a
// run, so they're read a piece at a time, and one that can't be read only gets a note.
import addr { Addr }
import io
import ./catalog
import ./folders { LeftOut }
import ./leftovers { Mentions }
import ./moves { Moves }
import ./zones { Files }

// `files` are those that the zones have reached.
pub fn notes(folder: io.Folder, left_out: LeftOut, files: Files, moves: Moves) -> List<Text> {
  var found = List<Text>()
  entries = folder.walk(
    enter: name => folders.is_wanted(name, left_out),
    on_failure: (name, e) => found.push(folders.unopened_note(name, e)),
  )

  for entry in entries {
    file = entry.name
    if entry.stat.kind is :folder or files.has(file) or not folders.is_wanted(file, left_out) {
      continue
    }

    if entry.stat.kind is :file and catalog.is_copy(file) { continue }
    mentioned = first_mention(folder, file, moves) catch e {
      found.push(folders.unopened_note(file, e))
      continue
    }

    if mentioned is some(address) { found.push(leftovers.mention_note(file, address)) }
  }

  found
}

data NotText {}

fn first_mention(folder: io.Folder, file: Str, moves: Moves) -> Addr? {
  var mentions = Mentions()
  folder.open(file).read_with(piece => {
    if piece.has(0) { fail NotText {} }
    mentions.add(piece, moves)
  }) catch NotText(_) {
    return none
  }

  mentions.finish(moves)
}
