// Checks that a move loses no comment. It finds them without the zone reader's help, so it would
// notice one that the reader had missed.
import ./zones { Files }

// Each comment of the files that change is still in one of them, at least as many times.
pub spec fn are_kept(files: Files, changed: Files) -> Bool {
  was = in_files(files, changed.keys())
  now = in_files(changed, changed.keys())
  every comment in was { was.count_of(comment) <= now.count_of(comment) }
}

// Returns a comment that would be lost.
pub fn find_lost(files: Files, changed: Files) -> Text? {
  claim (result is none) == are_kept(files, changed)

  was = in_files(files, changed.keys())
  now = in_files(changed, changed.keys())
  was_counts = counts(was)
  now_counts = counts(now)
  lost = try was.first_where(
    comment => (now_counts.get(comment) else 0) < (was_counts.get(comment) else 0)
  )
  lost.utf8_lossy()
}

fn counts(comments: [[u8]]) -> Map<[u8], Int> {
  claim every comment: [u8] { (result.get(comment) else 0) == comments.count_of(comment) }

  var found = Map<[u8], Int>()
  for comment in comments { found.increment(comment) }

  found
}

fn in_files(files: Files, names: [Text]) -> List<[u8]> {
  from files

  names.flat_map(name => in_text(files[name]))
}

// A semicolon starts a comment unless it's quoted or escaped.
fn in_text(bytes: [u8]) -> List<[u8]> {
  var found = List<[u8]>(), is_quoted = false, at = 0
  while at < bytes.size {
    match bytes[at] {
      '\\' => at += 1
      '"' => is_quoted = not is_quoted
      ';' if not is_quoted => {
        end = at + bytes[at..].find_or_end('\n')
        found.push(bytes[at..end].trim_end())
        at = end
      }
      else => {}
    }

    at += 1
  }

  found
}
