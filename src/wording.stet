// Checks that a move leaves the rest of a file as it was written.
import ./audit { Loaded }
import ./moves { Moves }
import ./pieces { Piece }
import ./rules
import ./syntax { Span }
import ./zones { Files, Line, Zone }

// A zone's files change only as `lines_up` allows. `files` has their old contents.
pub spec fn is_kept(was: Zone, now: Zone, files: Files, changed: Files, moves: Moves) -> Bool {
  opaque

  every file, _ in was.sources {
    if changed.get(file) is some(new_bytes) {
      files.get(file) is some(bytes)
        and is_edit_of(
          pieces.split(was, file, bytes),
          pieces.split(now, file, new_bytes),
          was,
          now,
          moves,
        )
    }
  }
}

spec fn is_edit_of(before: [Piece], after: [Piece], was: Zone, now: Zone, moves: Moves) -> Bool {
  lines_up(before, after, before.size, after.size, was, now, moves)
}

// Whether the first `i` old pieces become the first `j` new ones. They're the same, in the same
// order, apart from reverse records that leave or arrive, and comments that those leave behind.
spec fn lines_up(
  before: [Piece],
  after: [Piece],
  i: Int,
  j: Int,
  was: Zone,
  now: Zone,
  moves: Moves,
) -> Bool {
  decreases max(i + j, 0)

  if not (0 <= i <= before.size and 0 <= j <= after.size) { return false }
  if i == 0 and j == 0 { return true }
  (i > 0
      and j > 0
      and stays(before[i - 1], after[j - 1], moves)
      and lines_up(before, after, i - 1, j - 1, was, now, moves))
    or (i > 0
      and is_only_here(before[i - 1], now)
      and lines_up(before, after, i - 1, j, was, now, moves))
    or (j > 0
      and (is_only_here(after[j - 1], was) or is_left_behind(after[j - 1], before, now))
      and lines_up(before, after, i, j - 1, was, now, moves))
}

// Whether the piece is a reverse record that the other version of the zone doesn't have.
spec fn is_only_here(piece: Piece, other: Zone) -> Bool {
  piece.line is some(line)
    and line.record.content is :pointer(_)
    and not rules.has_record(other, line.record)
}

spec fn is_left_behind(piece: Piece, before: [Piece], now: Zone) -> Bool {
  any gone in before {
    is_only_here(gone, now) and has_comment(gone, piece.text.trim_end())
  }
}

spec fn has_comment(piece: Piece, wanted: [u8]) -> Bool {
  piece.line is some(line) and any span in line.comments { comment_at(piece, line, span) == wanted }
}

// Whether a piece is just as it was, apart from the three kinds of word that a move writes, the
// spaces that pad those, and a line break where the file had ended without one.
fn stays(was: Piece, now: Piece, moves: Moves) -> Bool {
  if was.text == now.text { return true }
  if was.line is none and now.line is none { return ends_alike(was.text, now.text) }
  (some(old_line), some(new_line)) = (was.line, now.line) else return false
  before = pieces.parts(was.text, old_line) else return false
  after = pieces.parts(now.text, new_line) else return false

  gains_owner = before.owner.is_empty() and not after.owner.is_empty()
  has_owner = if gains_owner {
    unpadded(after.gap) == unpadded(before.gap)
  } else {
    after.owner == before.owner and after.gap == before.gap
  }

  has_fields = after.fields == before.fields
    or not old_line.states_ttl
      and after.fields.strip_prefix("{old_line.record.ttl} ") == before.fields
    or has_given_ttl(before.fields, after.fields, old_line, moves)
  has_value = if has_new_value(old_line, moves) {
    ends_alike(unpadded(before.rest), unpadded(after.rest))
  } else {
    after.value == before.value and ends_alike(before.rest, after.rest)
  }

  has_owner and has_fields and has_value
}

// Whether the fields only differ by the TTL that the user gave, which is put before them or in
// place of another.
fn has_given_ttl(was: [u8], now: [u8], line: Line, moves: Moves) -> Bool {
  ttl = moves.ttl_for(line.record) else return false
  if not line.states_ttl { return now.strip_prefix("{ttl.written} ") == was }
  start = was.slice(0, line.ttl_span.start - line.fields_start) else return false
  end = was.slice(line.ttl_span.end - line.fields_start, was.size) else return false
  ttl.seconds != line.record.ttl and now == concat([start, ttl.written, end])
}

fn has_new_value(line: Line, moves: Moves) -> Bool {
  match line.record.content {
    :address(address) => moves.is_moving(address)
    :authority(_) => true
    else => false
  }
}

fn unpadded(text: [u8]) -> [u8] { text[text.skip(0, " ")..] }

fn ends_alike(was: [u8], now: [u8]) -> Bool {
  added = now.strip_prefix(was) else return false
  added.is_empty() or not was.ends_with("\n") and (added == "\n".bytes or added == "\r\n".bytes)
}

fn comment_at(piece: Piece, line: Line, span: Span) -> [u8]? {
  (try piece.text.slice(span.start - line.span.start, span.end - line.span.start)).trim_end()
}

fn comments(piece: Piece) -> List<[u8]> {
  claim every comment in result { has_comment(piece, comment) }

  line = piece.line else return []
  line.comments.filter_map(span => comment_at(piece, line, span))
}

pub fn check(was: Loaded, now: Loaded, files: Files, changed: Files, moves: Moves) -> Bool {
  claim if result { is_kept(was.zone, now.zone, files, changed, moves) }

  was.zone.sources.all((file, _) => {
    new_bytes = changed.get(file) else return true
    before = pieces.split(was.zone, file, files[file])
    check_file(before, pieces.split(now.zone, file, new_bytes), was, now, moves)
  })
}

fn check_file(before: [Piece], after: [Piece], was: Loaded, now: Loaded, moves: Moves) -> Bool {
  claim if result { is_edit_of(before, after, was.zone, now.zone, moves) }

  var loose_comments = Set<List<u8>>(), i = 0, j = 0
  while i < before.size or j < after.size {
    invariant 0 <= i <= before.size and 0 <= j <= after.size
    invariant lines_up(before, after, i, j, was.zone, now.zone, moves)
    invariant every comment in loose_comments {
      any gone in before { is_only_here(gone, now.zone) and has_comment(gone, comment) }
    }

    if i < before.size and is_missing_from(before[i], now) {
      for comment in comments(before[i]) { loose_comments.add(comment) }
      i += 1
    } else if j == after.size {
      return false
    } else if is_missing_from(after[j], was) {
      j += 1
    } else if i < before.size and stays(before[i], after[j], moves) {
      i += 1
      j += 1
    } else if loose_comments.has(after[j].text.trim_end()) {
      j += 1
    } else {
      return false
    }
  }

  true
}

fn is_missing_from(piece: Piece, other: Loaded) -> Bool {
  claim result == is_only_here(piece, other.zone)

  piece.line is some(line)
    and line.record.content is :pointer(_)
    and not other.records.has(line.record)
}
