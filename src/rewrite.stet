// Works out the new text of each line that a move touches in one zone.
import ./inheritance { Field }
import ./moves { Moves }
import ./names { Name }
import ./patches { Patches, Wording }
import ./pointers { Arrival, Transfers }
import ./records { Record }
import ./syntax { Span }
import ./zones { Files, Line, Zone }

// A record of the new zone. Its text comes from `source`. If it `is_new`, it follows the line at
// `place`, and otherwise it is that line.
data Row { record: read Record, source: read Line, place: Place, is_new: Bool }

// A line's position in the old zone, and what's in force there. The position after the last line
// stands for the end of the zone's own file.
data Place { number: Size, origin: read Name, default_ttl: u32? }

// The lines whose TTL changes in some zone, by their file. One that's included may inherit the new
// TTL in one zone and not in another, and has to be written the same way for both.
pub type Retimed { by_file: Map<Text, Set<Span>> }

pub fn Retimed.new(zones: [Zone], moves: Moves) -> Retimed {
  var by_file = Map<Text, Set<Span>>()
  for zone in zones {
    for line in zone.lines {
      if moves.changes_ttl(line.record) { by_file.get_or_insert(line.file, Set()).add(line.span) }
    }
  }

  Retimed { by_file }
}

fn Retimed.has(self, line: Line) -> Bool {
  @by_file.get(line.file) is some(spans) and spans.has(line.span)
}

pub fn patch_zone(
  edit all_patches: Patches,
  files: Files,
  zone: Zone,
  moves: Moves,
  retimed: Retimed,
  transfers: Transfers,
  serial: u32,
) {
  for number in transfers.removed {
    line = zone.lines[number]
    left = if transfers.carried.has(number) { [] } else { patches.comments_only(files, line) }
    all_patches.replace(line, left)
  }

  rows = new_rows(zone, transfers)
  states_owner = owners_to_state(zone, rows)
  states_ttl = ttls_to_state(rows, moves)
  for at, row in rows {
    needs_owner = row.is_new or (states_owner[at] and not row.source.states_owner())
    wording = Wording {
      owner: if needs_owner { row.record.owner.relative_to(row.place.origin) } else { none },
      ttl: new_ttl(row, moves, retimed, states_ttl[at]),
      value: new_value(files, row, moves, serial),
    }

    if wording == Wording {} { continue }
    text = patches.reworded(files, row.source, wording)
    if row.is_new {
      end = zone.lines.get(row.place.number)?.span.end else files[zone.file].size
      all_patches.add(files, zone.file, end, text)
    } else {
      all_patches.replace(row.source, text)
    }
  }
}

fn new_rows(zone: Zone, transfers: Transfers) -> List<Row> {
  followers = place_arrivals(zone, transfers.arrivals)
  var rows = List<Row>()
  for number in 0..=zone.lines.size {
    place = if zone.lines.get(number) is some(line) {
      Place { number, origin: line.origin, default_ttl: line.default_ttl }
    } else {
      Place { number, origin: zone.last_origin, default_ttl: zone.last_default_ttl }
    }

    if zone.lines.get(number) is some(line) and not transfers.removed.has(number) {
      rows.push(Row { record: line.record, source: line, place, is_new: false })
    }

    following = followers.get(number) else continue
    for at in following {
      arrival = transfers.arrivals[at]
      rows.push(Row { record: arrival.record, source: arrival.source, place, is_new: true })
    }
  }

  rows
}

// Returns the arrivals for each place. Each goes in the zone's own file, after the line with the
// nearest name that isn't higher than its own, so a zone that's in order stays in order. If no
// record is written out there, they go at its end.
fn place_arrivals(zone: Zone, arrivals: [Arrival]) -> Map<Size, List<Size>> {
  var followers = Map<Size, List<Size>>()
  if arrivals.is_empty() { return followers }

  anchors = ranked(zone.lines, line => {
    if line.file == zone.file and not line.is_generated { line.record.owner } else { none }
  })

  for (rank, at) in ranked(arrivals, arrival => arrival.record.owner) {
    lower_count = anchors.partition_point(anchor => anchor.0 <= rank)
    anchor = anchors[..lower_count].last() else anchors.last()
    followers.get_or_insert(anchor?.1 else zone.lines.size, []).push(at)
  }

  followers
}

// Returns the rank and the position of each item that has a name, in order.
fn ranked<T>(items: [T], name_of: fn(T) -> Name?) -> List<(List<(Int, Text)>, Size)> {
  var ranks = List<(List<(Int, Text)>, Size)>()
  for at, item in items {
    if name_of(item) is some(name) { ranks.push((name.rank(), at)) }
  }

  ranks.sort()
  ranks
}

// An owner is inherited within one reading of a file, past anything that it includes or generates.
fn owners_to_state(zone: Zone, rows: [Row]) -> List<Bool> {
  firsts = first_lines(zone)
  var positions = Map<Size, List<Size>>()
  for at, row in rows {
    if zone.lines.get(row.place.number) is some(line) and not line.is_generated {
      positions.get_or_insert(firsts[row.place.number], []).push(at)
    }
  }

  var states = List.filled(rows.size, false)
  for first, in_file in positions {
    fields = in_file.map(at => {
      row = rows[at]
      Field { value: row.record.owner, is_stated: row.is_new or row.source.states_owner() }
    })

    for nth, is_stated in inheritance.must_state(owner_passed_in(zone, rows, first), fields) {
      states[in_file[nth]] = is_stated
    }
  }

  states
}

// Returns, for each line, the position of the first line from the same reading of its file.
fn first_lines(zone: Zone) -> List<Size> {
  var firsts = List<Size>()
  for number, line in zone.lines {
    if line.above is some(above) and zone.lines[above].file == line.file {
      firsts.push(firsts[above])
    } else {
      firsts.push(number)
    }
  }

  firsts
}

// If a file starts by inheriting its owner, returns the one that it will now get from the file
// that includes it.
fn owner_passed_in(zone: Zone, rows: [Row], first: Size) -> Name? {
  if zone.lines[first].states_owner() { return none }
  var number = first
  loop {
    number = try zone.lines[number].above
    last = try rows[..rows.partition_point(row => row.place.number <= number)].last()
    if last.place.number == number { return last.record.owner }
  }
}

// Lines only inherit a TTL from one another until there's a default.
fn ttls_to_state(rows: [Row], moves: Moves) -> List<Bool> {
  inheriting = rows.find_where(row => row.place.default_ttl is not none) else rows.size
  fields = rows[..inheriting].map(row => {
    Field { value: moves.ttl_after(row.record), is_stated: row.source.states_ttl }
  })

  inheritance.must_state(none, fields)
    + rows[inheriting..].map(row => row.place.default_ttl != moves.ttl_after(row.record))
}

fn new_ttl(row: Row, moves: Moves, retimed: Retimed, must_state: Bool) -> Text? {
  is_missing = must_state and not row.source.states_ttl
  if not is_missing and not retimed.has(row.source) { return none }
  if moves.ttl_for(row.record) is some(ttl) { copy ttl.written } else { "{row.record.ttl}" }
}

fn new_value(files: Files, row: Row, moves: Moves, serial: u32) -> Text? {
  match row.record.content {
    :address(address) if moves.is_moving(address) => "{moves.destination(address)}"
    :authority(_) => "{serial}"
    :pointer(host) if row.is_new => respelled(files, row, host)
    else => none
  }
}

// Returns none if the row's last word has no quotes, and still names the host under the origin of
// its new place. Otherwise it's spelled as it was inside its quotes, or else in full.
fn respelled(files: Files, row: Row, host: Name) -> Text? {
  word = row.source.value_span.of(files[row.source.file])
  bare = syntax.unquoted(word)
  is_one_word = syntax.word_end(bare, 0) == bare.size
  names_host = (names.parse(bare, row.place.origin) == host) catch _ { false }
  if not is_one_word or not names_host { return "{host}" }
  if bare == word { none } else { bare.utf8() else "{host}" }
}
