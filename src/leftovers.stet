// Finds what a move leaves for a person to look at.
import addr { Addr }
import ./catalog
import ./layouts { Layout }
import ./moves { Moves }
import ./names { Name }
import ./records { Record }
import ./skips { Skipped }
import ./zones { Files, Zone }

const separators = ascii_set_where(c => c is not 'a'..='z' | 'A'..='Z' | '0'..='9' | '.' | ':')

pub fn notes(files: Files, found: [Zone], moves: Moves) -> List<Text> {
  unused_moves(found, moves)
    + in_records(found, moves)
    + in_other_files(files, found, moves)
    + mixed_ttls(found, moves)
}

// An old address that no host has may be a typing mistake.
fn unused_moves(found: [Zone], moves: Moves) -> List<Text> {
  var unused = Set.of(moves.new_by_old.keys())
  for zone in found {
    for line in zone.lines {
      if line.record.content is :address(address) { _ = unused.swap_remove(address) }
    }
  }

  moves.new_by_old.filter_map((from, _) => {
    if unused.has(from) { "no address record has {from}" } else { none }
  })
}

// An address in a record such as SPF may or may not mean the host, so it's left as it is.
fn in_records(found: [Zone], moves: Moves) -> List<Text> {
  var lines = Set<Text>()
  for zone in found {
    for line in zone.lines {
      :other(type_name, data) = line.record.content else continue
      address = first_mention(data, moves) else continue
      lines.add("{line.place()}: this {type_name} record still mentions {address}")
    }
  }

  lines.keys()
}

fn in_other_files(files: Files, found: [Zone], moves: Moves) -> List<Text> {
  in_zones = catalog.sources(found)
  files.filter_map((file, bytes) => {
    if in_zones.has(file) or not catalog.is_live_text(file, bytes) { return none }
    mention_note(file, try first_mention(bytes, moves))
  })
}

// Servers use one TTL for all of a host's A records, and one for its AAAA records.
fn mixed_ttls(found: [Zone], moves: Moves) -> List<Text> {
  given = moves.ttl else return []
  var lines = List<Text>()
  for zone in found {
    var retimed = Set.of(zone.lines.filter_map(line => {
      if moves.ttl_for(line.record) is none { none } else { host_and_type(line.record) }
    }))

    for line in zone.lines {
      ttl = moves.ttl_after(line.record)
      if ttl == given.seconds { continue }
      (host, type_name) = host_and_type(line.record) else continue
      if retimed.swap_remove((host, type_name)) {
        lines.push(
          "{line.place()}: {host} has TTL {ttl} here, and {given.seconds} in another {type_name} record. "
            + "Servers use only one"
        )
      }
    }
  }

  Set.of(lines).keys()
}

fn host_and_type(record: Record) -> (Name, Text)? {
  :address(address) = record.content else return none
  (copy record.owner, if address is :v4(_) { "A" } else { "AAAA" })
}

pub fn mention_note(file: Str, address: Addr) -> Text {
  "{file} isn't part of a zone, and still mentions {address}"
}

// Finds the first old address in a file's pieces, holding only the word that a piece ends in.
pub type Mentions { first: Addr? = none, held: List<u8> = [] }

pub fn Mentions.new() -> Mentions { Mentions {} }

pub fn Mentions.add(edit self, piece: [u8], moves: Moves) {
  if @first is not none { return }
  end = piece.find_last_where(byte => separators.has(byte)) else return @held.extend(piece)
  @first = first_mention(concat([@held, piece[..end]]), moves)
  @held = copy piece[end..]
}

pub fn Mentions.finish(self, moves: Moves) -> Addr? { @first else first_mention(@held, moves) }

// Returns the first old address in the text, which may be written as ip6:ADDRESS or ADDRESS:PORT.
fn first_mention(text: [u8], moves: Moves) -> Addr? {
  var rest = text
  while not rest.is_empty() {
    rest = rest[rest.skip(0, separators)..]
    size = rest.find_in(separators) else rest.size
    word = rest[..size].trim_chars(".")
    rest = rest[size..]
    for part in [word.strip_prefix("ip6:") else word] + word.split(':').list() {
      if addr.parse(part) is some(address) and moves.is_moving(address) { return address }
    }
  }

  none
}

// A skipped zone that couldn't be opened may include one of the files that change.
pub fn sharing_notes(found: [Zone], changed: Files, skipped: Skipped) -> List<Text> {
  if skipped.unopened.is_empty() { return [] }
  included = Set.of(found.flat_map(zone => zone.sources.keys().filter(file => file != zone.file)))
  warnings = changed.keys()
    .filter(file => included.has(file))
    .map(file => "{file} changes. If a skipped zone includes it, raise that zone's serial")
  if warnings.is_empty() { [] } else { skipped.unopened + warnings }
}

// Signatures don't cover what has been edited.
pub fn signing_note(files: Files, layout: Layout, changed: Zone) -> Text? {
  is_signed = layout.has_signed_copy(files, changed.file)
    or changed.lines.any(line => line.record.content is :other("RRSIG" | "ZONEMD", _))
  if is_signed { "{changed.file} is signed, and has to be signed again" } else { none }
}

test "only a whole address counts as a mention" {
  var moves = Moves()
  moves.add_lines("m", "10.0.0.1 10.0.0.2\n2001:db8::1 ::2")
  text =
    each("ip4:10.0.0.1/32", "at 10.0.0.1.", "10.0.0.1:53", "ip6:2001:DB8:0::1", "[2001:db8::1]")
  expect first_mention(text, moves) is not none
  expect first_mention("10.0.0.11 110.0.0.1 10.0.0.1.a.org 10.0.0.2 2001:db8::1:1", moves) is none
}

test "a mention is found however the file is cut into pieces" {
  var moves = Moves(), mentions = Mentions()
  moves.add_lines("m", "10.0.0.1 10.0.0.2\n10.0.0.3 10.0.0.4")
  text = "110.0.0.3 10.0.0.33 10.0.0.1{each("", " 10.0.0.3 x")}"
  for piece in text.bytes.chunks(each(1..40)) { mentions.add(piece, moves) }
  expect mentions.finish(moves) == addr.parse("10.0.0.1")
}
