// The old and new addresses that the user gave, and any TTL for the records that have them.
import addr { Addr }
import ./records { Record }

const max_ttl = 2_147_483_647  // RFC 2181, section 8.

pub data Ttl { seconds: u32, written: Text }

// Whether a zone file would give these seconds for the word, and a server would accept them.
pub spec fn Ttl.is_as_written(self) -> Bool {
  records.parse_ttl(@written) == @seconds and @seconds < 1 << 31
}

// All moves happen at once, so two hosts can swap addresses.
pub type Moves { pub readonly new_by_old: Map<Addr, Addr> = Map(), pub readonly ttl: Ttl? = none }

pub data BadMove { message: Text }

pub fn Moves.new() -> Moves { Moves {} }

// Returns where a host at `address` will be, which is the same place unless it moves.
pub fn Moves.destination(self, address: Addr) -> Addr { @new_by_old.get(address) else address }

pub fn Moves.is_moving(self, address: Addr) -> Bool { @destination(address) != address }

// Returns the TTL that the record has to get, if it's at an old address. That goes for one which
// moves to the same address too.
pub fn Moves.ttl_for(self, record: Record) -> read Ttl? {
  ttl = try @ttl
  if record.content is :address(address) and @new_by_old.has(address) { ttl } else { none }
}

pub fn Moves.ttl_after(self, record: Record) -> u32 { @ttl_for(record)?.seconds else record.ttl }

pub fn Moves.changes_ttl(self, record: Record) -> Bool { @ttl_after(record) != record.ttl }

// Takes a TTL that's spelled as in a zone file.
pub fn Moves.set_ttl(edit self, written: Str) {
  if records.parse_ttl(written) is some(seconds) and seconds <= max_ttl {
    @ttl = Ttl { seconds, written }
  } else {
    fail BadMove {
      message: "expected --ttl from 0 to {max_ttl} seconds, such as 300 or 1h30m, but got {written}",
    }
  }
}

// Adds a move that's written as OLD=NEW or as OLD NEW.
pub fn Moves.add(edit self, text: Str) {
  spaced = text.replace("=", " ")
  [old_word, new_word] = spaced.words().list()
    else fail BadMove { message: "expected OLD=NEW, but got {text.trim()}" }
  from = parse_address(old_word)
  to = parse_address(new_word)
  if (from is :v4(_)) != (to is :v4(_)) {
    fail BadMove { message: "{from} and {to} aren't both IPv4 or both IPv6" }
  }

  if @new_by_old.get(from) is some(other) and other != to {
    fail BadMove { message: "{from} can't move to both {other} and {to}" }
  }

  @new_by_old[from] = to
}

// Adds the moves in a file that has one on each line, and comments after # or ;.
pub fn Moves.add_lines(edit self, file: Str, text: Str) {
  for index, line in text.trim_prefix("\u{feff}").lines() {
    written = line.cut('#').0.cut(';').0
    if written.is_blank() { continue }
    @add(written) catch e { fail BadMove { message: "{file}:{index + 1}: {e.message}" } }
  }
}

fn parse_address(word: Str) -> Addr {
  addr.parse(word) else fail BadMove { message: "{word} isn't an IP address" }
}

test "moves are read from lines, and don't follow one another" {
  var moves = Moves()
  moves.add_lines("m", "# rack 1\r\n10.0.0.1 10.0.0.2 ; web\n\n10.0.0.2=10.0.0.3\n::1 = 0::02")
  expect moves.new_by_old.map((from, _) => "{from} {moves.destination(from)}")
    == ["10.0.0.1 10.0.0.2", "10.0.0.2 10.0.0.3", "::1 ::2"]
}

fn reason(text: Str) -> Text {
  var moves = Moves()
  moves.add_lines("m", text) catch e { return e.message }
  "accepted"
}

test "a move that's unclear is refused" {
  expect reason("10.0.0.1") == "m:1: expected OLD=NEW, but got 10.0.0.1"
  expect reason("\n10.0.0.1=10.0.0.256") == "m:2: 10.0.0.256 isn't an IP address"
  expect reason("10.0.0.1=::1") == "m:1: 10.0.0.1 and ::1 aren't both IPv4 or both IPv6"
  expect reason("::1=::2\n::1=::3") == "m:2: ::1 can't move to both ::2 and ::3"
  expect reason("::1=::2\n::1=::2") == "accepted"
}

test "a TTL is spelled as in a zone file, and fits in 31 bits" {
  var moves = Moves()
  (written, seconds) =
    each(("0", 0), ("0300", 300), ("1H30m", 5400), ("2147483647", max_ttl), ("3550w", 2147040000))
  moves.set_ttl(written)
  expect moves.ttl == Ttl { seconds: u32(seconds), written }

  wrong =
    each("", "2147483648", "3551w", "4294967596", "-1", "+1", "1.5h", "1h5", " 5", "5 A", "5;")
  expect moves.set_ttl(wrong) fails BadMove { .. }
}
