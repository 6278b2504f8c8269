// The old and new addresses that the user gave.
import addr { Addr }

// All moves happen at once, so two hosts can swap addresses.
pub type Moves { pub readonly new_by_old: Map<Addr, Addr> = Map() }

pub data BadMove { message: Text }

pub fn Moves.new() -> Moves { Moves {} }

// Returns where a host at `address` will be, which is the same place unless it moves.
pub fn Moves.destination(self, address: Addr) -> Addr { @new_by_old.get(address) else address }

pub fn Moves.is_moving(self, address: Addr) -> Bool { @destination(address) != address }

// Adds a move that's written as OLD=NEW or as OLD NEW.
pub fn Moves.add(edit self, text: Str) {
  spaced = text.replace("=", " ")
  [old_word, new_word] = spaced.words().list()
    else fail BadMove { message: "expected OLD=NEW, but got {text.trim()}" }
  from = parse_address(old_word)
  to = parse_address(new_word)
  if (from is :v4(_)) != (to is :v4(_)) {
    fail BadMove { message: "{from} and {to} aren't both IPv4 or both IPv6" }
  }

  if @new_by_old.get(from) is some(other) and other != to {
    fail BadMove { message: "{from} can't move to both {other} and {to}" }
  }

  @new_by_old[from] = to
}

// Adds the moves in a file that has one on each line, and comments after # or ;.
pub fn Moves.add_lines(edit self, file: Str, text: Str) {
  for index, line in text.trim_prefix("\u{feff}").lines() {
    written = line.cut('#').0.cut(';').0
    if written.is_blank() { continue }
    @add(written) catch e { fail BadMove { message: "{file}:{index + 1}: {e.message}" } }
  }
}

fn parse_address(word: Str) -> Addr {
  addr.parse(word) else fail BadMove { message: "{word} isn't an IP address" }
}

test "moves are read from lines, and don't follow one another" {
  var moves = Moves()
  moves.add_lines("m", "# rack 1\r\n10.0.0.1 10.0.0.2 ; web\n\n10.0.0.2=10.0.0.3\n::1 = 0::02")
  expect moves.new_by_old.map((from, _) => "{from} {moves.destination(from)}")
    == ["10.0.0.1 10.0.0.2", "10.0.0.2 10.0.0.3", "::1 ::2"]
}

fn reason(text: Str) -> Text {
  var moves = Moves()
  moves.add_lines("m", text) catch e { return e.message }
  "accepted"
}

test "a move that's unclear is refused" {
  expect reason("10.0.0.1") == "m:1: expected OLD=NEW, but got 10.0.0.1"
  expect reason("\n10.0.0.1=10.0.0.256") == "m:2: 10.0.0.256 isn't an IP address"
  expect reason("10.0.0.1=::1") == "m:1: 10.0.0.1 and ::1 aren't both IPv4 or both IPv6"
  expect reason("::1=::2\n::1=::3") == "m:2: ::1 can't move to both ::2 and ::3"
  expect reason("::1=::2\n::1=::2") == "accepted"
}
