// What the tests build their zones, folders and moves from.
import time { Date }
import ./moves { Moves }
import ./names { Name }
import ./plans { Plan, Request }
import ./zones { Files, Zone }

// The first lines of a zone, with its serial before a change and after it.
pub const head = "$TTL 1h\n@ IN SOA ns.isp.net. root.isp.net. 1 2 3 4 5\n"
pub const raised = "$TTL 1h\n@ IN SOA ns.isp.net. root.isp.net. 2 2 3 4 5\n"

// The only first line of a zone that has no $TTL.
pub const soa = soa_with(7)

pub fn soa_with(serial: Int) -> Text { "@ 60 SOA ns root {serial} 1 2 3 4\n" }

pub const today = Date.of(2027, 1, 6) else panic("not a date")

pub fn name_of(text: Str) -> Name { names.parse_full(text) else panic("not a name") }

pub fn files_of(texts: [(Str, Str)]) -> Files {
  Map.of(texts, ((file, text)) => ("{file}", copy text.bytes))
}

// Reads a zone that has just the one file.
pub fn zone_of(file: Str, apex: Str, text: Str) -> Zone {
  zones.load(files_of([(file, text)]), file, name_of(apex))
}

// `written` has each move as OLD=NEW, with spaces between them.
pub fn moves_of(written: Str, ttl: Str? = none) -> Moves {
  var moves = Moves()
  for move in written.words() { moves.add(move) }
  if ttl is some(given) { moves.set_ttl(given) }
  moves
}

pub fn request_for(written_moves: Str, ttl: Str? = none, may_drop: Bool = false) -> Request {
  Request {
    moves: moves_of(written_moves, ttl),
    today,
    if_blocked: if may_drop { :drop } else { :refuse },
  }
}

// Returns each changed file's name and new text, in order.
pub fn changed_texts(plan: Plan) -> List<Text> {
  plan.changed.map((file, bytes) => "{file}: {bytes.utf8_lossy()}").sorted()
}
