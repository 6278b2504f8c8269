// Compares whole moves with a plain model, on generated zones written in many styles. The model has
// its own writer and reader, and shares nothing with the program.
import time { Date }
import ./moves { Moves }
import ./plans { Request }
import ./zones { Files }

// There are few of these, so that records and moves often meet.
type Host = x | y | z

table Spot | address: Str | owner: Str                | zone: Str {
  a        | "10.0.0.1"   | "1.0.0.10.in-addr.arpa."  | "0.0.10.in-addr.arpa"
  b        | "10.0.0.2"   | "2.0.0.10.in-addr.arpa."  | "0.0.10.in-addr.arpa"
  c        | "10.0.1.1"   | "1.1.0.10.in-addr.arpa."  | "1.0.10.in-addr.arpa"
  d        | "10.0.2.10"  | "10.2.0.10.in-addr.arpa." | "0.10.in-addr.arpa"
}

const all_zones: List<Text> = [
  "a.org", "0.10.in-addr.arpa", "0.0.10.in-addr.arpa", "1.0.10.in-addr.arpa",
]

type Fact = address(Host, Spot) | pointer(Spot, Host) | remark(Spot)

// A host brings a reverse record along with its address.
type Item = host(Host, Spot) | lone(Fact)

data Style { is_full: Bool, changes_origin: Bool, sets_default_ttl: Bool, has_comment: Bool }

data Plain { zone: Text, owner: Text, ttl: Int, data: Text }

fn plain(fact: Fact) -> Plain {
  match fact {
    :address(host, spot) => Plain {
      zone: "a.org",
      owner: "{host}.a.org.",
      ttl: 9,
      data: "A {spot.address}",
    }
    :pointer(spot, host) => Plain {
      zone: spot.zone,
      owner: spot.owner,
      ttl: Int(host),
      data: "PTR {host}.a.org.",
    }
    :remark(spot) => Plain { zone: spot.zone, owner: spot.owner, ttl: 1, data: "TXT hello" }
  }
}

// Leaves out each owner and TTL that can be inherited, unless the style is full.
fn write_zone(zone: Str, facts: [(Fact, Style)]) -> Text {
  var text = "@ 1 SOA ns root 7 1 2 3 4\n"
  var origin = "{zone}.", owner = "{zone}.", ttl = 1, has_default = false
  for number, (fact, style) in facts {
    record = plain(fact)
    if record.zone != zone { continue }
    if style.changes_origin {
      origin = if style.is_full { copy record.owner } else { "in-addr.arpa." }
      text.add("$ORIGIN {origin}\n")
    }

    if style.sets_default_ttl and style.is_full {
      text.add("$TTL {record.ttl}\n")
      ttl = record.ttl
      has_default = true
    }

    if style.is_full or record.owner != owner {
      text.add(if record.owner == origin { "@" } else { record.owner.trim_suffix(".{origin}") })
    }

    if style.is_full or record.ttl != ttl { text.add(" {record.ttl}") }
    text.add("  IN {record.data}{if style.has_comment { " ; note {number}." } else { "" }}\n")
    owner = record.owner
    if not has_default { ttl = record.ttl }
  }

  text
}

// Returns the zone's serial and its other records.
fn read_zone(zone: Str, text: Str) -> (Str, Set<Plain>) {
  var records = Set<Plain>(), origin = "{zone}.", owner = "{zone}.", ttl = 1, has_default = false
  lines = text.lines()
  for line in lines[1..] {
    match line.cut(';').0.words().list() {
      [] => {}
      ["$ORIGIN", name] => origin = name
      ["$TTL", seconds] => {
        ttl = seconds.to_int() else panic("not a TTL")
        has_default = true
      }
      words => {
        is_indented = line.starts_with(" ")
        if not is_indented {
          name = words[0]
          owner = if name == "@" {
            copy origin
          } else if name.ends_with(".") {
            "{name}"
          } else {
            "{name}.{origin}"
          }
        }

        own_ttl = words[if is_indented { 0 } else { 1 }].to_int() else ttl
        if not has_default { ttl = own_ttl }
        records.add(Plain { zone, owner, ttl: own_ttl, data: words.last_items(2).join(" ") })
      }
    }
  }

  (lines[0].words().list()[5], records)
}

// Returns what's true after the moves, or none if they'd displace an unrelated host.
fn moved(facts: [Fact], moves: Map<Spot, Spot>) -> List<Fact>? {
  var after = List<Fact>(), leaving = List<(Spot, Host)>()
  for fact in facts {
    if fact is :address(host, spot) { after.push(:address(host, moves.get(spot) else spot)) }
  }

  for fact in facts {
    match fact {
      :address(_, _) => {}
      :pointer(spot, host) if moves.has(spot) and facts.has(:address(host, spot)) => {
        leaving.push((spot, host))
        if after.has(:address(host, spot)) { after.push(fact) }
      }
      else => after.push(fact)
    }
  }

  for (from, host) in leaving {
    to = moves[from]
    is_taken =
      Host.all.any(other => after.has(:pointer(to, other)) and not facts.has(:address(other, from)))
    if is_taken and not after.has(:pointer(to, host)) { return none }
    after.push(:pointer(to, host))
  }

  after
}

fn records_in(zone: Str, facts: [Fact]) -> Set<Plain> {
  Set.of(facts.map(plain).filter(record => record.zone == zone))
}

test "a move does what the model does" (items: List<(Item, Style)>, pairs: List<(Spot, Spot)>) {
  var styled = List<(Fact, Style)>()
  for (item, style) in items {
    match item {
      :host(host, spot) =>
        styled.extend([(Fact.address(host, spot), style), (Fact.pointer(spot, host), style)])
      :lone(fact) => styled.push((fact, style))
    }
  }

  // Which of two merging hosts is blocked depends on their order, so pointers.tests covers merges.
  var spot_moves = Map<Spot, Spot>(), moves = Moves()
  for (from, to) in pairs {
    if from == to or spot_moves.has(from) or spot_moves.values().has(to) { continue }
    spot_moves[from] = to
    moves.add("{from.address}={to.address}")
  }

  files: Files = Map.of(all_zones, zone => (copy zone, write_zone(zone, styled).into_bytes()))
  request = Request { moves, today: Date.of(2027, 1, 6) else panic("not a date") }
  before = styled.map(pair => pair.0)
  after = moved(before, spot_moves) else {
    reasons = {
      _ = plans.make(files, request)
      List<Text>()
    } catch e {
      e.reasons
    }

    expect reasons.any(reason => reason.contains("that address belongs to"))
    return
  }

  changed = plans.make(files, request).changed
  var all_text = ""
  for zone in all_zones {
    text = (changed.get(zone) else files[zone]).utf8_lossy()
    has_changed = records_in(zone, after) != records_in(zone, before)
    expect changed.has(zone) == has_changed
    expect read_zone(zone, text) == (if has_changed { "8" } else { "7" }, records_in(zone, after))
    all_text.add(text)
  }

  for number, (_, style) in styled {
    expect all_text.contains("; note {number}.") == style.has_comment
  }
}
