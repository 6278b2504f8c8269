// Compares whole moves with a plain model, on generated zones written in many styles. The model has
// its own writer and reader, and shares nothing with the program.
import ./fixtures { request_for }
import ./plans
import ./zones { Files }

// There are few of these, so that records and moves often meet.
type Host = x | y | z

// A CNAME record leads to the classless zone for `e`, and the folder has no zone for `f`.
table Spot | address: Str | owner: Str                      | zone: Str {
  a        | "10.0.0.1"   | "1.0.0.10.in-addr.arpa."        | "0.0.10.in-addr.arpa"
  b        | "10.0.0.2"   | "2.0.0.10.in-addr.arpa."        | "0.0.10.in-addr.arpa"
  c        | "10.0.1.1"   | "1.1.0.10.in-addr.arpa."        | "1.0.10.in-addr.arpa"
  d        | "10.0.2.10"  | "10.2.0.10.in-addr.arpa."       | "0.10.in-addr.arpa"
  e        | "10.0.1.65"  | "65.64-26.1.0.10.in-addr.arpa." | "64-26.1.0.10.in-addr.arpa"
  f        | "10.9.0.1"   | "1.0.9.10.in-addr.arpa."        | "9.10.in-addr.arpa"
}

const all_zones: List<Text> = [
  "a.org", "0.10.in-addr.arpa", "0.0.10.in-addr.arpa", "1.0.10.in-addr.arpa",
  "64-26.1.0.10.in-addr.arpa",
]

type Fact = address(Host, Spot) | pointer(Spot, Host) | remark(Spot) | classless_link

// A host brings a reverse record along with its address.
type Item = host(Host, Spot) | lone(Fact)

data Style { is_full: Bool, changes_origin: Bool, sets_default_ttl: Bool, has_comment: Bool }

// The zones have the first two already.
table Ttl | written: Str | seconds: Int {
  even    | "8"          | 8
  odd     | "9"          | 9
  zero    | "0"          | 0
}

data Plain { zone: Text, owner: Text, ttl: Int, data: Text }

fn plain(fact: Fact) -> Plain {
  match fact {
    :address(host, spot) => Plain {
      zone: "a.org",
      owner: "{host}.a.org.",
      ttl: 8 + Int(spot) % 2,
      data: "A {spot.address}",
    }
    :pointer(spot, host) => Plain {
      zone: spot.zone,
      owner: spot.owner,
      ttl: Int(host),
      data: "PTR {host}.a.org.",
    }
    :remark(spot) => Plain { zone: spot.zone, owner: spot.owner, ttl: 1, data: "TXT hello" }
    :classless_link => Plain {
      zone: "1.0.10.in-addr.arpa",
      owner: "65.1.0.10.in-addr.arpa.",
      ttl: 1,
      data: "CNAME {Spot.e.owner}",
    }
  }
}

// Leaves out each owner and TTL that can be inherited, unless the style is full.
fn write_zone(zone: Str, facts: [(Fact, Style)]) -> Text {
  var text = "@ 1 SOA ns root 7 1 2 3 4\n"
  var origin = "{zone}.", owner = "{zone}.", ttl = 1, has_default = false
  for number, (fact, style) in facts {
    record = plain(fact)
    if record.zone != zone { continue }
    if style.changes_origin {
      origin = if style.is_full { copy record.owner } else { "in-addr.arpa." }
      text.add("$ORIGIN {origin}\n")
    }

    if style.sets_default_ttl and style.is_full {
      text.add("$TTL {record.ttl}\n")
      ttl = record.ttl
      has_default = true
    }

    if style.is_full or record.owner != owner {
      text.add(if record.owner == origin { "@" } else { record.owner.trim_suffix(".{origin}") })
    }

    if style.is_full or record.ttl != ttl { text.add(" {record.ttl}") }
    text.add("  IN {record.data}{if style.has_comment { " ; note {number}." } else { "" }}\n")
    owner = record.owner
    if not has_default { ttl = record.ttl }
  }

  text
}

// Returns the zone's serial and its other records.
fn read_zone(zone: Str, text: Str) -> (Str, Set<Plain>) {
  var records = Set<Plain>(), origin = "{zone}.", owner = "{zone}.", ttl = 1, has_default = false
  lines = text.lines()
  for line in lines[1..] {
    match line.cut(';').0.words().list() {
      [] => {}
      ["$ORIGIN", name] => origin = name
      ["$TTL", seconds] => {
        ttl = seconds.to_int() else panic("not a TTL")
        has_default = true
      }
      words => {
        is_indented = line.starts_with(" ")
        if not is_indented {
          name = words[0]
          owner = if name == "@" {
            copy origin
          } else if name.ends_with(".") {
            "{name}"
          } else {
            "{name}.{origin}"
          }
        }

        own_ttl = words[if is_indented { 0 } else { 1 }].to_int() else ttl
        if not has_default { ttl = own_ttl }
        records.add(Plain { zone, owner, ttl: own_ttl, data: words.last_items(2).join(" ") })
      }
    }
  }

  (lines[0].words().list()[5], records)
}

// Returns what's true after the moves, or none if a reverse record is blocked and can't be dropped.
fn moved(facts: [Fact], moves: Map<Spot, Spot>, may_drop: Bool) -> List<Fact>? {
  var after = List<Fact>(), leaving = List<(Spot, Host)>()
  for fact in facts {
    if fact is :address(host, spot) { after.push(:address(host, moves.get(spot) else spot)) }
  }

  for fact in facts {
    match fact {
      :address(_, _) | :pointer(:f, _) => {}
      :pointer(spot, host) if moves.has(spot) and facts.has(:address(host, spot)) => {
        leaving.push((spot, host))
        if after.has(:address(host, spot)) { after.push(fact) }
      }
      else => after.push(fact)
    }
  }

  // Where old addresses merge, the one whose address record comes first has the new one.
  leaving.sort_by(
    ((from, _)) => facts.find_where(fact => fact is :address(_, at) and at == from) else 0
  )
  for (from, host) in leaving {
    to = moves[from]
    is_taken =
      Host.all.any(other => after.has(:pointer(to, other)) and not facts.has(:address(other, from)))
    is_blocked = to == :f or is_taken and not after.has(:pointer(to, host))
    if is_blocked and not may_drop { return none }
    if not is_blocked { after.push(:pointer(to, host)) }
  }

  after
}

fn records_in(zone: Str, facts: [Fact]) -> Set<Plain> {
  Set.of(facts.map(plain).filter(record => record.zone == zone))
}

// An address record keeps its TTL as it moves, unless it's at an old address and one is given.
fn forward_records(facts: [Fact], moves: Map<Spot, Spot>, ttl: Ttl?) -> Set<Plain> {
  Set.of(facts.filter_map(fact => {
    :address(_, spot) = fact else return none
    to = moves.get(spot) else return plain(fact)
    Plain { ..plain(fact), ttl: ttl?.seconds else plain(fact).ttl, data: "A {to.address}" }
  }))
}

test "a move does what the model does" (
  items: List<(Item, Style)>,
  pairs: List<(Spot, Spot)>,
  may_drop: Bool,
  ttl: Ttl?,
) {
  plain_style = Style {
    is_full: false,
    changes_origin: false,
    sets_default_ttl: false,
    has_comment: false,
  }

  var styled: List<(Fact, Style)> = [(:classless_link, plain_style)]
  for (item, style) in items {
    match item {
      :host(host, spot) =>
        styled.extend([(Fact.address(host, spot), style), (Fact.pointer(spot, host), style)])
      :lone(fact) => styled.push((fact, style))
    }
  }

  var spot_moves = Map<Spot, Spot>()
  for (from, to) in pairs {
    if from == to or spot_moves.has(from) { continue }
    spot_moves[from] = to
  }

  var all_moves = copy spot_moves
  for (from, to) in pairs {
    if from != to or spot_moves.has(from) { continue }
    all_moves[from] = to
  }

  files: Files = Map.of(all_zones, zone => (copy zone, write_zone(zone, styled).into_bytes()))
  moves = all_moves.map((from, to) => "{from.address}={to.address}")
  request = request_for(moves.join(" "), ttl?.written, may_drop)
  before = styled.map(pair => pair.0)
  after = moved(before, spot_moves, may_drop) else {
    reasons = {
      _ = plans.make(files, request)
      List<Text>()
    } catch e {
      e.reasons
    }

    blocked = reasons.count(reason => reason.contains("that address belongs to"))
    homeless = reasons.count(reason => reason.ends_with("no zone here holds {Spot.f.owner}"))
    expect blocked + homeless > 0 and blocked + homeless == reasons.size - 1
    return
  }

  plan = plans.make(files, request)
  changed = plan.changed
  forward = forward_records(before, all_moves, ttl)
  var all_text = ""
  for zone in all_zones {
    text = (changed.get(zone) else files[zone]).utf8_lossy()
    records = if zone == "a.org" { copy forward } else { records_in(zone, after) }
    has_changed = records != records_in(zone, before)
    expect changed.has(zone) == has_changed
    expect read_zone(zone, text) == (if has_changed { "8" } else { "7" }, records)
    all_text.add(text)
  }

  for host in Host.all {
    owner = "{host}.a.org."
    ttls = Set.of(forward.keys().filter(record => record.owner == owner).map(record => record.ttl))
    is_given = ttl is not none and all_moves.any((from, _) => before.has(:address(host, from)))
    expect plan.notes.count(note => note.contains(" {owner} has TTL "))
      == Int(is_given and ttls.size > 1)
  }

  // Each reverse record that's left wrong gets a note, if its address or its host is moving.
  for spot in Spot.all.filter(spot => spot != :f) {
    for host in Host.all {
      is_wrong = after.has(:pointer(spot, host)) and not after.has(:address(host, spot))
      is_moving = spot_moves.any((from, _) => from == spot or before.has(:address(host, from)))
      if is_wrong and is_moving {
        expect plan.notes.any(
          note => note.starts_with("{spot.zone}:") and note.contains(" {host}.a.org. ")
        )
      }
    }
  }

  for number, (fact, style) in styled {
    is_written = style.has_comment and all_zones.has(plain(fact).zone)
    expect all_text.contains("; note {number}.") == is_written
  }
}
