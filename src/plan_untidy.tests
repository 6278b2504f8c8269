// The checks before a save turn a slip in the editing into a refusal, which a user would meet as a
// move that can't be made. So this tries untidy folders, and expects that no check refuses any.
import ./fixtures { request_for }
import ./plans
import ./zones { Files }

table File  | name_in_folder: Str        | start: Str {
  wide      | "0.10.in-addr.arpa"        | "@ 5 SOA ns root 7 1 2 3 4"
  narrow    | "0.0.10.in-addr.arpa"      | "\u{feff}@ SOA ns root ( 99 ; serial\n 1 2 3 4 )\n$INCLUDE part"
  part      | "part"                     | "; included"
  classless | "0-25.0.0.10.in-addr.arpa" | "$TTL 5\n@ SOA ns root 2026010100  1 2 3 4"
}

table Host | written: Str {
  x        | "x.a.org."
  y        | "Y.a.org."
  z        | "z"
}

// The first two are in the narrow zone, and the third only in the wide one.
table Spot | address: Str | owner: Str {
  a        | "10.0.0.1"   | "1.0.0.10.in-addr.arpa."
  b        | "10.0.0.2"   | "2.0.0.10.in-addr.arpa."
  c        | "10.0.1.1"   | "1.1.0.10.in-addr.arpa."
}

table Comment | written: Str {
  absent      | ""
  short       | ";"
  padded      | "    ; note  "
}

type Data = pointer(Host) | folded_pointer(Host) | remark | alias(Spot) | address(Spot)

type Entry =
  | record(owner: Spot?, ttl: u8?, Data, Comment)
  | blank(Comment)
  | default_ttl(u8)
  | origin
  | range

data Layout { has_crlf: Bool, has_last_break: Bool, has_tabs: Bool }

fn written(entry: Entry) -> Text {
  match entry {
    :record(owner, ttl, data, comment) => {
      fields = match data {
        :pointer(host) => "PTR {host.written}"
        :folded_pointer(host) => "( ; inside\n IN PTR {host.written}  )"
        :address(spot) => "IN A {spot.address}"
        :remark => `TXT "a ; b"`
        :alias(spot) => "CNAME {spot.owner.replace(".0.0.", ".0-25.0.0.")}"
      }

      seconds = if ttl is some(stated) { "{stated} " } else { "" }
      "{owner?.owner else ""}  {seconds}{fields}{comment.written}"
    }
    :blank(comment) => comment.written
    :default_ttl(seconds) => "$TTL {seconds}"
    :origin => "$ORIGIN a.org."
    :range => "$GENERATE 8-9 $.0.0.10.in-addr.arpa. PTR pool-$.a.org. ; range"
  }
}

fn laid_out(lines: [Text], layout: Layout) -> List<u8> {
  var text = lines.join("\n")
  if layout.has_last_break { text.add("\n") }
  if layout.has_crlf { text = text.replace("\n", "\r\n") }
  if layout.has_tabs { text = text.replace("  ", "\t") }
  text.into_bytes()
}

test "no check refuses a move in an untidy folder" (
  entries: List<(File, Entry)>,
  hosts: List<(Host, Spot, File)>,
  destinations: [Spot; 3],
  layouts: [Layout; 4],
  ttl: u8?,
) {
  // Each host has a reverse record, though it may be in the wrong zone.
  var all_entries = copy entries, forward: List<Text> = ["@ 5 SOA ns root 7 1 2 3 4"]
  for at, (host, spot, file) in hosts {
    forward.push("{host.written} A {spot.address}  ; host")
    pointer = Entry.record(spot, none, :pointer(host), :padded)
    all_entries.insert(min(2 * at, all_entries.size), (file, pointer))
  }

  var files: Files = Map.of(File.all, file => {
    lines = all_entries.filter(((other, _)) => other == file).map(((_, entry)) => written(entry))
    ("{file.name_in_folder}", laid_out(["{file.start}"] + lines, layouts[Int(file)]))
  })

  files["a.org"] = laid_out(forward, layouts[0])

  moves = Spot.all.map(spot => "{spot.address}={destinations[Int(spot)].address}")
  written_ttl = ttl.map(seconds => "{seconds}s")
  plan = plans.make(files, request_for(moves.join(" "), written_ttl, may_drop: true))

  // What a note says of a record is what happens to it.
  for note in plan.notes {
    is_removed = plan.report.any(line => line.starts_with("{note.cut(' ').0} removed"))
    expect is_removed == note.ends_with("It's dropped")
  }
}
