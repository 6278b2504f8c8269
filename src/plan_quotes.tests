// Makes each move twice, with and without quotes around some names, and expects the same outcome.
import ./fixtures { request_for }
import ./plans { Request }
import ./zones { Files }

// Between them, these have a name in every place that a zone file can. Each is marked by < and >.
const folder: List<(Text, Text)> = [
  (
    "forward",
    """
      <a.org.> 60 SOA <ns> <root> 7 1 2 3 4
      <@> A 10.0.0.1
      <WWW> A 10.0.0.2
       MX 1 <mail>
      $INCLUDE hosts <lab>
      $GENERATE 5-5 <h$> A 10.0.0.$
      $ORIGIN <lab>
      <q\\"> A 10.0.0.4
      """,
  ),
  ("hosts", "<pc> A 10.0.0.3"),
  (
    "0.0.10.in-addr.arpa",
    """
      <@> 60 SOA <ns.a.org.> <root.a.org.> 7 1 2 3 4
      <1> PTR <A.org.> ; apex
       TXT x
      <2> PTR <www.a.org.>
      <2> PTR <other.com.>
      <3> CNAME <3.0-25>
      <4> PTR <q\\".lab.a.org.>
      $GENERATE 5-5 <$> PTR <h$.a.org.>
      $GENERATE 6-6 <$> PTR <h.$\\">
      <7> NS <ns.other.com.>
      <8> PTR <.>
      """,
  ),
  (
    "classless",
    """
      $ORIGIN <0-25.0.0.10.in-addr.arpa.>
      <@> 60 SOA <ns> <root> 7 1 2 3 4
      $ORIGIN <lab.a.org.>
      <3.0-25.0.0.10.in-addr.arpa.> PTR <pc>
      """,
  ),
]

type Octet = Int where 1 <= it <= 9
type Position = Int where 0 <= it < 48

// Writes the folder, with quotes around the names whose positions pass `is_quoted`.
fn written(is_quoted: fn(Int) -> Bool) -> Files {
  var files = Map<Text, List<u8>>(), position = 0
  for (file, template) in folder {
    edit text = files.get_or_insert(file, [])
    for byte in template.bytes {
      if byte is not '<' | '>' { text.push(byte) } else if is_quoted(position) { text.push('"') }

      if byte == '>' { position += 1 }
    }
  }

  files
}

// Returns the refusal, or else the report, the notes and the new text without its quotes.
fn outcome(files: Files, request: Request) -> List<Text> {
  plan = plans.make(files, request) catch e { return e.reasons }
  texts: List<Text> = plan.changed.map((_, bytes) => bytes.utf8_lossy().replace("\"", ""))
  plan.report + plan.notes + texts
}

test "quotes around names change nothing about a move" (
  flipped: List<Position>,
  are_most_quoted: Bool,
  pairs: List<(Octet, Octet)>,
  may_drop: Bool,
) {
  moves = Map.of_pairs(pairs.first_items(3)).map((from, to) => "10.0.0.{from}=10.0.0.{to}")
  request = request_for(moves.join(" "), may_drop: may_drop)

  plain = outcome(written(_ => false), request)
  expect outcome(written(position => flipped.has(position) != are_most_quoted), request) == plain
  if pairs.is_empty() { expect plain.is_empty() }
}
