import ./moves

// The start of a zone, with its serial before a change and after it.
const head = "$TTL 60\n@ SOA ns root 7 1 2 3 4\n"
const raised = "$TTL 60\n@ SOA ns root 8 1 2 3 4\n"

fn request_for(written_moves: Str) -> Request {
  var wanted = moves.Moves()
  for move in written_moves.words() { wanted.add(move) }
  Request { moves: wanted, today: Date.of(2027, 1, 6) else panic("not a date") }
}

fn files_of(texts: [(Str, Str)]) -> Files {
  Map.of(texts, ((file, text)) => ("{file}", copy text.bytes))
}

// Returns the files that the moves change, sorted by name, with their new text.
fn changes(written_moves: Str, texts: [(Str, Str)]) -> List<(Text, Text)> {
  plan = make(files_of(texts), request_for(written_moves))
  plan.changed.map((file, bytes) => (copy file, bytes.utf8_lossy())).sorted()
}

test "only the address records change, and the serial rises once for all of them" {
  rest = "b A 10.0.0.11\nc TXT \"10.0.0.1\" ; 10.0.0.1\n"
  expect changes("10.0.0.1=10.0.0.2 ::a=::b", [
    ("a.org", "{head}a A 10.0.0.1\n  AAAA ( 0:0::A )\n{rest}"),
    ("b.org", "{head}{rest}"),
  ]) == [("a.org", "{raised}a A 10.0.0.2\n  AAAA ( ::b )\n{rest}")]
}

test "comments stay in their column where there's room" {
  expect changes("10.0.0.1=10.0.0.100 10.0.0.200=10.0.0.2", [
    ("a.org", "{head}a A 10.0.0.1    ; x\nb A 10.0.0.200  ; y\nc A 10.0.0.1  ;\nd A 10.0.0.200 ;"),
  ])
    == [
      (
        "a.org",
        "{raised}a A 10.0.0.100  ; x\nb A 10.0.0.2    ; y\nc A 10.0.0.100 ;\nd A 10.0.0.2 ;",
      ),
    ]
}

test "line breaks and bytes that aren't UTF-8 are kept" {
  start = concat(["; caf", [0xe9], "\r\n@ 1 SOA a b (\r\n "])
  files: Files = Map.of_pairs([("a.org", concat([start, "9 1 2 3 4 )\r\n A 10.0.0.1"]))])
  expect make(files, request_for("10.0.0.1=10.0.0.2")).changed["a.org"]
    == concat([start, "10 1 2 3 4 )\r\n A 10.0.0.2"])
}

test "two hosts can swap addresses" {
  expect changes("::1=::2 ::2=::1", [("a.org", "{head}a AAAA ::1\nb AAAA ::2\n")])
    == [("a.org", "{raised}a AAAA ::2\nb AAAA ::1\n")]
}

test "moves that leave the records as they were change nothing" {
  expect changes(each("::1=::2 ::2=::1", "::1=::1"), [("a.org", "{head}a AAAA ::1\n AAAA ::2\n")])
    == []
}
