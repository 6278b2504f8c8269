import ./fixtures { files_of, head, raised, request_for, soa }
import ./zones

// Returns the files that the moves change, sorted by name, with their new text.
fn changes(written_moves: Str, texts: [(Str, Str)]) -> List<(Text, Text)> {
  plan = make(files_of(texts), request_for(written_moves))
  plan.changed.map((file, bytes) => (copy file, bytes.utf8_lossy())).sorted()
}

test "only the address records change, and the serial rises once for all of them" {
  rest = "b A 10.0.0.11\nc TXT \"10.0.0.1\" ; 10.0.0.1\n"
  expect changes("10.0.0.1=10.0.0.2 ::a=::b", [
    ("a.org", "{head}a A 10.0.0.1\n  AAAA ( 0:0::A )\n{rest}"),
    ("b.org", "{head}{rest}"),
  ]) == [("a.org", "{raised}a A 10.0.0.2\n  AAAA ( ::b )\n{rest}")]
}

test "comments stay in their column where there's room" {
  expect changes("10.0.0.1=10.0.0.100 10.0.0.200=10.0.0.2", [
    ("a.org", "{head}a A 10.0.0.1    ; x\nb A 10.0.0.200  ; y\nc A 10.0.0.1  ;\nd A 10.0.0.200 ;"),
  ])
    == [
      (
        "a.org",
        "{raised}a A 10.0.0.100  ; x\nb A 10.0.0.2    ; y\nc A 10.0.0.100 ;\nd A 10.0.0.2 ;",
      ),
    ]
}

test "line breaks and bytes that aren't UTF-8 are kept" {
  start = concat(["; caf", [0xe9], "\r\n@ 1 SOA a b (\r\n "])
  files: Files = Map.of_pairs([("a.org", concat([start, "9 1 2 3 4 )\r\n A 10.0.0.1"]))])
  expect make(files, request_for("10.0.0.1=10.0.0.2")).changed["a.org"]
    == concat([start, "10 1 2 3 4 )\r\n A 10.0.0.2"])
}

test "two hosts can swap addresses" {
  expect changes("::1=::2 ::2=::1", [("a.org", "{head}a AAAA ::1\nb AAAA ::2\n")])
    == [("a.org", "{raised}a AAAA ::2\nb AAAA ::1\n")]
}

test "moves that leave the records as they were change nothing" {
  expect changes(each("::1=::2 ::2=::1", "::1=::1"), [("a.org", "{head}a AAAA ::1\n AAAA ::2\n")])
    == []
}

const old_zone = "0.0.10.in-addr.arpa"
const new_zone = "1.0.10.in-addr.arpa"

// Moves www.a.org from 10.0.0.1 to 10.0.1.10, and returns the new text of the two reverse zones.
fn reverse_move(old_text: Str, new_text: Str) -> (Text, Text) {
  changed = Map.of_pairs(changes("10.0.0.1=10.0.1.10", [
    ("a.org", "{head}www A 10.0.0.1\n"),
    ("10.in-addr.arpa", head),
    (old_zone, old_text),
    (new_zone, new_text),
  ]))
  expect changed.size == 3
  (changed[old_zone], changed[new_zone])
}

test "a reverse record moves with its comment, into its place in order" {
  expect reverse_move(
    "{head}; rack 1\n1    IN PTR WWW.a.org.  ; web\n2    IN PTR b.\n",
    "{head}9    IN PTR c.\n     IN TXT c\n\n100  IN PTR d.\n",
  )
    == (
      "{raised}; rack 1\n2    IN PTR b.\n",
      "{raised}9    IN PTR c.\n     IN TXT c\n10   IN PTR WWW.a.org.  ; web\n\n100  IN PTR d.\n",
    )
}

test "the line after a removed one keeps its owner" {
  expect reverse_move("{head}1   PTR www.a.org.\n; x\n    PTR b.\n\tTXT c\n", head).0
    == "{raised}; x\n1   PTR b.\n\tTXT c\n"
  expect reverse_move("{head}1 PTR www.a.org.\n$ORIGIN a.org.\n\tPTR b\n", head).0
    == "{raised}$ORIGIN a.org.\n1.{old_zone}.\tPTR b\n"
  expect reverse_move("{head}1 PTR b.\n PTR www.a.org.\n TXT c\n", head).0
    == "{raised}1 PTR b.\n TXT c\n"
}

test "every record keeps its TTL, in zones that have no default" {
  expect reverse_move(
    "@ 5 SOA ns root 7 1 2 3 4\n1 6 PTR www.a.org.\n2 PTR b.\n3 PTR c.\n",
    "@ 9 SOA ns root 7 1 2 3 4\n20 IN PTR d.\n",
  )
    == (
      "@ 5 SOA ns root 8 1 2 3 4\n2 6 PTR b.\n3 PTR c.\n",
      "@ 9 SOA ns root 8 1 2 3 4\n10 6 PTR www.a.org.\n20 9 IN PTR d.\n",
    )
}

test "a moved record means the same under another origin and default TTL" {
  expect reverse_move(
    "{head}$TTL 5\n1 TXT x\n$ORIGIN a.org.\n PTR www\n",
    "{head}$ORIGIN 10.in-addr.arpa.\n9.1.0 PTR b.\n",
  ).1 == "{raised}$ORIGIN 10.in-addr.arpa.\n9.1.0 PTR b.\n10.1.0 5 PTR www.a.org.\n"
}

test "a moved record takes its new file's line breaks" {
  expect reverse_move("{head}1 PTR ( ; a\n www.a.org. )", "{head}9 PTR b.".replace("\n", "\r\n"))
    == (raised, "{raised}9 PTR b.\n10 PTR ( ; a\n www.a.org. )\n".replace("\n", "\r\n"))
}

test "a record that's already at the new address is left, and so is the old one's comment" {
  expect changes("10.0.0.1=10.0.1.10", [
    ("a.org", "{head}www A 10.0.0.1\n"),
    (old_zone, "{head}1 PTR www.a.org. ; web\n"),
    (new_zone, "{head}10 PTR www.a.org.\n"),
  ]) == [(old_zone, "{raised}; web\n"), ("a.org", "{raised}www A 10.0.1.10\n")]
}

test "a stale copy in a wider zone doesn't stand in for the record that's in use" {
  expect changes("10.0.0.1=10.0.0.2", [
    ("a.org", "{head}www A 10.0.0.1\n"),
    ("10.in-addr.arpa", "{head}1.0.0 1w PTR www.a.org. ; stale\n"),
    (old_zone, "{head}1 PTR www.a.org. ; web\n"),
  ])[..2]
    == [(old_zone, "{raised}2 PTR www.a.org. ; web\n"), ("10.in-addr.arpa", "{raised}; stale\n")]
}

test "wherever a record's copies are, the one that a lookup finds is moved" {
  is_classless = each(false, true)
  var texts: List<(Text, Text)> = [
    ("a.org", "{head}www A 10.0.0.1\n"),
    ("10.in-addr.arpa", "{head}1.0.0 1 PTR www.a.org.\n"),
    ("2.0.10.in-addr.arpa", "{head}1.{old_zone}. 2 PTR www.a.org.\n"),
    ("0-25.{old_zone}", "{head}1 3 PTR www.a.org.\n"),
    (old_zone, if is_classless { "{head}1 CNAME 1.0-25\n" } else { "{head}1 4 PTR www.a.org.\n" }),
    (new_zone, head),
  ]
  texts.swap(0, each(0..6))
  in_order = texts.map(pair => (pair.0[..], pair.1[..]))
  expect Map.of_pairs(changes("10.0.0.1=10.0.1.1", in_order))[new_zone]
    == "{raised}1 {if is_classless { 3 } else { 4 }} PTR www.a.org.\n"
}

test "an address outside its file's zone takes its reverse record along, from a hidden zone too" {
  expect changes("10.0.0.1=10.0.0.2", [
    ("a.org", "{head}www.b.org. A 10.0.0.1\n"),
    ("10.in-addr.arpa", "{head}1.0.0 PTR www.b.org.\n"),
    (old_zone, head),
  ])
    == [
      (old_zone, "{raised}2 PTR www.b.org.\n"),
      ("10.in-addr.arpa", raised),
      ("a.org", "{raised}www.b.org. A 10.0.0.2\n"),
    ]
}

test "a zone that loses and gains records has its serial raised once" {
  expect changes("10.0.0.1=10.0.0.2 10.0.0.2=10.0.0.1", [
    ("a.org", "{head}x A 10.0.0.1\ny A 10.0.0.2\n"),
    (old_zone, "{head}1 PTR x.a.org.\n2 PTR y.a.org."),
  ])[0] == (old_zone, "{raised}1 PTR y.a.org.\n2 PTR x.a.org.\n")
}

test "hosts that share an address merge, even if one's record comes from another" {
  expect changes("10.0.0.1=10.0.0.5 10.0.0.2=10.0.0.5", [
    ("a.org", "{head}x A 10.0.0.1\n A 10.0.0.2\ny A 10.0.0.2\n"),
    (old_zone, "{head}1 PTR x.a.org.\n2 PTR y.a.org.\n"),
  ])[0] == (old_zone, "{raised}5 PTR x.a.org.\n5 PTR y.a.org.\n")
}

test "a change in an included file raises the serial of each zone that includes it" {
  texts: List<(Str, Str)> = [
    ("a.org", "{head}$INCLUDE hosts\n$INCLUDE hosts lab\n"),
    ("b.org", "{head}$INCLUDE hosts\n"),
    ("c.org", head),
    ("hosts", " A 10.0.0.1\nwww A 10.0.0.1\n"),
    (old_zone, "{head}1 PTR www.lab.a.org.\n"),
  ]
  expect changes("10.0.0.1=10.0.0.2", texts) == [
    (old_zone, "{raised}2 PTR www.lab.a.org.\n"),
    ("a.org", "{raised}$INCLUDE hosts\n$INCLUDE hosts lab\n"),
    ("b.org", "{raised}$INCLUDE hosts\n"),
    ("hosts", " A 10.0.0.2\nwww A 10.0.0.2\n"),
  ]
  expect make(files_of(texts), request_for("10.0.0.1=10.0.0.2")).changed.keys()[0] == "hosts"
}

test "an owner is kept across an include, and a new record stays out of the included file" {
  expect changes("10.0.0.1=10.0.0.9", [
    ("a.org", "{head}www A 10.0.0.1\n"),
    (old_zone, "{head}1 PTR www.a.org.\n$INCLUDE more\n TXT x\n"),
    ("more", "$ORIGIN 5\n@ PTR b.\n"),
  ])[0] == (old_zone, "{raised}$INCLUDE more\n1 TXT x\n9 PTR www.a.org.\n")
}

// Moves a host's record from 1 to 9, and returns the new text, if any, of an included file.
fn included_after(reverse: Str) -> Text? {
  Map.of_pairs(changes("10.0.0.1=10.0.0.9", [
    ("a.org", "{head}www A 10.0.0.1\n"),
    (old_zone, "{head}{reverse}"),
    ("more", " TXT x\n"),
  ])).get("more")
}

test "an included file keeps the owner that it inherits from the including file" {
  expect included_after("1 PTR www.a.org.\n5 PTR b.\n$INCLUDE more\n") == "5 TXT x\n"
  expect included_after("5 PTR b.\n1 PTR www.a.org.\n$INCLUDE more\n") == "1 TXT x\n"
  expect included_after("1 TXT y\n PTR www.a.org.\n$INCLUDE more\n5 PTR b.\n") is none
}

test "a file that's included twice doesn't inherit from itself" {
  includes = "x TXT x\n$INCLUDE hosts\ny TXT y\n$INCLUDE hosts\n"
  expect changes("10.0.0.1=10.0.0.2", [("a.org", "{head}{includes}"), ("hosts", " A 10.0.0.1\n")])
    == [("a.org", "{raised}{includes}"), ("hosts", " A 10.0.0.2\n")]
}

test "a record leaves an included file for the zone's own, even if that has no other" {
  expect changes("10.0.0.1=10.0.0.9", [
    ("a.org", "{head}www A 10.0.0.1\n"),
    (old_zone, "$INCLUDE soa\n$INCLUDE more\n"),
    ("soa", head),
    ("more", "1 PTR www.a.org."),
  ])
    == [
      (old_zone, "$INCLUDE soa\n$INCLUDE more\n9 PTR www.a.org.\n"),
      ("a.org", "{raised}www A 10.0.0.9\n"),
      ("more", ""),
      ("soa", raised),
    ]
}

test "a zone that's only includes gets the record at the end of its own file" {
  includes = "$INCLUDE soa.inc\n$INCLUDE K1.key\n{each("", "$INCLUDE ns.inc\n")}"
  expect changes("10.0.0.1=10.0.1.1", [
    ("a.org", "{head}www A 10.0.0.1\n"),
    (old_zone, "{head}$INCLUDE ns.inc\n1 PTR www.a.org.\n"),
    (new_zone, includes),
    ("soa.inc", head),
    ("K1.key", "{new_zone}. IN DNSKEY 256 3 13 AAAA\n"),
    ("ns.inc", "@ NS ns.isp.net.\n"),
  ])
    == [
      (old_zone, "{raised}$INCLUDE ns.inc\n"),
      (new_zone, "{includes}1 PTR www.a.org.\n"),
      ("a.org", "{raised}www A 10.0.1.1\n"),
      ("soa.inc", raised),
    ]
}

test "records at the end of a file are in order, and mean the same whatever is in force there" {
  (ending, added) = each(
    ("", "1 PTR x.a.org.\n2 PTR y.a.org.\n"),
    ("; the end", "1 PTR x.a.org.\n2 PTR y.a.org.\n"),
    ("$GENERATE 5-6 $ PTR h$.", "1 PTR x.a.org.\n2 PTR y.a.org.\n"),
    ("$INCLUDE key b.org.", "1 60 PTR x.a.org.\n2 PTR y.a.org.\n"),
    ("$TTL 5", "1 60 PTR x.a.org.\n2 60 PTR y.a.org.\n"),
    ("$ORIGIN 0.10.in-addr.arpa.", "1.1 PTR x.a.org.\n2.1 PTR y.a.org.\n"),
  )

  line_break = each("\n", "\r\n")
  text = "$INCLUDE soa{line_break}{ending}".trim_end()
  expect changes("10.0.0.1=10.0.1.2 10.0.0.2=10.0.1.1", [
    ("a.org", "{head}y A 10.0.0.1\nx A 10.0.0.2\n"),
    (old_zone, "{soa}1 PTR y.a.org.\n2 PTR x.a.org.\n"),
    (new_zone, "; new{line_break}{text}{each("", line_break)}"),
    ("soa", soa),
    ("key", "$ORIGIN c.org.\n@ 5 DNSKEY 256 3 13 AAAA\n"),
  ])[1] == (new_zone, "; new{line_break}{text}{line_break}{added.replace("\n", line_break)}")
}

test "a new record isn't let into an included file" {
  files = files_of([
    ("a.org", "{head}www A 10.0.0.1\n"),
    (old_zone, "{head}1 PTR www.a.org.\n$INCLUDE more\n"),
    ("more", ""),
  ])
  request = request_for("10.0.0.1=10.0.0.2")
  proposed = files_of([
    ("a.org", "{raised}www A 10.0.0.2\n"),
    (old_zone, "{raised}$INCLUDE more\n"),
    ("more", "2 PTR www.a.org.\n"),
  ])
  expect verify(files, proposed, catalog.load(files, request.layout), request) fails zones.Refusal {
    reasons: [
      "0.0.10.in-addr.arpa can't be edited safely: a reverse record would appear where it doesn't belong",
    ],
  }
}

test "a serial that an unchanged zone shares isn't raised" {
  expect changes("10.0.0.1=10.0.0.2", [
    ("a.org", "$INCLUDE soa\nwww A 10.0.0.1\n"),
    ("b.org", "$INCLUDE soa\n"),
    ("soa", head),
  ]) fails zones.Refusal {
    reasons: [
      "b.org can't be edited safely: its serial wouldn't rise exactly when its records change",
    ],
  }
}

fn reasons(written_moves: Str, texts: [(Str, Str)]) -> List<Text> {
  files = files_of(texts)
  request = request_for(written_moves)
  _ = make(files, request) catch e { return e.reasons }
  []
}

test "a host whose name is in quotes takes its reverse record along" {
  (owner, origin, target) =
    each((`"www"`, "a.org.", "www.a.org."), ("www", `"a.org."`, `"www.a.org."`))
  start = "$ORIGIN {origin}\n{owner} A"
  plan = make(
    files_of([("a.org", "{head}{start} 10.0.0.1\n"), (old_zone, "{head}1 PTR {target}\n")]),
    request_for("10.0.0.1=10.0.0.2"),
  )

  expect plan.changed
    == files_of([("a.org", "{raised}{start} 10.0.0.2\n"), (old_zone, "{raised}2 PTR www.a.org.\n")])
  expect plan.report == [
    "a.org: a.org. serial 1 -> 2",
    "a.org:4: www.a.org. 10.0.0.1 -> 10.0.0.2",
    "{old_zone}: {old_zone}. serial 1 -> 2",
    "{old_zone}:3: removed 1.{old_zone}. PTR www.a.org.",
    "{old_zone}: added 2.{old_zone}. PTR www.a.org.",
  ]
}

test "a new reverse record has no quotes, even if its host's name needed them" {
  expect changes("10.0.0.1=10.0.0.2", [
    ("a.org", "{head}a\\032b A 10.0.0.1\n"),
    (old_zone, "{head}\"1\" PTR \"a b.a.org.\"\n TXT x\n\"3\" PTR \"c.\"\n"),
  ])[0] == (old_zone, "{raised}1 TXT x\n2 PTR a\\032b.a.org.\n\"3\" PTR \"c.\"\n")
}

test "a stranger's reverse record blocks a move, even if its owner is in quotes" {
  expect reasons("10.0.0.1=10.0.0.2", [
    ("a.org", "{head}www A 10.0.0.1\n"),
    (old_zone, "{head}1 PTR www.a.org.\n\"2\" PTR other.com.\n"),
  ]).any(reason => reason.ends_with("that address belongs to other.com. in {old_zone}"))
}

test "a generated record isn't moved, passed over or displaced" {
  hosts = "{head}h1 A 10.0.0.1\n$GENERATE 2-3 h$ A 10.0.0.$\n"
  forward: (Str, Str) = ("a.org", hosts)
  expect reasons("10.0.0.3=10.0.0.9", [forward])
    == ["a.org:4: h3.a.org. is generated. Give it a line of its own"]
  expect reasons("10.0.0.1=10.0.0.9", [forward, (old_zone, "{head}$GENERATE 1-3 $ PTR h$.a.org.")])
    == ["{old_zone}:3: 1.{old_zone}. is generated. Give it a line of its own"]
  reverse = "{head}1 PTR h1.a.org.\n$GENERATE 2-9 $ PTR h$.a.org."
  expect reasons("10.0.0.1=10.0.0.9", [forward, (old_zone, reverse)])[0]
    .ends_with("belongs to h9.a.org. in {old_zone}")
}

test "generated records keep their TTL, and the line after them its owner" {
  expect reverse_move(
    "@ 5 SOA ns root 7 1 2 3 4\n1 6 PTR www.a.org.\n$GENERATE 2-3 $ PTR h$.\n TXT x\n",
    "{head}$GENERATE 1-3 $ PTR h$.\n TXT x\n",
  )
    == (
      "@ 5 SOA ns root 8 1 2 3 4\n$GENERATE 2-3 $ 6 PTR h$.\n1 TXT x\n",
      "{raised}$GENERATE 1-3 $ PTR h$.\n TXT x\n10 6 PTR www.a.org.\n",
    )
}

test "what the move doesn't cover is pointed out" {
  files = files_of([
    ("a.org", "{head}www A 10.0.0.1 ; 10.0.0.1\n TXT \"v=spf1 ip4:10.0.0.1\"\n RRSIG A 13"),
    ("a.org.bak", "www A 10.0.0.1"),
    ("named.conf", `masters { 10.0.0.1; };`),
  ])
  expect make(files, request_for("10.0.0.1=10.0.0.2 ::1=::2")).notes == [
    "no address record has ::1",
    "a.org:4: this TXT record still mentions 10.0.0.1",
    "named.conf isn't part of a zone, and still mentions 10.0.0.1",
    "a.org is signed, and has to be signed again",
  ]
}

fn notes_of(written_moves: Str, texts: [(Str, Str)]) -> List<Text> {
  make(files_of(texts), request_for(written_moves, may_drop: true)).notes
}

test "a moved host's reverse record is pointed out if no lookup here leads to it" {
  apex = each("acme.{old_zone}", "rev.a.org")
  expect notes_of("10.0.0.1=10.0.1.2", [
    ("a.org", "{head}www A 10.0.0.1\n"),
    ("0.10.in-addr.arpa", "{head}{each("0 NS elsewhere.", "0 DNAME rev.a.org.")}"),
    ("r", "$ORIGIN {apex}.\n{head}1 PTR www.a.org."),
  ]) == ["r:4: no address of www.a.org. is known to lead here, so its record stays"]
}

test "a reverse record is pointed out if it's at an old address that no host here has" {
  expect notes_of("10.0.0.1=10.0.0.2", [(old_zone, "{head}1 PTR b.")])
    .has("{old_zone}:3: b. isn't a host at 10.0.0.1, so its record stays")
}

test "a changed zone gets a note if it's signed, in its own file or in one beside it" {
  signatures = each("", " RRSIG A 13", " ZONEMD 7 1 1 00")
  beside = each("a.org.signed", "a.org.bak", "b.org.signed")
  notes = notes_of("10.0.0.1=10.0.0.2", [
    ("a.org", "{head}www A 10.0.0.1\n{signatures}"),
    ("b.org", head),
    (beside, head),
  ])
  is_signed = signatures != "" or beside == "a.org.signed"
  expect notes.join("")
    == if is_signed { "a.org is signed, and has to be signed again" } else { "" }
}

const every_feature = """
  $ORIGIN 0.10.in-addr.arpa.
  @ 1h IN SOA ns root ( 2026010100 ; serial
    1 2 3 4 )
  1.0 5 PTR w\\119w.a.org. ; web
      TXT "a;b"
  $GENERATE 7-8 $\{1,0,d}.0 CNAME $.0/25.1
  $TTL 9
  $INCLUDE hosts a.org.
  2.0 NS b.
  """

// Any failure but a refusal would be a panic.
test "a damaged zone is moved or refused" (damage: List<(u16, u8?)>) {
  var bytes = copy every_feature.bytes
  for (position, new_byte) in damage.first_items(3) {
    at = Int(position) % bytes.size
    if new_byte is some(byte) { bytes[at] = byte } else { _ = bytes.remove(at) }
  }

  var files = files_of([("hosts", "www A 10.0.0.1")])
  files["zone"] = bytes
  request = request_for("10.0.0.1=10.0.0.3")
  plan = make(files, request) catch _ {
    expect not damage.is_empty()
    return
  }

  if damage.is_empty() { expect plan.changed.size == 2 }
}

// The proofs show that `verify` enforces the rules. This shows that the rules leave no room: it
// spoils a right answer in every place, as a slip in the planner or the editing might.
test "no line or character of a plan can be spoiled unnoticed" {
  files = files_of([
    ("a.org", "{head}www A 10.0.0.1 ; a\n A 10.0.0.3\nftp A 10.0.0.2\n MX 1 www\n"),
    (old_zone, "{head}; b\n1 PTR www.a.org. ; c\n TXT d\n2 PTR ftp.a.org. ; e\n3 PTR www.a.org.\n"),
    (new_zone, "{head}\n2 PTR ftp.a.org.\n9 5 PTR f.\n"),
  ])
  var request = request_for("10.0.0.1=10.0.1.1 10.0.0.2=10.0.1.2")
  if each(false, true) { request.moves.set_ttl("5m") }
  before = catalog.load(files, request.layout)
  changed = make(files, request).changed
  file = each("a.org", old_zone, new_zone)
  text = changed[file].utf8_lossy()

  var spoiled: List<Text> = [files[file].utf8_lossy()]
  for at, byte in text.bytes {
    if at == 0 or text[at - 1] == '\n' {
      spoiled.push("{text[..at]}{text[at..].cut('\n').1 else ""}")
    }

    if not byte.is_space() {
      spoiled.push("{text[..at]}{if byte == '4' { 5 } else { 4 }}{text[at + 1..]}")
    }
  }

  for wrong in spoiled {
    var proposed = copy changed
    proposed[file] = copy wrong.bytes
    expect verify(files, proposed, before, request) fails zones.Refusal { .. }
  }
}

test "a plan can't touch a file that isn't part of a zone" {
  files = files_of([("a.org", head), ("notes", "a")])
  request = request_for("10.0.0.1=10.0.0.2")
  expect verify(
    files,
    files_of([("notes", "b")]),
    catalog.load(files, request.layout),
    request,
  ) fails zones.Refusal { reasons: ["notes can't be edited safely: it isn't part of a zone"] }
}
