// Plans moves that set a TTL.
import ./fixtures { changed_texts, files_of, head, raised, request_for, soa }
import ./plans { Plan }
import ./zones { Refusal }

fn plan_for(ttl: Str, written_moves: Str, texts: [(Str, Str)]) -> Plan {
  plans.make(files_of(texts), request_for(written_moves, ttl))
}

fn changes(ttl: Str, written_moves: Str, texts: [(Str, Str)]) -> List<Text> {
  changed_texts(plan_for(ttl, written_moves, texts))
}

test "a TTL is written as given, in place of the line's own or before its class or type" {
  (was, now) = each(
    ("www A", "www 5m A"),
    ("www\tIN\tA", "www\t5m IN\tA"),
    ("    IN A", "    5m IN A"),
    ("www 1d IN A", "www 5m IN A"),
    ("www  IN  86400\tA", "www  IN  5m\tA"),
    ("60 60   A", "60 5m   A"),
    ("www ( ; 60\n 60) A", "www ( ; 60\n 5m) A"),
    ("www 300 A", "www 300 A"),
    ("$TTL 300\nwww A", "$TTL 300\nwww A"),
  )

  expect changes("5m", "10.0.0.1=10.0.0.2", [("a.org", "{head}{was} 10.0.0.1 ; web\n")])
    == ["a.org: {raised}{now} 10.0.0.2 ; web\n"]
}

test "a move to the same address only changes the TTL, and only where it differs" {
  plan = plan_for("5m", "::1=::1", [
    ("a.org", "{head}a AAAA 0::1  ; x\nb 300 AAAA ::1\nc AAAA ::2\n"),
    ("b.org", "{head}a 300s AAAA ::1\n"),
  ])

  expect plan.changed.keys() == ["a.org"]
  expect plan.changed["a.org"].utf8_lossy()
    == "{raised}a 5m AAAA 0::1  ; x\nb 300 AAAA ::1\nc AAAA ::2\n"
  expect plan.report == ["a.org: a.org. serial 1 -> 2", "a.org:3: a.a.org. ::1, TTL 3600 -> 300"]
}

test "a host that's already at the new address keeps its TTL, and so does a reverse record" {
  expect changes("0", "10.0.0.1=10.0.0.2", [
    ("a.org", "{head}www A 10.0.0.1\nftp A 10.0.0.2\n"),
    ("0.0.10.in-addr.arpa", "{head}1 PTR www.a.org.\n"),
  ])
    == [
      "0.0.10.in-addr.arpa: {raised}2 PTR www.a.org.\n",
      "a.org: {raised}www 0 A 10.0.0.2\nftp A 10.0.0.2\n",
    ]
}

test "a swap of one host's addresses is a change only if a TTL is" {
  texts: List<(Str, Str)> = [("a.org", "{head}a AAAA ::1\n AAAA ::2\n")]
  expect changes("3600", "::1=::2 ::2=::1", texts) == []
  expect changes("9", "::1=::2 ::2=::1", texts) == ["a.org: {raised}a 9 AAAA ::2\n 9 AAAA ::1\n"]
}

test "in a zone with no default, the lines below keep the TTL that they inherited" {
  expect changes("5m", "::1=::1", [
    (
      "a.org",
      "@ 1h SOA ns root 7 1 2 3 4\na AAAA ::1\nb AAAA ::1\n TXT x\n TXT y\n"
        + "c 60 AAAA ::1\n$INCLUDE more\ne TXT z\nf 5m TXT z\n AAAA ::1\n TXT y\n",
    ),
    ("more", "d TXT x\n AAAA ::1\n"),
  ])
    == [
      "a.org: @ 1h SOA ns root 8 1 2 3 4\na 5m AAAA ::1\nb 5m AAAA ::1\n 3600 TXT x\n TXT y\n"
        + "c 5m AAAA ::1\n$INCLUDE more\ne 60 TXT z\nf 5m TXT z\n AAAA ::1\n TXT y\n",
      "more: d 60 TXT x\n 5m AAAA ::1\n",
    ]
}

test "a generated record's TTL isn't changed or passed over" {
  texts: List<(Str, Str)> = [
    ("a.org", "{head}$GENERATE 1-3 h$ {each("", "1h ", "IN 3600 ")}A 10.0.0.$\n"),
  ]
  expect changes("60m", "10.0.0.2=10.0.0.2", texts) == []
  expect changes("300", "10.0.0.2=10.0.0.2", texts) fails Refusal {
    reasons: ["a.org:3: h2.a.org. is generated. Give it a line of its own"],
  }
}

test "a shared line gets the TTL if any of its zones needs it, whichever comes last" {
  (first, second) = each(("$TTL 300", "$TTL 60"), ("$TTL 60", "$TTL 300"))
  expect changes("5m", "::1=::2", [
    ("a.org", "{head}{first}\n$INCLUDE hosts\n"),
    ("b.org", "{head}{second}\n$INCLUDE hosts\n"),
    ("hosts", "www AAAA ::1\n"),
  ]).last() == "hosts: www 5m AAAA ::2\n"

  twice = "{first}\n$INCLUDE hosts\n{second}\n$INCLUDE hosts lab\n"
  expect changes("5m", "::1=::2", [("a.org", "{head}{twice}"), ("hosts", "www AAAA ::1\n")])
    == ["a.org: {raised}{twice}", "hosts: www 5m AAAA ::2\n"]
}

test "a zone where a shared line already had the TTL keeps its serial" {
  expect changes("5m", "::1=::1", [
    ("a.org", "{head}$INCLUDE hosts\n"),
    ("b.org", "{head}$TTL 300\n$INCLUDE hosts\n"),
    ("hosts", "www AAAA ::1\n"),
  ]) == ["a.org: {raised}$INCLUDE hosts\n", "hosts: www 5m AAAA ::1\n"]
}

test "a shared line isn't given one zone's old TTL if that would change it for another" {
  expect changes("5m", "::1=::1", [
    ("a.org", "{soa}$INCLUDE hosts\n"),
    ("b.org", "{head}$INCLUDE hosts\n"),
    ("hosts", "www AAAA ::1\n TXT x\n"),
  ]) fails Refusal {
    reasons: [
      "b.org can't be edited safely: a record would change that shouldn't, or wouldn't change as it should",
    ],
  }
}

test "a host that's left with two TTLs for one type in one zone gets one note" {
  hosts =
    "www A 10.0.0.8\n {each("", "300")} A 10.0.0.1\n 9 A 10.0.0.9\n AAAA ::1\nWWW 9 AAAA ::2\n"
  moves = "10.0.0.1={each("10.0.0.1", "10.0.0.9")} ::1=::3"
  expect plan_for("5m", moves, [("a.org", "{head}{hosts}")]).notes == [
    "a.org:3: www.a.org. has TTL 3600 here, and 300 in another A record. Servers use only one",
    "a.org:7: www.a.org. has TTL 9 here, and 300 in another AAAA record. Servers use only one",
  ]
}

test "the note on two TTLs isn't given for another host, type or zone" {
  hosts = "www A 10.0.0.1\n 9 A 10.0.0.2\n 300 A 10.0.0.3\n 8 AAAA ::1\n 9 AAAA ::2\n TXT x\n"
  expect plan_for("5m", "10.0.0.1=10.0.0.1 10.0.0.2=10.0.0.4", [
    ("a.org", "{head}{hosts}ftp A 10.0.0.8\n 9 A 10.0.0.9\n"),
    ("view", "$ORIGIN a.org.\n{head}www A 10.0.0.9\n"),
  ]).notes == []
}
