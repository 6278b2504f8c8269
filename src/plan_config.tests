// Plans moves among zones whose files and names are given, as the server's list gives them.
import ./fixtures { changed_texts, files_of, head, name_of, raised, request_for }
import ./includes { Search }
import ./layouts { Layout }
import ./listing { Listed, Listing }
import ./plans { Request }

// `listed` has each zone as FILE=ZONE.
fn listed_request(written_moves: Str, listed: Str, may_drop: Bool = false) -> Request {
  zones = listed.words().map(pair => {
    (file, name) = pair.cut('=')
    Listed { file, name: name_of(name else "") }
  })

  layout = Layout { naming: :by_list(Listing { zones }), search: Search { directory: "." } }
  Request { ..request_for(written_moves, may_drop: may_drop), layout }
}

// Returns each changed file's name and new text, in order, or else the reasons for the refusal.
fn outcome(request: Request, texts: [(Str, Str)]) -> List<Text> {
  changed_texts(plans.make(files_of(texts), request)) catch e { e.reasons }
}

test "a listed zone has its listed name, and no other file is a zone" {
  file = each("b.org.zone", "db.10.0", "a.bak", ".a")
  expect outcome(listed_request("10.0.0.1=10.0.0.2", "{file}=a.org rev=0.0.10.in-addr.arpa"), [
    (file, "{head}$INCLUDE hosts\n"),
    ("hosts", "www A 10.0.0.1\n"),
    ("rev", "{head}1 PTR www.a.org.\n"),
    ("a.org", "{head}ftp A 10.0.0.1\n$INCLUDE hosts\n"),
    ("c.org", "{head}oops\n"),
  ])
    == [
      "{file}: {raised}$INCLUDE hosts\n",
      "hosts: www A 10.0.0.2\n",
      "rev: {raised}2 PTR www.a.org.\n",
    ]
}

test "a listed name isn't doubted, whatever the files are called" {
  expect outcome(listed_request("10.0.0.1=10.0.0.2", "a=a.org rev=0.0.10.in-addr.arpa"), [
    ("a", "$INCLUDE b.org.txt\n"),
    ("b.org.txt", "{head}www A 10.0.0.1\n"),
    ("rev", "{head}1 PTR www.b.org.\n"),
  ]) == ["b.org.txt: {raised}www A 10.0.0.2\n"]
}

test "a file that holds another zone than the listed one is refused" {
  expect outcome(listed_request("::1=::2", "z=a.org z=b.org"), [("z", "$ORIGIN a.org.\n{head}")])
    == ["z: it's listed as b.org., but its SOA record is for a.org."]
}

test "a mistake in a shared file is reported once" {
  expect outcome(listed_request("::1=::2", "z=a.org z=b.org"), [("z", "{head}oops")])
    == ["z:3: the record has no type"]
}

test "a shared file is edited once, and its serial rises once" {
  expect outcome(listed_request("::1=::2", "z=a.org z=b.org z=c.org"), [
    ("z", "{head}@ AAAA ::1\n"),
  ]) == ["z: {raised}@ AAAA ::2\n"]
}

test "an edit that's wrong for one of a file's zones is refused" {
  request =
    listed_request("10.0.0.1=10.0.0.2", "a=a.org rev=0.0.10.in-addr.arpa rev=1.0.10.in-addr.arpa")
  expect outcome(request, [
    ("a", "{head}www A 10.0.0.1\n"),
    ("rev", "{head}1 PTR www.a.org.\n2.0.0.10.in-addr.arpa. PTR www.a.org.\n"),
  ])
    == [
      "rev, as 1.0.10.in-addr.arpa., can't be edited safely: a reverse record that has to stay would be lost",
    ]

  // The swap leaves a.org's records as they were, but not b.org's.
  swapped = "{head}@ AAAA ::1\na.org. AAAA ::2\n"
  [reason] = outcome(listed_request("::1=::2 ::2=::1", "z=a.org z=b.org"), [("z", swapped)])
    else panic("there's one reason")
  expect reason.ends_with("its serial wouldn't rise exactly when its records change")
}

// The list has a.org, the wide reverse zone that its host is in, and these zones.
fn request_with(written_move: Str, listed: Str, may_drop: Bool = false) -> Request {
  listed_request(written_move, "a=a.org rev=10.in-addr.arpa {listed}", may_drop)
}

const host_files: List<(Str, Str)> = [
  ("a", "{head}www A 10.0.0.1\n"),
  ("rev", "{head}1.0.0 PTR www.a.org.\n"),
]

test "a reverse record that would have to go in a shared file is blocked" {
  (first, second) = each(("empty", "empty"), ("empty", "other"))
  listed = "{first}=16.172.in-addr.arpa {second}=17.172.in-addr.arpa"
  texts = host_files + [("empty", head), ("other", "$INCLUDE empty")]
  expect outcome(request_with("10.0.0.1=172.16.0.7", listed), texts) == [
    "rev:3: the reverse record of www.a.org. can't move to 172.16.0.7, "
      + "since 16.172.in-addr.arpa., in {first}, shares its file with another zone",
    "to drop such records and go on, pass --drop-blocked",
  ]

  expect outcome(request_with("10.0.0.1=172.16.0.7", listed, may_drop: true), texts)
    == ["a: {raised}www A 172.16.0.7\n", "rev: {raised}"]
}

test "a reverse record that's already in a shared file isn't blocked" {
  request = request_with("10.0.0.1=172.16.0.7", "both=16.172.in-addr.arpa both=17.172.in-addr.arpa")
  expect outcome(request, host_files + [("both", "{head}7.0 PTR www.a.org.")])
    == ["a: {raised}www A 172.16.0.7\n", "rev: {raised}"]
}

test "a zone that only shares a part gets the record in its own file" {
  request = request_with("10.0.0.1=172.16.0.7", "one=16.172.in-addr.arpa other=17.172.in-addr.arpa")
  texts = host_files + [
    ("one", "$INCLUDE own\n$INCLUDE ns\n"),
    ("other", "{head}$INCLUDE ns\n"),
    ("own", head),
    ("ns", "@ NS ns.\n"),
  ]

  expect outcome(request, texts) == [
    "a: {raised}www A 172.16.0.7\n",
    "one: $INCLUDE own\n$INCLUDE ns\n7.0 PTR www.a.org.\n",
    "own: {raised}",
    "rev: {raised}",
  ]
}

test "a zone whose only records are in a shared header gets a new record in its own file" {
  request =
    listed_request("10.0.0.1=10.0.1.1", "a=a.org old=0.0.10.in-addr.arpa new=1.0.10.in-addr.arpa")
  expect outcome(request, [
    ("a", "{head}www A 10.0.0.1\n"),
    ("old", "$INCLUDE head\n1 PTR www.a.org.\n"),
    ("new", "$INCLUDE head\n"),
    ("head", head),
  ])
    == [
      "a: {raised}www A 10.0.1.1\n",
      "head: {raised}",
      "new: $INCLUDE head\n1 PTR www.a.org.\n",
      "old: $INCLUDE head\n",
    ]
}

test "a new reverse record can't raise a serial that an unchanged zone shares" {
  listed = "one=16.172.in-addr.arpa other=17.172.in-addr.arpa"
  texts = host_files + [("empty", head), ("one", "$INCLUDE empty"), ("other", "$INCLUDE empty")]
  expect outcome(request_with("10.0.0.1=172.16.0.7", listed), texts)
    == ["other can't be edited safely: its serial wouldn't rise exactly when its records change"]
}
