import ./fixtures { files_of, moves_of }
import ./names
import ./zones

const original = """
  $TTL 60
  @ SOA ns root ( 7   ; serial
      1 2 3 4 )

  ; Rack 1
  1    PTR x. ; web
       TXT "a"
  www  IN A 10.0.0.1    ; moving
  pop  IN 1d  A 10.0.0.1
  ftp  IN AAAA ::A
  """

fn load(files: Files) -> Zone { zones.load(files, "z", names.root()) }

// Whether the check accepts these replacements in the text, when 10.0.0.1 is moving.
fn accepts(replacements: [(Str, Str)], ttl: Str? = none) -> Bool {
  var text = "{original}"
  for (from, to) in replacements {
    expect text.count(from) == 1
    text = text.replace(from, to)
  }

  moves = moves_of("10.0.0.1=10.0.0.200", ttl)
  files = files_of([("z", original)])
  changed = files_of([("z", text)])
  was = load(files)
  now = load(changed)
  check(Loaded(was), Loaded(now), files, changed, moves)
}

test "what a move writes is accepted" {
  expect accepts([("7   ;", "10  ;"), ("10.0.0.1    ;", "10.0.0.200  ;")])
  expect accepts([("1    PTR x. ; web\n     TXT", "; web\n1    60 TXT")])
  expect accepts([("::A", "::A\n2 PTR x. ; web\n")])
}

test "a last line that has no record may only gain a line break" {
  last = each("$TTL 5", "; end")
  files = files_of([("z", "{original}\n{last}")])
  (added, is_fair) = each(("\n2 PTR x.\n", true), ("0\n2 PTR x.\n", false), ("\n\n", false))
  changed = files_of([("z", "{original}\n{last}{added}")])
  was = load(files)
  now = load(changed)
  expect check(Loaded(was), Loaded(now), files, changed, Moves()) == is_fair
}

test "a line that's lost, added or moved is noticed" {
  expect not accepts([each(("; Rack 1\n", ""), ("\n\n", "\n"), ("\nftp  IN AAAA ::A", "\n"))])
  expect not accepts([("www", each("; web\nwww", "\nwww", "$TTL 60\nwww", "1 PTR x.\nwww"))])
  expect not accepts([("; Rack 1\n", ""), ("www", "; Rack 1\nwww")])
  expect not accepts([("1    PTR x. ; web\n ", "; other\n1")])
}

test "a line that means the same but is written another way is noticed" {
  expect not accepts([
    each(
      ("$TTL 60", "$TTL 1m"),
      ("::A", "::a"),
      ("::A", "::A "),
      ("ftp  IN", "ftp IN"),
      ("ftp  IN", "FTP  IN"),
      ("www  IN", "www  "),
      ("www  IN", "www  1m IN"),
      ("    ; moving", ""),
      ("moving\n", "moving\r\n"),
      ("   ; serial", ""),
      ("     TXT", "1\tTXT"),
    ),
  ])
}

test "a TTL is only accepted as it was given, in its place and at an old address" {
  expect accepts([("www  IN", "www  5m IN"), ("1d", "5m")], "5m")
  expect not accepts([each(("www  IN", "www  5m IN"), ("1d", "5m"))])
  expect not accepts([("1d", "24h")], "24h")
  wrong = each(
    ("www  IN", "www  300 IN"),
    ("www  IN", "www  5m  IN"),
    ("www  IN", "www  IN 5m"),
    ("1d", "300"),
    ("1d  ", "5m "),
    ("IN 1d", "5m IN"),
    ("IN 1d", "5m"),
    ("ftp  IN", "ftp  5m IN"),
  )

  expect not accepts([wrong], "5m")
}
