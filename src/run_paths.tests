// Spare slashes and `.` parts never change which file a path means. This respells every path that a
// run is given, in its options, its list and its zones, and expects the same outcome.
import server/scenarios { run_command, write_file }
import ./fixtures { soa }
import ./machine { with_machine }

table Gap | written: Str {
  slash   | "/"
  doubled | "//"
  dot     | "/./"
  both    | "//.//./"
}

table Ending | written: Str {
  bare       | ""
  slash      | "/"
  doubled    | "//"
  dot        | "/."
}

data Spelling { has_dot_first: Bool, gaps: [Gap; 4], ending: Ending }

fn respelled(path: Str, spelling: Spelling) -> Text {
  var text = if spelling.has_dot_first and not path.starts_with("/") { "./" } else { "" }
  for at, part in path.split('/').list() {
    if at > 0 { text.add(spelling.gaps[at - 1].written) }
    text.add(part)
  }

  text + spelling.ending.written
}

// Paths are in angle brackets. `first` is what a.org includes, and `second` what b.org does.
table Case      | options: Str                                | first: Str            | second: Str             | exit_code: Int {
  both_read     | "--server-folder </etc/bind>"               | "inc/hosts"           | "/etc/bind/inc/hosts"   | 0
  named         | "--origin <more/b.org>=c.org"               | "inc/hosts"           | "inc/hosts"             | 0
  relative      | "--skip <more>"                             | "inc/hosts"           | "../inc/hosts"          | 1
  full          | "--skip <more/b.org> --server-folder </etc/bind>" | "inc/hosts"     | "/etc/bind/inc/hosts"   | 1
  elsewhere     | "--skip <more> --server-folder </etc/bind>" | "/etc/bind/inc/hosts" | "/etc/inc/hosts"        | 0
  in_doubt      | "--skip <more>"                             | "inc/hosts"           | "/etc/bind/inc/hosts"   | 1
  through       | "--skip <more>"                             | "inc/hosts"           | "../../z/inc/.all"      | 1
  no_doubt      | "--skip <more>"                             | "inc/hosts"           | "/etc/bind/other/hosts" | 0
  listed        | "LIST"                                      | "inc/hosts"           | "/etc/bind/inc/hosts"   | 0
  listed_skip   | "LIST --skip </etc/bind/more/b.org.signed>" | "inc/hosts"           | "inc/.all"              | 1
  listed_folder | "LIST --skip <more>"                        | "/etc/bind/inc/hosts" | "/etc/inc/hosts"        | 0
}

const list_options = "--config list --server-folder </etc/bind> --skip </etc/rndc.key>"

// Gives each path in the text the next of the spellings, or leaves it plain if none is left.
fn filled(text: Str, edit spellings: List<Spelling>) -> Text {
  var result = ""
  for piece in text.split('<') {
    (path, rest) = piece.cut('>')
    if rest is not none and spellings.pop() is some(spelling) {
      result.add(respelled(path, spelling))
    } else {
      result.add(path)
    }

    result.add(rest else "")
  }

  result
}

// Returns a dry run's exit code and report.
fn outcome(case: Case, take spellings: List<Spelling>) -> (Int, Text) {
  files: List<(Str, Text)> = [
    ("z/a.org", "{soa}$INCLUDE <{case.first}>\n"),
    ("z/more/b.org", "{soa}$INCLUDE <{case.second}>\n"),
    ("z/inc/.all", "$INCLUDE <inc/hosts>\n"),
    ("z/inc/hosts", "www A 10.0.0.1\n"),
    (
      "list",
      `options { directory "</etc/bind>"; }; include "</etc/rndc.key>"; include "<inc/.list>";`,
    ),
    (
      "z/inc/.list",
      `zone a.org { type primary; file "<a.org>"; }; zone b.org { type primary; file "</etc/bind/more/b.org.signed>"; };`,
    ),
  ]

  for (file, text) in files { write_file(file, filled(text, edit spellings)) }
  options = filled(case.options.replace("LIST", list_options), edit spellings)
  run = run_command("z -n 10.0.0.1=10.0.0.2 {options}")
  (run.exit_code, "{run.stdout.cut_text("---").0}")
}

test "however its paths are spelled, a run does the same" (case: Case, spellings: [Spelling; 11])
    with scenarios {
  with_machine(() => {
    plain = outcome(case, [])
    expect plain.0 == case.exit_code
    expect outcome(case, copy spellings[..]) == plain
  })
}
