// Runs the command with --skip and no list, where a skipped zone may include a file that changes.
import server/scenarios { CommandResult, read_file, run_command, write_file }
import ./fixtures { head }
import ./machine {
  deny, failure, forward, refused, shared_host, with_machine, with_shared_host, with_zones,
}

test "a zone's serial rises once if its records change, even if it's skipped" with scenarios {
  with_zones(() => {
    is_moving = each(false, true)
    hosts = "ftp A {if is_moving { "10.0.0.1" } else { "10.0.0.9" }}\n"
    write_file("z/hosts", hosts)
    write_file("z/common", "$INCLUDE hosts\n")
    write_file("z/c.org", "{forward(7, "10.0.0.1")}$INCLUDE common\n")
    include = "$INCLUDE {each("hosts", "common")}\n"
    zones: List<Text> = ["z/a.org", "z/more/b.org"]
    original = "{forward(7, "10.0.0.1")}{include}"
    for zone in zones { write_file(zone, original) }

    skipping = each("", " --skip a.org", " --skip more")
    run = run_command("z 10.0.0.1=10.0.0.2{skipping}")
    for zone in zones {
      has_changed = read_file(zone) != original or read_file("z/hosts") != hosts
      if has_changed {
        expect read_file(zone) == "{forward(8, "10.0.0.2")}{include}"
      }
    }

    is_refused = is_moving and skipping != ""
    expect run.exit_code == Int(is_refused) and run.stderr.is_empty() != is_refused
  })
}

// The refusal for these pairs of a skipped file and one that it includes.
fn refusal_for(pairs: [(Str, Str)]) -> CommandResult {
  reasons: List<Text> =
    pairs.map(((zone, file)) => "{zone} is skipped, but it includes {file}, which would change")
  advice = "to go on, stop skipping the zone. If it's only a copy, give it a backup's name, "
    + "such as *.bak, or move it out of the folder"
  lines = reasons + [advice, "nothing was changed"]
  failure(1, lines.map(line => line[..]))
}

test "a file that a skipped zone includes isn't changed" with scenarios {
  with_shared_host(() => {
    write_file("z/b.org.zone", "{head}$INCLUDE hosts.inc\n")
    write_file("z/0.0.10.in-addr.arpa.zone", "{head}1 PTR www.b.org.\n")
    expect run_command("z 10.0.0.1=10.0.0.2 --skip b.org.zone{each("", " --dry-run")}")
      == refusal_for([("b.org.zone", "hosts.inc")])
    expect run_command("z 10.0.0.1=10.0.0.2") == CommandResult {
      stdout: """
        0.0.10.in-addr.arpa.zone: 0.0.10.in-addr.arpa. serial 1 -> 2
        0.0.10.in-addr.arpa.zone:3: removed 1.0.0.10.in-addr.arpa. PTR www.b.org.
        0.0.10.in-addr.arpa.zone: added 2.0.0.10.in-addr.arpa. PTR www.b.org.
        a.org.zone: a.org. serial 1 -> 2
        hosts.inc:1: www.a.org. 10.0.0.1 -> 10.0.0.2
        b.org.zone: b.org. serial 1 -> 2
        hosts.inc:1: www.b.org. 10.0.0.1 -> 10.0.0.2
        4 files changed

        """,
    }
  })
}

test "a file that a broken, skipped zone reaches through another isn't changed" with scenarios {
  with_shared_host(() => {
    write_file("z/later/b.org.zone", "{head}oops NOSUCHTYPE 1\n$INCLUDE later/all.inc\n")
    write_file("z/later/all.inc", "$INCLUDE hosts.inc\n")
    expect run_command("z 10.0.0.1=10.0.0.2 --skip later --dry-run")
      == refusal_for([("later/all.inc", "hosts.inc"), ("later/b.org.zone", "hosts.inc")])
  })
}

test "a file that's only a part of a skipped zone isn't taken for a zone" with scenarios {
  with_shared_host(() => {
    write_file("z/b.org.zone", "{head}$INCLUDE all.inc\n")
    write_file("z/all.inc", "$INCLUDE more.inc\n")
    write_file("z/more.inc", "$INCLUDE hosts.inc\n")
    write_file("z/c.org.zone", "{head}ftp A 10.0.0.3\n")
    expect run_command("z 10.0.0.1=10.0.0.2 --skip b.org.zone")
      == refusal_for([("b.org.zone", "hosts.inc")])
    expect run_command("z 10.0.0.3=10.0.0.4 --skip b.org.zone").exit_code == 0

    // One that leads to an SOA record is still read, so that its hosts aren't passed over.
    write_file("z/b.org.zone", "$INCLUDE d.org.zone\n")
    write_file("z/d.org.zone", "$INCLUDE soa.inc\n$INCLUDE all.inc\nmail A 10.0.0.5\n")
    write_file("z/soa.inc", head)
    expect run_command("z 10.0.0.5=10.0.0.6 --skip b.org.zone")
      == refusal_for([("b.org.zone", "d.org.zone"), ("b.org.zone", "soa.inc")])
  })
}

test "skipping a backup, or what includes no changing file, gets no refusal and no note"
    with scenarios {
  with_shared_host(() => {
    write_file("z/a.org.zone", "{head}$INCLUDE hosts.inc\n$INCLUDE ns.inc\n")
    write_file("z/ns.inc", "@ NS ns.isp.net.\n")
    write_file("z/README", "Hosts are in hosts.inc.\n")
    write_file("z/later/b.org.zone", "{head}$INCLUDE ns.inc\n$INCLUDE missing.inc\n{shared_host}")
    write_file("z/later/a.org.zone.bak", "{head}$INCLUDE hosts.inc\n")
    expect run_command("z 10.0.0.1=10.0.0.2 --skip later --skip README") == CommandResult {
      stdout: """
        a.org.zone: a.org. serial 1 -> 2
        hosts.inc:1: www.a.org. 10.0.0.1 -> 10.0.0.2
        2 files changed

        """,
    }
  })
}

test "what's skipped and can't be opened gets a note, if an included file changes" with scenarios {
  with_shared_host(() => {
    write_file("z/c.org.zone", "{head}ftp A 10.0.0.3\n")
    write_file("z/later/b.org.zone", "{head}$INCLUDE .parts/all\n")
    write_file("z/.parts/all", "$INCLUDE hosts.inc\n")
    (denied, unopened) = each(
      ("later", "later"),
      ("later/b.org.zone", "later/b.org.zone"),
      (".parts/all", ".parts/all"),
      (".parts", ".parts/all"),
    )

    deny(denied)
    expect run_command("z 10.0.0.3=10.0.0.4 --skip later").stderr == ""
    run = run_command("z 10.0.0.1=10.0.0.2 --skip later")
    expect run.exit_code == 0 and run.stderr == """
      readdress: note: {unopened} couldn't be opened: access is denied
      readdress: note: hosts.inc changes. If a skipped zone includes it, raise that zone's serial

      """
  })
}

test "a skipped zone's path that may lead back to a changing file stops the run" with scenarios {
  with_shared_host(() => {
    path = each("/etc/bind/hosts.inc", "../z/hosts.inc", "./../z/hosts.inc")
    (file, includer) = each(("b.org.zone", "it"), (".all", "its part .all"))
    write_file("z/b.org.zone", "{head}$INCLUDE .all\n")
    write_file("z/{file}", "{head}$INCLUDE {path}\n")
    expect run_command("z 10.0.0.1=10.0.0.2 --skip b.org.zone") == failure(1, [
      "b.org.zone is skipped, but {includer} includes {path}. That may be hosts.inc, which would change",
      "to go on, stop skipping the zone, or show which file it means: write the path in full, and give --server-folder",
      "nothing was changed",
    ])
    expect read_file("z/hosts.inc") == shared_host
  })
}

test "a spare slash doesn't hide what a skipped zone includes" with scenarios {
  with_shared_host(() => {
    (path, folder) = each(
      ("/etc/bind/hosts.inc", "/etc//bind"),
      ("/etc/bind/hosts.inc", "/etc/bind//"),
      ("/etc/bind/hosts.inc", "/etc/bind/."),
      ("/etc/bind/hosts.inc", "/etc//bind/."),
      ("/etc//bind/hosts.inc", "/etc/bind"),
    )

    write_file("z/b.org.zone", "{head}$INCLUDE {path}\n")
    expect run_command("z --skip b.org.zone --server-folder {folder} 10.0.0.1=10.0.1.1")
      == refusal_for([("b.org.zone", "hosts.inc")])
  })
}

test "a spare slash doesn't hide what a skipped zone may include" with scenarios {
  with_shared_host(() => {
    write_file("z/a.org.zone", "{head}$INCLUDE inc/hosts.inc\n")
    write_file("z/b.org.zone", "{head}$INCLUDE /etc/bind/inc//hosts.inc\n")
    write_file("z/inc/hosts.inc", shared_host)
    run = run_command("z --skip b.org.zone 10.0.0.1=10.0.1.1")
    expect run.exit_code == 1 and run.stderr.contains("That may be inc/hosts.inc")
  })
}

test "a skipped zone's path to a file that doesn't change doesn't stop the run" with scenarios {
  with_shared_host(() => {
    (path, option) = each(
      ("/etc/bind/ns.inc", ""),
      ("/etc/bind/myhosts.inc", ""),
      ("missing/hosts.inc", ""),
      ("../../other/ns.inc", ""),
      ("/srv/a.org.zone", " --server-folder /etc/bind"),
      ("/srv/hosts.inc", " --server-folder /etc/bind"),
    )

    write_file("z/b.org.zone", "{head}$INCLUDE {path}\n")
    run = run_command("z 10.0.0.1=10.0.0.2 --skip b.org.zone{option}")
    expect run.exit_code == 0 and run.stderr == ""
  })
}

test "a skipped zone's path that may lead to a file which includes a changing one stops the run"
    with scenarios {
  with_shared_host(() => {
    write_file("z/a.org.zone", "{head}$INCLUDE all.inc\n")
    write_file("z/all.inc", "$INCLUDE hosts.inc\n")
    write_file("z/.parts/all", "$INCLUDE all.inc\n$INCLUDE .parts/all\n")
    write_file("z/all.bak", "$INCLUDE /etc/bind/all.inc\n")
    name = each("all.inc", ".parts/all", "all.bak")
    path = "{each("/etc/bind", "../z", "..")}/{name}"
    write_file("z/b.org.zone", "{head}$INCLUDE {path}\n")
    expect run_command("z --skip b.org.zone 10.0.0.1=10.0.1.1") == failure(1, [
      "b.org.zone is skipped, but it includes {path}. That may be {name}, and so lead to hosts.inc, which would change",
      "to go on, stop skipping the zone, or show which file it means: write the path in full, and give --server-folder",
      "nothing was changed",
    ])
    expect read_file("z/hosts.inc") == shared_host

    // A move that changes nothing there goes ahead.
    write_file("z/c.org.zone", "{head}ftp A 10.0.0.3\n")
    run = run_command("z --skip b.org.zone 10.0.0.3=10.0.0.4")
    expect run.exit_code == 0 and run.stderr == ""
  })
}

test "a file that a skipped zone only may include is still taken for a zone" with scenarios {
  with_shared_host(() => {
    write_file("z/all.inc", "$INCLUDE hosts.inc\n")
    write_file("z/b.org.zone", "{head}$INCLUDE /etc/bind/all.inc\n")
    expect run_command("z --skip b.org.zone 10.0.0.3=10.0.0.4")
      == refused("hosts.inc:1: there's no TTL above this line to inherit")
  })
}

test "a file that a skipped zone may include gets a note if it can't be opened" with scenarios {
  with_shared_host(() => {
    write_file("z/b.org.zone", "{head}$INCLUDE /etc/bind/.all\n")
    write_file("z/.all", "$INCLUDE hosts.inc\n")
    deny(".all")
    run = run_command("z 10.0.0.1=10.0.0.2 --skip b.org.zone")
    expect run.exit_code == 0 and run.stderr == """
      readdress: note: .all couldn't be opened: access is denied
      readdress: note: hosts.inc changes. If a skipped zone includes it, raise that zone's serial

      """
  })
}

// The files that a drawn folder adds to a.org's. They may include one another, and a.org's own.
table Extra | path: Str          | is_skipped_zone: Bool {
  beside    | "b.org"            | true
  below     | "more/c.org"       | true
  deeper    | "more/x/d (e).org" | true
  backup    | "f.org.bak"        | false
  old_copy  | "more/g.org~"      | false
  hidden    | "more/.h.org"      | false
  in_hidden | ".git/i.org"       | false
}

type Included = extra(Extra) | hosts | whole_zone | unchanged | missing

fn Included.path(self) -> Str {
  match self {
    :extra(file) => file.path
    :hosts => "hosts.inc"
    :whole_zone => "a.org.zone"
    :unchanged => "ns.inc"
    :missing => "missing.inc"
  }
}

table Spelling | template: Str {
  plain        | `$INCLUDE "PATH"`
  with_origin  | "$include\t\"./PATH\" lab ; hosts.inc"
  full_path    | `$INCLUDE "/etc/bind/PATH"`
  folded       | "$INCLUDE ( ; ns.inc\n\n  \"PATH\" )"
  commented    | `; $INCLUDE PATH`
}

table Flaw     | line: Str {
  sound        | ""
  unknown_type | "oops NOSUCHTYPE 1"
  open_quote   | `a TXT "b`
  open_bracket | "a TXT ( b"
  nul          | "\0"
}

// Returns what `file` includes through any number of files, by a search that's plainly complete.
fn reached_from(file: Extra, links: [(Extra, Included)]) -> Set<Included> {
  var reached = Set<Included>()
  for _ in Extra.all {
    for (from, to) in links {
      if from == file or reached.has(:extra(from)) { reached.add(to) }
    }
  }

  if reached.has(:whole_zone) { reached.add(:hosts) }
  reached
}

test "a run is refused just when it would change a skipped zone's records" (
  includes: List<(Extra, Included, Spelling)>,
  flaws: [Flaw; 7],
) with scenarios {
  with_shared_host(() => {
    write_file("z/a.org.zone", "{head}$INCLUDE hosts.inc\n$INCLUDE ns.inc\n")
    write_file("z/ns.inc", "@ NS ns.isp.net.\n")
    for file in Extra.all {
      lines = includes
        .filter(include => include.0 == file)
        .map(((_, to, spelling)) => { spelling.template.replace("PATH", to.path()) })

      write_file("z/{file.path}", "{head}{flaws[Int(file)].line}\n{lines.join("\n")}")
    }

    links = includes.filter(include => include.2 != :commented).map(((from, to, _)) => (from, to))
    var pairs = List<(Str, Str)>()
    for file in Extra.all {
      for changing in [Included.hosts, Included.whole_zone] {
        if file.is_skipped_zone and reached_from(file, links).has(changing) {
          pairs.push((file.path, changing.path()))
        }
      }
    }

    // Without --server-folder the full paths can't be followed, and have to stop the same runs.
    in_doubt = run_command("z 10.0.0.1=10.0.0.2 --skip b.org --skip more --dry-run")
    expect in_doubt.exit_code == Int(not pairs.is_empty())

    run = run_command("z 10.0.0.1=10.0.0.2 --skip b.org --skip more --server-folder /etc/bind")
    if pairs.is_empty() {
      expect run.exit_code == 0 and run.stderr == ""
      expect read_file("z/hosts.inc") == "www A 10.0.0.2\n"
    } else {
      expect run == refusal_for(pairs)
      expect read_file("z/hosts.inc") == shared_host
    }
  })
}

test "a TTL isn't changed in a file that a skipped zone includes" with scenarios {
  with_shared_host(() => {
    write_file("z/b.org.zone", "{head}$INCLUDE hosts.inc\n")
    expect run_command("z --ttl 300 10.0.0.1=10.0.0.1 --skip b.org.zone")
      == refusal_for([("b.org.zone", "hosts.inc")])
  })
}

test "a skipped zone's path is doubted through a hidden file, and named as it's written"
    with scenarios {
  with_machine(() => {
    write_file("z/a.org.zone", "{head}$INCLUDE inc/hosts\n")
    write_file("z/inc/hosts", "www A 10.0.0.1\n")
    write_file("z/.all", "$INCLUDE /etc/bind/inc/./hosts\n")
    write_file("z/later/b.org.zone", "{head}$INCLUDE ../../z//.all\n")
    run = run_command("z --skip later 10.0.0.1=10.0.1.1")
    expect run.exit_code == 1 and run.stdout == ""
    expect run.stderr.contains("../../z//.all")
  })
}

test "the notes on what a skipped zone includes come before those on what it may include"
    with scenarios {
  with_shared_host(() => {
    write_file("z/b.org.zone", "{head}$INCLUDE .sure\n$INCLUDE /etc/bind/.maybe\n")
    for file in [".maybe", ".sure"] {
      write_file("z/{file}", "")
      deny(file)
    }

    expect run_command("z 10.0.0.1=10.0.0.2 --skip b.org.zone").stderr == """
      readdress: note: .sure couldn't be opened: access is denied
      readdress: note: .maybe couldn't be opened: access is denied
      readdress: note: hosts.inc changes. If a skipped zone includes it, raise that zone's serial

      """
  })
}
