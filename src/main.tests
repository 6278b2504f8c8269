// These tests run the real main on a simulated machine.
import bytes
import sha256
import sim
import server/scenarios {
  CommandResult, check_all_or_nothing, check_concurrent, read_file, run_command, start_command,
  write_file,
}
import ./fixtures { head, raised, soa, soa_with }
import ./machine {
  deny, failure, forward, refused, shared_host, with_files, with_shared_host, with_zones,
}

test "a move is saved and reported, and a second run changes nothing" with scenarios {
  with_zones(() => {
    write_file("moves", "10.0.0.1 10.0.1.2\n")
    command = each("z 10.0.0.1=10.0.1.2", "z --moves moves")
    expect run_command(command) == CommandResult {
      stdout: """
        a.org: a.org. serial 7 -> 8
        a.org:2: www.a.org. 10.0.0.1 -> 10.0.1.2
        more/b.org: b.org. serial 7 -> 8
        more/b.org:2: www.b.org. 10.0.0.1 -> 10.0.1.2
        2 files changed

        """,
    }

    expect run_command(command).stdout == "0 files changed\n"
    expect read_file(each("z/a.org", "z/more/b.org")) == forward(8, "10.0.1.2")
  })
}

test "a dry run shows a diff and saves nothing" with scenarios {
  with_zones(() => {
    expect run_command("z -n 10.0.0.1=10.0.1.2 --skip more/ --origin a.org=c.org").stdout == """
      a.org: c.org. serial 7 -> 8
      a.org:2: www.c.org. 10.0.0.1 -> 10.0.1.2
      1 file would change
      --- a.org
      +++ a.org
      @@ -1,2 +1,2 @@
      -@ 60 SOA ns root 7 1 2 3 4
      -www A 10.0.0.1
      +@ 60 SOA ns root 8 1 2 3 4
      +www A 10.0.1.2

      """
    expect read_file("z/a.org") == forward(7, "10.0.0.1")
  })
}

test "one broken zone stops the whole run, unless it's hidden or skipped" with scenarios {
  with_zones(() => {
    for file in ["z/c.org", "z/more/.c.org", "z/.git/c.org"] { write_file(file, forward(7, "x")) }
    expect run_command("z 10.0.0.1=10.0.1.2")
      == refused("c.org:2: x isn't an address for an A record")
    expect read_file("z/a.org") == forward(7, "10.0.0.1")
    expect run_command("z 10.0.0.1=10.0.1.2 --skip c.org").exit_code == 0
  })
}

test "a zone's serial rises once if its records change, even if it's skipped" with scenarios {
  with_zones(() => {
    is_moving = each(false, true)
    hosts = "ftp A {if is_moving { "10.0.0.1" } else { "10.0.0.9" }}\n"
    write_file("z/hosts", hosts)
    write_file("z/common", "$INCLUDE hosts\n")
    write_file("z/c.org", "{forward(7, "10.0.0.1")}$INCLUDE common\n")
    include = "$INCLUDE {each("hosts", "common")}\n"
    zones: List<Text> = ["z/a.org", "z/more/b.org"]
    original = "{forward(7, "10.0.0.1")}{include}"
    for zone in zones { write_file(zone, original) }

    skipping = each("", " --skip a.org", " --skip more")
    run = run_command("z 10.0.0.1=10.0.0.2{skipping}")
    for zone in zones {
      has_changed = read_file(zone) != original or read_file("z/hosts") != hosts
      if has_changed {
        expect read_file(zone) == "{forward(8, "10.0.0.2")}{include}"
      }
    }

    is_refused = is_moving and skipping != ""
    expect run.exit_code == Int(is_refused) and run.stderr.is_empty() != is_refused
  })
}

// The refusal for these pairs of a skipped file and one that it includes.
fn refusal_for(pairs: [(Str, Str)]) -> CommandResult {
  reasons: List<Text> =
    pairs.map(((zone, file)) => "{zone} is skipped, but it includes {file}, which would change")
  advice = "to go on, stop skipping the zone. If it's only a copy, give it a backup's name, "
    + "such as *.bak, or move it out of the folder"
  lines = reasons + [advice, "nothing was changed"]
  failure(1, lines.map(line => line[..]))
}

test "a file that a skipped zone includes isn't changed" with scenarios {
  with_shared_host(() => {
    write_file("z/b.org.zone", "{head}$INCLUDE hosts.inc\n")
    write_file("z/0.0.10.in-addr.arpa.zone", "{head}1 PTR www.b.org.\n")
    expect run_command("z 10.0.0.1=10.0.0.2 --skip b.org.zone{each("", " --dry-run")}")
      == refusal_for([("b.org.zone", "hosts.inc")])
    expect run_command("z 10.0.0.1=10.0.0.2") == CommandResult {
      stdout: """
        0.0.10.in-addr.arpa.zone: 0.0.10.in-addr.arpa. serial 1 -> 2
        0.0.10.in-addr.arpa.zone:3: removed 1.0.0.10.in-addr.arpa. PTR www.b.org.
        0.0.10.in-addr.arpa.zone: added 2.0.0.10.in-addr.arpa. PTR www.b.org.
        a.org.zone: a.org. serial 1 -> 2
        hosts.inc:1: www.a.org. 10.0.0.1 -> 10.0.0.2
        b.org.zone: b.org. serial 1 -> 2
        hosts.inc:1: www.b.org. 10.0.0.1 -> 10.0.0.2
        4 files changed

        """,
    }
  })
}

test "nor is one that a broken zone in a skipped folder reaches through another" with scenarios {
  with_shared_host(() => {
    write_file("z/later/b.org.zone", "{head}oops NOSUCHTYPE 1\n$INCLUDE later/all.inc\n")
    write_file("z/later/all.inc", "$INCLUDE hosts.inc\n")
    expect run_command("z 10.0.0.1=10.0.0.2 --skip later --dry-run")
      == refusal_for([("later/all.inc", "hosts.inc"), ("later/b.org.zone", "hosts.inc")])
  })
}

test "a file that's only a part of a skipped zone isn't taken for a zone" with scenarios {
  with_shared_host(() => {
    write_file("z/b.org.zone", "{head}$INCLUDE all.inc\n")
    write_file("z/all.inc", "$INCLUDE more.inc\n")
    write_file("z/more.inc", "$INCLUDE hosts.inc\n")
    write_file("z/c.org.zone", "{head}ftp A 10.0.0.3\n")
    expect run_command("z 10.0.0.1=10.0.0.2 --skip b.org.zone")
      == refusal_for([("b.org.zone", "hosts.inc")])
    expect run_command("z 10.0.0.3=10.0.0.4 --skip b.org.zone").exit_code == 0

    // One that leads to an SOA record is still read, so that its hosts aren't passed over.
    write_file("z/b.org.zone", "$INCLUDE d.org.zone\n")
    write_file("z/d.org.zone", "$INCLUDE soa.inc\n$INCLUDE all.inc\nmail A 10.0.0.5\n")
    write_file("z/soa.inc", head)
    expect run_command("z 10.0.0.5=10.0.0.6 --skip b.org.zone")
      == refusal_for([("b.org.zone", "d.org.zone"), ("b.org.zone", "soa.inc")])
  })
}

test "anything else that's skipped gets no refusal and no note" with scenarios {
  with_shared_host(() => {
    write_file("z/a.org.zone", "{head}$INCLUDE hosts.inc\n$INCLUDE ns.inc\n")
    write_file("z/ns.inc", "@ NS ns.isp.net.\n")
    write_file("z/README", "Hosts are in hosts.inc.\n")
    write_file("z/later/b.org.zone", "{head}$INCLUDE ns.inc\n$INCLUDE missing.inc\n{shared_host}")
    write_file("z/later/a.org.zone.bak", "{head}$INCLUDE hosts.inc\n")
    expect run_command("z 10.0.0.1=10.0.0.2 --skip later --skip README") == CommandResult {
      stdout: """
        a.org.zone: a.org. serial 1 -> 2
        hosts.inc:1: www.a.org. 10.0.0.1 -> 10.0.0.2
        2 files changed

        """,
    }
  })
}

test "what's skipped and can't be opened gets a note, if an included file changes" with scenarios {
  with_shared_host(() => {
    write_file("z/c.org.zone", "{head}ftp A 10.0.0.3\n")
    write_file("z/later/b.org.zone", "{head}$INCLUDE .parts/all\n")
    write_file("z/.parts/all", "$INCLUDE hosts.inc\n")
    (denied, unopened) = each(
      ("later", "later"),
      ("later/b.org.zone", "later/b.org.zone"),
      (".parts/all", ".parts/all"),
      (".parts", ".parts/all"),
    )

    deny(denied)
    expect run_command("z 10.0.0.3=10.0.0.4 --skip later").stderr == ""
    run = run_command("z 10.0.0.1=10.0.0.2 --skip later")
    expect run.exit_code == 0 and run.stderr == """
      readdress: note: {unopened} couldn't be opened: access is denied
      readdress: note: hosts.inc changes. If a skipped zone includes it, raise that zone's serial

      """
  })
}

test "a skipped zone's path that may lead back to a changing file stops the run" with scenarios {
  with_shared_host(() => {
    path = each("/etc/bind/hosts.inc", "../z/hosts.inc", "./../z/hosts.inc")
    (file, includer) = each(("b.org.zone", "it"), (".all", "its part .all"))
    write_file("z/b.org.zone", "{head}$INCLUDE .all\n")
    write_file("z/{file}", "{head}$INCLUDE {path}\n")
    expect run_command("z 10.0.0.1=10.0.0.2 --skip b.org.zone") == failure(1, [
      "b.org.zone is skipped, but {includer} includes {path}. That may be hosts.inc, which would change",
      "to go on, stop skipping the zone, or show which file it means: write the path in full, and give --server-folder",
      "nothing was changed",
    ])
    expect read_file("z/hosts.inc") == shared_host
  })
}

test "a spare slash doesn't hide what a skipped zone includes" with scenarios {
  with_shared_host(() => {
    (path, folder) = each(
      ("/etc/bind/hosts.inc", "/etc//bind"),
      ("/etc/bind/hosts.inc", "/etc/bind//"),
      ("/etc/bind/hosts.inc", "/etc/bind/."),
      ("/etc/bind/hosts.inc", "/etc//bind/."),
      ("/etc//bind/hosts.inc", "/etc/bind"),
    )

    write_file("z/b.org.zone", "{head}$INCLUDE {path}\n")
    expect run_command("z --skip b.org.zone --server-folder {folder} 10.0.0.1=10.0.1.1")
      == refusal_for([("b.org.zone", "hosts.inc")])
  })
}

test "nor what it may include" with scenarios {
  with_shared_host(() => {
    write_file("z/a.org.zone", "{head}$INCLUDE inc/hosts.inc\n")
    write_file("z/b.org.zone", "{head}$INCLUDE /etc/bind/inc//hosts.inc\n")
    write_file("z/inc/hosts.inc", shared_host)
    run = run_command("z --skip b.org.zone 10.0.0.1=10.0.1.1")
    expect run.exit_code == 1 and run.stderr.contains("That may be inc/hosts.inc")
  })
}

test "a skipped zone's path to some other file doesn't stop the run" with scenarios {
  with_shared_host(() => {
    (path, option) = each(
      ("/etc/bind/ns.inc", ""),
      ("/etc/bind/myhosts.inc", ""),
      ("missing/hosts.inc", ""),
      ("../../other/ns.inc", ""),
      ("/srv/a.org.zone", " --server-folder /etc/bind"),
      ("/srv/hosts.inc", " --server-folder /etc/bind"),
    )

    write_file("z/b.org.zone", "{head}$INCLUDE {path}\n")
    run = run_command("z 10.0.0.1=10.0.0.2 --skip b.org.zone{option}")
    expect run.exit_code == 0 and run.stderr == ""
  })
}

test "a skipped zone's path that may lead to a file which includes a changing one stops the run"
    with scenarios {
  with_shared_host(() => {
    write_file("z/a.org.zone", "{head}$INCLUDE all.inc\n")
    write_file("z/all.inc", "$INCLUDE hosts.inc\n")
    write_file("z/.parts/all", "$INCLUDE all.inc\n$INCLUDE .parts/all\n")
    write_file("z/all.bak", "$INCLUDE /etc/bind/all.inc\n")
    name = each("all.inc", ".parts/all", "all.bak")
    path = "{each("/etc/bind", "../z", "..")}/{name}"
    write_file("z/b.org.zone", "{head}$INCLUDE {path}\n")
    expect run_command("z --skip b.org.zone 10.0.0.1=10.0.1.1") == failure(1, [
      "b.org.zone is skipped, but it includes {path}. That may be {name}, and so lead to hosts.inc, which would change",
      "to go on, stop skipping the zone, or show which file it means: write the path in full, and give --server-folder",
      "nothing was changed",
    ])
    expect read_file("z/hosts.inc") == shared_host

    // A move that changes nothing there goes ahead.
    write_file("z/c.org.zone", "{head}ftp A 10.0.0.3\n")
    run = run_command("z --skip b.org.zone 10.0.0.3=10.0.0.4")
    expect run.exit_code == 0 and run.stderr == ""
  })
}

test "a file that a skipped zone only may include is still taken for a zone" with scenarios {
  with_shared_host(() => {
    write_file("z/all.inc", "$INCLUDE hosts.inc\n")
    write_file("z/b.org.zone", "{head}$INCLUDE /etc/bind/all.inc\n")
    expect run_command("z --skip b.org.zone 10.0.0.3=10.0.0.4")
      == refused("hosts.inc:1: there's no TTL above this line to inherit")
  })
}

test "one that can't be opened gets a note, if an included file changes" with scenarios {
  with_shared_host(() => {
    write_file("z/b.org.zone", "{head}$INCLUDE /etc/bind/.all\n")
    write_file("z/.all", "$INCLUDE hosts.inc\n")
    deny(".all")
    run = run_command("z 10.0.0.1=10.0.0.2 --skip b.org.zone")
    expect run.exit_code == 0 and run.stderr == """
      readdress: note: .all couldn't be opened: access is denied
      readdress: note: hosts.inc changes. If a skipped zone includes it, raise that zone's serial

      """
  })
}

// The files that a drawn folder adds to a.org's. They may include one another, and a.org's own.
table Extra | path: Str          | is_skipped_zone: Bool {
  beside    | "b.org"            | true
  below     | "more/c.org"       | true
  deeper    | "more/x/d (e).org" | true
  backup    | "f.org.bak"        | false
  old_copy  | "more/g.org~"      | false
  hidden    | "more/.h.org"      | false
  in_hidden | ".git/i.org"       | false
}

type Included = extra(Extra) | hosts | whole_zone | unchanged | missing

fn Included.path(self) -> Str {
  match self {
    :extra(file) => file.path
    :hosts => "hosts.inc"
    :whole_zone => "a.org.zone"
    :unchanged => "ns.inc"
    :missing => "missing.inc"
  }
}

table Spelling | template: Str {
  plain        | `$INCLUDE "PATH"`
  with_origin  | "$include\t\"./PATH\" lab ; hosts.inc"
  full_path    | `$INCLUDE "/etc/bind/PATH"`
  folded       | "$INCLUDE ( ; ns.inc\n\n  \"PATH\" )"
  commented    | `; $INCLUDE PATH`
}

table Flaw     | line: Str {
  sound        | ""
  unknown_type | "oops NOSUCHTYPE 1"
  open_quote   | `a TXT "b`
  open_bracket | "a TXT ( b"
  nul          | "\0"
}

// Returns what `file` includes through any number of files, by a search that's plainly complete.
fn reached_from(file: Extra, links: [(Extra, Included)]) -> Set<Included> {
  var reached = Set<Included>()
  for _ in Extra.all {
    for (from, to) in links {
      if from == file or reached.has(:extra(from)) { reached.add(to) }
    }
  }

  if reached.has(:whole_zone) { reached.add(:hosts) }
  reached
}

test "a run is refused just when it would change a skipped zone's records" (
  includes: List<(Extra, Included, Spelling)>,
  flaws: [Flaw; 7],
) with scenarios {
  with_shared_host(() => {
    write_file("z/a.org.zone", "{head}$INCLUDE hosts.inc\n$INCLUDE ns.inc\n")
    write_file("z/ns.inc", "@ NS ns.isp.net.\n")
    for file in Extra.all {
      lines = includes
        .filter(include => include.0 == file)
        .map(((_, to, spelling)) => { spelling.template.replace("PATH", to.path()) })

      write_file("z/{file.path}", "{head}{flaws[Int(file)].line}\n{lines.join("\n")}")
    }

    links = includes.filter(include => include.2 != :commented).map(((from, to, _)) => (from, to))
    var pairs = List<(Str, Str)>()
    for file in Extra.all {
      for changing in [Included.hosts, Included.whole_zone] {
        if file.is_skipped_zone and reached_from(file, links).has(changing) {
          pairs.push((file.path, changing.path()))
        }
      }
    }

    // Without --server-folder the full paths can't be followed, and have to stop the same runs.
    in_doubt = run_command("z 10.0.0.1=10.0.0.2 --skip b.org --skip more --dry-run")
    expect in_doubt.exit_code == Int(not pairs.is_empty())

    run = run_command("z 10.0.0.1=10.0.0.2 --skip b.org --skip more --server-folder /etc/bind")
    if pairs.is_empty() {
      expect run.exit_code == 0 and run.stderr == ""
      expect read_file("z/hosts.inc") == "www A 10.0.0.2\n"
    } else {
      expect run == refusal_for(pairs)
      expect read_file("z/hosts.inc") == shared_host
    }
  })
}

// Runs a test's commands on a machine where www.a.org has an address and a reverse record.
fn with_web_host(scene: fn()) {
  zone = "{head}www IN A 10.0.0.1 ; web\n"
  reverse = "{head}1.0 PTR www.a.org.\n"
  with_files([("z/a.org.zone", zone), ("z/0.10.in-addr.arpa.zone", reverse)], scene)
}

test "a host gets its TTL along with its new address" with scenarios {
  with_web_host(() => {
    expect run_command("z --ttl 300 10.0.0.1=10.0.1.1") == CommandResult {
      stdout: """
        0.10.in-addr.arpa.zone: 0.10.in-addr.arpa. serial 1 -> 2
        0.10.in-addr.arpa.zone:3: removed 1.0.0.10.in-addr.arpa. PTR www.a.org.
        0.10.in-addr.arpa.zone: added 1.1.0.10.in-addr.arpa. PTR www.a.org.
        a.org.zone: a.org. serial 1 -> 2
        a.org.zone:3: www.a.org. 10.0.0.1 -> 10.0.1.1, TTL 3600 -> 300
        2 files changed

        """,
    }

    expect read_file("z/a.org.zone") == "{raised}www 300 IN A 10.0.1.1 ; web\n"
  })
}

test "a TTL can be lowered first, and raised again with the move" with scenarios {
  with_web_host(() => {
    expect run_command("z --ttl 5m 10.0.0.1=10.0.0.1") == CommandResult {
      stdout: """
        a.org.zone: a.org. serial 1 -> 2
        a.org.zone:3: www.a.org. 10.0.0.1, TTL 3600 -> 300
        1 file changed

        """,
    }

    expect run_command("z --ttl 300 10.0.0.1=10.0.0.1")
      == CommandResult { stdout: "0 files changed\n" }
    expect run_command("z -n --ttl 1h30m 10.0.0.1=10.0.1.1").stdout == """
      0.10.in-addr.arpa.zone: 0.10.in-addr.arpa. serial 1 -> 2
      0.10.in-addr.arpa.zone:3: removed 1.0.0.10.in-addr.arpa. PTR www.a.org.
      0.10.in-addr.arpa.zone: added 1.1.0.10.in-addr.arpa. PTR www.a.org.
      a.org.zone: a.org. serial 2 -> 3
      a.org.zone:3: www.a.org. 10.0.0.1 -> 10.0.1.1, TTL 300 -> 5400
      2 files would change
      --- 0.10.in-addr.arpa.zone
      +++ 0.10.in-addr.arpa.zone
      @@ -1,3 +1,3 @@
       $TTL 1h
      -@ IN SOA ns.isp.net. root.isp.net. 1 2 3 4 5
      -1.0 PTR www.a.org.
      +@ IN SOA ns.isp.net. root.isp.net. 2 2 3 4 5
      +1.1 PTR www.a.org.
      --- a.org.zone
      +++ a.org.zone
      @@ -1,3 +1,3 @@
       $TTL 1h
      -@ IN SOA ns.isp.net. root.isp.net. 2 2 3 4 5
      -www 5m IN A 10.0.0.1 ; web
      +@ IN SOA ns.isp.net. root.isp.net. 3 2 3 4 5
      +www 1h30m IN A 10.0.1.1 ; web

      """
  })
}

test "a TTL is only written and reported where it changes" with scenarios {
  with_web_host(() => {
    hosts = "www A 10.0.0.1\nwww 60 IN AAAA 2001:db8::1\nftp IN 1d A 10.0.0.1\nmail 60 A 10.0.0.9\n"
    write_file("z/a.org.zone", "{head}{hosts}")
    scenarios.remove_file("z/0.10.in-addr.arpa.zone")
    expect run_command("z -n --ttl 3600 10.0.0.1=10.0.1.1 2001:db8::1=2001:db8::2")
      == CommandResult {
        stdout: """
          a.org.zone: a.org. serial 1 -> 2
          a.org.zone:3: www.a.org. 10.0.0.1 -> 10.0.1.1
          a.org.zone:4: www.a.org. 2001:db8::1 -> 2001:db8::2, TTL 60 -> 3600
          a.org.zone:5: ftp.a.org. 10.0.0.1 -> 10.0.1.1, TTL 86400 -> 3600
          1 file would change
          --- a.org.zone
          +++ a.org.zone
          @@ -1,6 +1,6 @@
           $TTL 1h
          -@ IN SOA ns.isp.net. root.isp.net. 1 2 3 4 5
          -www A 10.0.0.1
          -www 60 IN AAAA 2001:db8::1
          -ftp IN 1d A 10.0.0.1
          +@ IN SOA ns.isp.net. root.isp.net. 2 2 3 4 5
          +www A 10.0.1.1
          +www 3600 IN AAAA 2001:db8::2
          +ftp IN 3600 A 10.0.1.1
           mail 60 A 10.0.0.9

          """,
      }
  })
}

test "a host that's left with two TTLs is named in a note" with scenarios {
  with_zones(() => {
    write_file("z/a.org", "{head}www A 10.0.0.9\nwww A 10.0.0.1\n")
    expect run_command("z --ttl 0 10.0.0.1=10.0.1.1 --skip more") == CommandResult {
      stdout: """
        a.org: a.org. serial 1 -> 2
        a.org:4: www.a.org. 10.0.0.1 -> 10.0.1.1, TTL 3600 -> 0
        1 file changed

        """,
      stderr: """
        readdress: note: a.org:3: www.a.org. has TTL 3600 here, and 0 in another A record. Servers use only one

        """,
    }
  })
}

test "a wrong TTL, or a second one, exits with 2" with scenarios {
  with_web_host(() => {
    option = each("--ttl 2147483648", "--ttl -1", "--ttl=", "--ttl 5x", "--ttl 5 --ttl 5", "--ttl")
    run = run_command("z 10.0.0.1=10.0.1.1 {option}")
    expect run.exit_code == 2 and run.stdout == "" and run.stderr.contains("--ttl")
  })
}

test "a TTL isn't changed in a file that a skipped zone includes" with scenarios {
  with_shared_host(() => {
    write_file("z/b.org.zone", "{head}$INCLUDE hosts.inc\n")
    expect run_command("z --ttl 300 10.0.0.1=10.0.0.1 --skip b.org.zone")
      == refusal_for([("b.org.zone", "hosts.inc")])
  })
}

test "a wrong command line exits with 2" with scenarios {
  with_zones(() => {
    expect run_command("z") == failure(2, ["give at least one move, as OLD=NEW"])
    expect run_command("z ::1=x") == failure(2, ["x isn't an IP address"])
    expect run_command("z ::1=::2 --skip a.ogr")
      == failure(2, ["--skip names a.ogr, which isn't in the folder"])
    expect run_command("y ::1=::2") == failure(2, ["y: no such file or folder"])
    expect run_command("z ::1=::2 --origin a.org")
      == failure(2, ["expected --origin FILE=ZONE, but got a.org"])
  })
}

test "a second file of moves, a second origin or an empty --skip isn't ignored" with scenarios {
  with_zones(() => {
    write_file("first", "10.0.0.1 10.0.0.2")
    write_file("second", "10.0.0.2 10.0.0.1")
    expect run_command("z -m first -m second").exit_code == 2
    expect run_command("z -m first --origin a.org=a.org --origin a.org=c.org")
      == failure(2, ["--origin names two zones for a.org"])
    expect run_command("z -m first --skip={each("", "/")}").exit_code == 2
    expect read_file("z/a.org") == forward(7, "10.0.0.1")
  })
}

test "an option that's given twice counts both times, or is refused" with scenarios {
  (option, first, second) = each(
    ("--moves", "first", "second"),
    ("--origin", "a.org=c.org", "a.org=d.org"),
    ("--origin", "a.org=c.org", "more/b.org=d.org"),
    ("--server-folder", "/one", "/two"),
    ("--skip", "a.org", "more"),
  )

  with_zones(() => {
    write_file("first", "::1 ::2")
    write_file("second", "::3 ::4")
    write_file("z/c.org", forward(7, "10.0.0.1"))
    if option == "--server-folder" { write_file("z/d.org", "$INCLUDE /one/c.org") }
    command = "z -n 10.0.0.1=10.0.0.2"
    expect run_command("{command} {option} {first} {option} {second}")
      == run_command("{command} {option} {second} {option} {first}")
  })
}

test "the move is made even if nobody reads the report" with scenarios {
  with_zones(() => {
    process = start_command("z 10.0.0.1=10.0.1.2")
    process.close_output()
    expect process.wait_for_exit(1m) == 4
    expect read_file("z/a.org") == forward(8, "10.0.1.2")
  })
}

table Concurrent | arguments: Str {
  move           | "z 10.0.0.1=10.0.0.2"
  move_on        | "z 10.0.0.2=10.0.0.3"
  preview        | "z 10.0.0.1=10.0.0.4 --dry-run"
}

test "two commands at once act as if one ran after the other" with scenarios {
  first = each(Concurrent.all)
  second = each(Concurrent.all)
  with_zones(() => check_concurrent(first.arguments, second.arguments))
}

test "whatever fails, running the command again makes the move exactly once" with scenarios {
  with_zones(() => {
    // To make these moves twice would take the hosts on to 10.0.0.3.
    command = "z 10.0.0.1=10.0.0.2 10.0.0.2=10.0.0.3"
    var first = CommandResult {}
    simulate(() => { first = run_command(command) })
    said_done = first.exit_code is 0 | 4
      or first.stdout.contains("2 files changed")
      or first.stderr.contains("the work is done")
    if not said_done {
      expect run_command(command).stdout.ends_with("2 files changed\n")
    }

    scenarios.power_loss()
    for file in ["z/a.org", "z/more/b.org"] { expect read_file(file) == forward(8, "10.0.0.2") }
  })
}

test "a run that loses its report says that it's done before it forgets the move" with scenarios {
  with_zones(() => {
    var killed = CommandResult {}
    simulate(
      replay: "error(Stdout.write_unbuffered, 1, failed(other)), crash(Disk.open, 10)",
      () => {
        killed = run_command("z 10.0.0.1=10.0.0.2 10.0.0.2=10.0.0.3")
      },
    )

    expect read_file("z/.readdress/journal") is none
    expect killed.stderr.contains("the work is done")
  })
}

test "whatever fails, the next run sees all of a move or none" with scenarios {
  with_zones(() => {
    check_all_or_nothing("z 10.0.0.1=10.0.0.2", reads: ["z ::1=::2", "z -n 10.0.0.2=10.0.0.3"])
  })
}

// More file operations than a move in `with_zones` takes.
const max_operations = 150

test "an edit by hand during a run isn't overwritten" with scenarios {
  with_zones(() => {
    operation = each(1..=max_operations)
    edited = forward(20, "10.0.0.9")
    (outcome, edit_made) = sim.pause_at_file_operation(
      operation,
      1m,
      () => run_command("z 10.0.0.1=10.0.0.2"),
      _ => write_file("z/more/b.org", edited),
    )

    if operation == max_operations { expect edit_made is none }
    if edit_made is not none { expect read_file("z/more/b.org") == edited }
    if outcome.exit_code == 1 { expect read_file("z/a.org") == forward(7, "10.0.0.1") }
  })
}

fn kill_between_files(command: Str) {
  journal_path = "z/.readdress/journal"
  for operation in 1..=max_operations {
    _ = sim.pause_at_file_operation(operation, 1m, () => run_command(command), sim.kill)
    if read_file("z/a.org") != forward(7, "10.0.0.1") { break }

    // The next try starts afresh, until one is killed between the two files.
    if read_file(journal_path) is not none { scenarios.remove_file(journal_path) }
  }

  expect read_file("z/more/b.org") == forward(7, "10.0.0.1")
}

test "an edit after a crash holds up the rest until its draft is removed" with scenarios {
  with_zones(() => {
    command = "z 10.0.0.1=10.0.0.2"
    kill_between_files(command)
    expect run_command("{command} -n").exit_code == 1
    write_file("z/more/b.org", forward(20, "10.0.0.2"))
    expect run_command(command).exit_code == 3
    scenarios.remove_file("z/.readdress/1")
    expect run_command(command).exit_code == 0
    expect read_file("z/a.org") == forward(8, "10.0.0.2")
    expect read_file("z/more/b.org") == forward(20, "10.0.0.2")
  })
}

test "a file that's put back after a crash isn't taken for a changed one" with scenarios {
  with_zones(() => {
    command = "z 10.0.0.1=10.0.0.2"
    kill_between_files(command)
    write_file("z/a.org", forward(7, "10.0.0.1"))
    expect run_command(command).exit_code == 3
    expect read_file("z/more/b.org") == forward(7, "10.0.0.1")

    scenarios.remove_file("z/.readdress/journal")
    expect run_command(command).exit_code == 0
    for file in ["z/a.org", "z/more/b.org"] { expect read_file(file) == forward(8, "10.0.0.2") }
  })
}

// The zones of `with_zones`, and all that a move among them keeps until it's finished.
const saved_files: List<Text> = [
  "z/a.org", "z/more/b.org", "z/.readdress/0", "z/.readdress/1", "z/.readdress/journal",
]

test "a draft that was cut short doesn't replace its file" with scenarios {
  with_zones(() => {
    command = "z 10.0.0.1=10.0.0.2"
    moved = forward(8, "10.0.0.2")
    kill_between_files(command)
    write_file("z/.readdress/1", moved[..20])
    before = saved_files.map(file => read_file(file))
    expect run_command(each(command, "z ::1=::2")) == failure(1, [
      "finishing a run that was interrupted",
      ".readdress/1, the draft of more/b.org, isn't the text that was checked",
      "to go on, put back a whole copy of the draft. Or make the moves in its file by hand, serial and all, and remove the draft",
      "nothing was changed",
    ])
    expect saved_files.map(file => read_file(file)) == before

    // Either way to go on works.
    if each(true, false) {
      write_file("z/.readdress/1", moved)
    } else {
      write_file("z/more/b.org", moved)
      scenarios.remove_file("z/.readdress/1")
    }

    expect run_command(command).exit_code == 0
    for file in ["z/a.org", "z/more/b.org"] { expect read_file(file) == moved }
  })
}

type Damage = emptied | last_line_lost | zeroed | lengthened | one_digit

fn damaged(text: Str, damage: Damage) -> Text {
  match damage {
    :emptied => ""
    :last_line_lost => "{text.cut('\n').0}\n"
    :zeroed => "\0".repeat(text.size)
    :lengthened => "{text}\n"
    :one_digit => text.replace("60", "61")
  }
}

test "however a crash's drafts are damaged, a file only gets the text that was checked"
    with scenarios {
  set_time_limit(120s)
  with_zones(() => {
    command = "z 10.0.0.1=10.0.0.2"
    original = forward(7, "10.0.0.1")
    moved = forward(8, "10.0.0.2")
    operation = each(1..=max_operations)
    _ = sim.pause_at_file_operation(operation, 1m, () => run_command(command), sim.kill)
    number = each(0, 1)
    draft = read_file("z/.readdress/{number}") else return
    write_file("z/.readdress/{number}", damaged(draft, each(Damage.all)))

    before = saved_files.map(file => read_file(file))
    rerun = run_command(command)
    after = saved_files.map(file => read_file(file))
    for text in after[..2] {
      expect text == moved or text == original and rerun.exit_code != 0
    }

    is_awaited = before[number] == original and before.last() is some(some(_))
    expect (rerun.exit_code == 1) == is_awaited
    if is_awaited {
      expect after == before and rerun.stderr.contains(saved_files[number].trim_prefix("z/"))
    }
  })
}

test "a draft that's damaged during a save doesn't replace its file either" with scenarios {
  with_zones(() => {
    // There's no guarding against a change between a draft's last reading and its use.
    (outcome, was_damaged) = sim.pause_at_file_operation(
      each(1..=max_operations),
      1m,
      () => run_command("z 10.0.0.1=10.0.0.2"),
      _ => {
        is_early =
          read_file("z/.readdress/1") is not none and read_file("z/a.org") == forward(7, "10.0.0.1")
        if is_early { write_file("z/.readdress/1", "") }
        is_early
      },
    )

    expect outcome.exit_code == 0 or was_damaged == true
    expect read_file("z/more/b.org")
      == if outcome.exit_code == 0 { forward(8, "10.0.0.2") } else { forward(7, "10.0.0.1") }
  })
}

test "a move that an older version began is still finished" with scenarios {
  with_zones(() => {
    command = "z 10.0.0.1=10.0.0.2"
    kill_between_files(command)
    saved = scenarios.read_file_bytes("z/.readdress/journal") else panic("there's a journal")
    var begun = bytes.try_decode<Journal>(saved) else panic("it can be read")
    for edit target in begun.targets { target.checked_hash = none }
    write_file("z/.readdress/journal", bytes.encode(begun))
    expect run_command(command).exit_code == 0
      and read_file("z/more/b.org") == forward(8, "10.0.0.2")
  })
}

fn forward_with_ttl(serial: Int, ttl: Str, address: Str) -> Text {
  forward(serial, address).replace("www A", "www {ttl} A")
}

test "a rerun with the same TTL, or with none, only finishes the move" with scenarios {
  with_zones(() => {
    swap = "z 10.0.0.1=10.0.0.2 10.0.0.2=10.0.0.1"
    kill_between_files("{swap} --ttl 300")
    run = run_command("{swap}{each(" --ttl 300", " --ttl 5m", "")}")
    expect run.exit_code == 0 and run.stdout.ends_with("TTL 60 -> 300\n2 files changed\n")
    for file in ["z/a.org", "z/more/b.org"] {
      expect read_file(file) == forward_with_ttl(8, "300", "10.0.0.2")
    }
  })
}

test "a rerun with another TTL sets it, if no host has moved" with scenarios {
  with_zones(() => {
    kill_between_files("z 10.0.0.1=10.0.0.1 --ttl 300")
    expect run_command("z 10.0.0.1=10.0.0.1 --ttl 1h").exit_code == 0
    for file in ["z/a.org", "z/more/b.org"] {
      expect read_file(file) == forward_with_ttl(9, "1h", "10.0.0.1")
    }
  })
}

test "otherwise it finishes the move, and says that its TTL isn't set" with scenarios {
  with_zones(() => {
    swap = "z 10.0.0.1=10.0.0.2 10.0.0.2=10.0.0.1"
    (option, moved) =
      each(("", forward(8, "10.0.0.2")), (" --ttl 300", forward_with_ttl(8, "300", "10.0.0.2")))
    kill_between_files("{swap}{option}")
    run = run_command("{swap} --ttl 1h")
    expect run.exit_code == 1 and run.stderr.contains("has made these moves, without this TTL")
    expect run.stderr.ends_with(": the earlier moves are made, and nothing else was changed\n")
    for file in ["z/a.org", "z/more/b.org"] { expect read_file(file) == moved }
    expect run_command("z 10.0.0.2=10.0.0.2 --ttl 1h -n").stdout.contains("2 files would change")
  })
}

// Runs that follow an interrupted move from 10.0.0.1 to 10.0.0.2.
table Rerun    | arguments: Str                 | exit_code: Int {
  same_moves   | "10.0.0.1=10.0.0.2"            | 0
  other_moves  | "10.0.0.2=10.0.0.3"            | 0
  idle_moves   | "::1=::2"                      | 0
  other_ttl    | "10.0.0.1=10.0.0.2 --ttl 5"    | 1
  refused_plan | "::1=::2 --origin c.org=c.org" | 1
  wrong_skip   | "::1=::2 --skip c.org"         | 2
  missing_list | "::1=::2 --config named.conf"  | 2
}

// Checks a run that has finished an interrupted one.
fn check_last_line(run: CommandResult) {
  says_so = run.stderr.lines().last() is some(line) and line.contains("the earlier moves are made")
  expect says_so == (run.exit_code != 0) and not run.stderr.contains("nothing was changed")
}

test "a run that finishes a move and then fails, for any reason, ends by saying that it's made"
    with scenarios {
  with_zones(() => {
    kill_between_files("z 10.0.0.1=10.0.0.2")
    rerun = each(Rerun.all)
    run = run_command("z {rerun.arguments}")
    expect run.exit_code == rerun.exit_code
    check_last_line(run)
  })
}

// Leaves what `kill_between_files` does, much more quickly.
fn write_interrupted_move() {
  original = forward(7, "10.0.0.1")
  moved = forward(8, "10.0.0.2")
  targets = ["a.org", "more/b.org"].map(file => journal.Target {
    file,
    original_hash: copy sha256.sha256(original)[..],
    checked_hash: copy sha256.sha256(moved)[..],
  })

  begun = Journal { moves: Set.of(["10.0.0.1=10.0.0.2"]), report: ["a change"], targets }
  write_file("z/.readdress/journal", bytes.encode(begun))
  for file in ["z/a.org", "z/.readdress/1"] { write_file(file, moved) }
}

test "so does one that then meets a failing disk, or loses its report" with scenarios {
  set_time_limit(120s)
  rerun = each(Rerun.same_moves, Rerun.other_moves, Rerun.other_ttl)
  with_zones(() => {
    write_interrupted_move()
    var run = CommandResult {}
    simulate(() => { run = run_command("z {rerun.arguments}") })

    // Any other code is that of a run that was killed.
    if run.exit_code is not 0..=4 { return }
    if run.stderr.contains("that run:") or run.exit_code is 0 | 4 { check_last_line(run) }
    if read_file("z/more/b.org") == forward(7, "10.0.0.1") {
      expect not run.stderr.contains("are made")
    }
  })
}

type Tidying = restore_first | restore_second | restore_both | remove_drafts

test "however a crash is tidied up, a rerun only succeeds with the whole move made" with scenarios {
  set_time_limit(120s)
  with_zones(() => {
    command = "z 10.0.0.1=10.0.0.2"
    files: List<Text> = ["z/a.org", "z/more/b.org"]
    original = forward(7, "10.0.0.1")
    operation = each(1..=max_operations)
    _ = sim.pause_at_file_operation(operation, 1m, () => run_command(command), sim.kill)
    match each(Tidying.all) {
      :restore_first => write_file(files[0], original)
      :restore_second => write_file(files[1], original)
      :restore_both => for file in files { write_file(file, original) }
      :remove_drafts => for draft in ["z/.readdress/0", "z/.readdress/1"] {
        if read_file(draft) is not none { scenarios.remove_file(draft) }
      }
    }

    tidied = files.map(file => read_file(file))
    rerun = run_command(command)
    if rerun.exit_code == 0 {
      for file in files { expect read_file(file) == forward(8, "10.0.0.2") }
    } else {
      expect rerun.exit_code == 3 and files.map(file => read_file(file)) == tidied
    }
  })
}

test "a blocked reverse record stops the run, unless it may be dropped" with scenarios {
  with_zones(() => {
    reverse = "{soa}1 PTR www.a.org.\n2 PTR other.\n"
    write_file("z/0.0.10.in-addr.arpa", reverse)
    expect run_command("z 10.0.0.1=10.0.0.2").exit_code == 1
    expect read_file("z/0.0.10.in-addr.arpa") == reverse
    expect read_file("z/a.org") == forward(7, "10.0.0.1")

    dropped = run_command("z 10.0.0.1=10.0.0.2 --drop-blocked")
    expect dropped.exit_code == 0 and dropped.stderr.ends_with("It's dropped\n")
    expect dropped.stdout.contains("arpa:2: removed 1.0.0.10.in-addr.arpa. PTR www.a.org.\n")
    expect read_file("z/0.0.10.in-addr.arpa") == "{soa_with(8)}2 PTR other.\n"
  })
}
