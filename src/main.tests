// Runs the command's ordinary job, and tries its command line. The run_*.tests files have the rest.
import server/scenarios { CommandResult, read_file, run_command, write_file }
import ./fixtures { head, soa, soa_with }
import ./machine { failure, forward, refused, with_machine, with_zones }

test "a move is saved and reported, and a second run changes nothing" with scenarios {
  with_zones(() => {
    write_file("moves", "10.0.0.1 10.0.1.2\n")
    command = each("z 10.0.0.1=10.0.1.2", "z --moves moves")
    expect run_command(command) == CommandResult {
      stdout: """
        a.org: a.org. serial 7 -> 8
        a.org:2: www.a.org. 10.0.0.1 -> 10.0.1.2
        more/b.org: b.org. serial 7 -> 8
        more/b.org:2: www.b.org. 10.0.0.1 -> 10.0.1.2
        2 files changed

        """,
    }

    expect run_command(command).stdout == "0 files changed\n"
    expect read_file(each("z/a.org", "z/more/b.org")) == forward(8, "10.0.1.2")
  })
}

test "a dry run shows a diff and saves nothing" with scenarios {
  with_zones(() => {
    expect run_command("z -n 10.0.0.1=10.0.1.2 --skip more/ --origin a.org=c.org").stdout == """
      a.org: c.org. serial 7 -> 8
      a.org:2: www.c.org. 10.0.0.1 -> 10.0.1.2
      1 file would change
      --- a.org
      +++ a.org
      @@ -1,2 +1,2 @@
      -@ 60 SOA ns root 7 1 2 3 4
      -www A 10.0.0.1
      +@ 60 SOA ns root 8 1 2 3 4
      +www A 10.0.1.2

      """
    expect read_file("z/a.org") == forward(7, "10.0.0.1")
  })
}

test "one broken zone stops the whole run, unless it's hidden or skipped" with scenarios {
  with_zones(() => {
    for file in ["z/c.org", "z/more/.c.org", "z/.git/c.org"] { write_file(file, forward(7, "x")) }
    expect run_command("z 10.0.0.1=10.0.1.2")
      == refused("c.org:2: x isn't an address for an A record")
    expect read_file("z/a.org") == forward(7, "10.0.0.1")
    expect run_command("z 10.0.0.1=10.0.1.2 --skip c.org").exit_code == 0
  })
}

test "a wrong command line exits with 2" with scenarios {
  with_zones(() => {
    expect run_command("z") == failure(2, ["give at least one move, as OLD=NEW"])
    expect run_command("z ::1=x") == failure(2, ["x isn't an IP address"])
    expect run_command("z ::1=::2 --skip a.ogr")
      == failure(2, ["--skip names a.ogr, which isn't in the folder"])
    expect run_command("y ::1=::2") == failure(2, ["y: no such file or folder"])
    expect run_command("z ::1=::2 --origin a.org")
      == failure(2, ["expected --origin FILE=ZONE, but got a.org"])
  })
}

test "a second file of moves, a second origin or an empty --skip isn't ignored" with scenarios {
  with_zones(() => {
    write_file("first", "10.0.0.1 10.0.0.2")
    write_file("second", "10.0.0.2 10.0.0.1")
    expect run_command("z -m first -m second").exit_code == 2
    expect run_command("z -m first --origin a.org=a.org --origin a.org=c.org")
      == failure(2, ["--origin names two zones for a.org"])
    expect run_command("z -m first --skip={each("", "/")}").exit_code == 2
    expect read_file("z/a.org") == forward(7, "10.0.0.1")
  })
}

test "an option that's given twice counts both times, or is refused" with scenarios {
  (option, first, second) = each(
    ("--moves", "first", "second"),
    ("--origin", "a.org=c.org", "a.org=d.org"),
    ("--origin", "a.org=c.org", "more/b.org=d.org"),
    ("--server-folder", "/one", "/two"),
    ("--skip", "a.org", "more"),
  )

  with_zones(() => {
    write_file("first", "::1 ::2")
    write_file("second", "::3 ::4")
    write_file("z/c.org", forward(7, "10.0.0.1"))
    if option == "--server-folder" { write_file("z/d.org", "$INCLUDE /one/c.org") }
    command = "z -n 10.0.0.1=10.0.0.2"
    expect run_command("{command} {option} {first} {option} {second}")
      == run_command("{command} {option} {second} {option} {first}")
  })
}

test "a blocked reverse record stops the run, unless it may be dropped" with scenarios {
  with_zones(() => {
    reverse = "{soa}1 PTR www.a.org.\n2 PTR other.\n"
    write_file("z/0.0.10.in-addr.arpa", reverse)
    expect run_command("z 10.0.0.1=10.0.0.2").exit_code == 1
    expect read_file("z/0.0.10.in-addr.arpa") == reverse
    expect read_file("z/a.org") == forward(7, "10.0.0.1")

    dropped = run_command("z 10.0.0.1=10.0.0.2 --drop-blocked")
    expect dropped.exit_code == 0 and dropped.stderr.ends_with("It's dropped\n")
    expect dropped.stdout.contains("arpa:2: removed 1.0.0.10.in-addr.arpa. PTR www.a.org.\n")
    expect read_file("z/0.0.10.in-addr.arpa") == "{soa_with(8)}2 PTR other.\n"
  })
}

test "a swap takes each host's reverse record along, and leaves a zone that comes out the same"
    with scenarios {
  with_machine(() => {
    write_file("moves", "# rack 1\n10.0.0.1 10.0.0.2\n10.0.0.2 10.0.0.1  # and back\n")
    write_file("z/a.org.zone", "{head}www A 10.0.0.1\nftp A 10.0.0.2\n")
    write_file("z/b.org.zone", "{head}www A 10.0.0.1\n A 10.0.0.2\n")
    write_file("z/0.0.10.in-addr.arpa.zone", "{head}1 PTR www.a.org.\n2 PTR ftp.a.org.\n")
    run = run_command("z -m moves")
    expect run.exit_code == 0 and run.stdout == """
      0.0.10.in-addr.arpa.zone: 0.0.10.in-addr.arpa. serial 1 -> 2
      0.0.10.in-addr.arpa.zone:3: removed 1.0.0.10.in-addr.arpa. PTR www.a.org.
      0.0.10.in-addr.arpa.zone:4: removed 2.0.0.10.in-addr.arpa. PTR ftp.a.org.
      0.0.10.in-addr.arpa.zone: added 2.0.0.10.in-addr.arpa. PTR www.a.org.
      0.0.10.in-addr.arpa.zone: added 1.0.0.10.in-addr.arpa. PTR ftp.a.org.
      a.org.zone: a.org. serial 1 -> 2
      a.org.zone:3: www.a.org. 10.0.0.1 -> 10.0.0.2
      a.org.zone:4: ftp.a.org. 10.0.0.2 -> 10.0.0.1
      2 files changed

      """
  })
}

test "a dry run shows a serial that wraps and an owner that's written in, and notes an SPF record"
    with scenarios {
  with_machine(() => {
    write_file(
      "z/a.org.zone",
      "$TTL 1h\n@ IN SOA ns.isp.net. root.isp.net. 4294967295 2 3 4 5\nwww A 10.0.0.1\n@ TXT \"v=spf1 ip4:10.0.0.1 -all\"\n",
    )
    write_file(
      "z/0.0.10.in-addr.arpa.zone",
      "{head}1   PTR www.a.org. ; web\n    TXT \"port 12\"\n5   PTR b.org.\n",
    )
    run = run_command("z -n 10.0.0.1=10.0.0.7")
    expect run.exit_code == 0 and run.stdout == """
      0.0.10.in-addr.arpa.zone: 0.0.10.in-addr.arpa. serial 1 -> 2
      0.0.10.in-addr.arpa.zone:3: removed 1.0.0.10.in-addr.arpa. PTR www.a.org.
      0.0.10.in-addr.arpa.zone: added 7.0.0.10.in-addr.arpa. PTR www.a.org.
      a.org.zone: a.org. serial 4294967295 -> 1
      a.org.zone:3: www.a.org. 10.0.0.1 -> 10.0.0.7
      2 files would change
      --- 0.0.10.in-addr.arpa.zone
      +++ 0.0.10.in-addr.arpa.zone
      @@ -1,5 +1,5 @@
       $TTL 1h
      -@ IN SOA ns.isp.net. root.isp.net. 1 2 3 4 5
      -1   PTR www.a.org. ; web
      -    TXT "port 12"
      +@ IN SOA ns.isp.net. root.isp.net. 2 2 3 4 5
      +1   TXT "port 12"
       5   PTR b.org.
      +7   PTR www.a.org. ; web
      --- a.org.zone
      +++ a.org.zone
      @@ -1,4 +1,4 @@
       $TTL 1h
      -@ IN SOA ns.isp.net. root.isp.net. 4294967295 2 3 4 5
      -www A 10.0.0.1
      +@ IN SOA ns.isp.net. root.isp.net. 1 2 3 4 5
      +www A 10.0.0.7
       @ TXT "v=spf1 ip4:10.0.0.1 -all"

      """
    expect run.stderr.contains("still mentions 10.0.0.1")
  })
}

test "a reverse record goes in the classless zone that a CNAME record leads to" with scenarios {
  with_machine(() => {
    write_file("z/a.org.zone", "{head}www A 10.0.0.1\n")
    write_file("z/0.0.10.in-addr.arpa.zone", "{head}1 PTR www.a.org.\n")
    write_file(
      "z/1.0.10.in-addr.arpa.zone",
      "{head}64/26 NS ns.isp.net.\n$GENERATE 64-127 $ CNAME $.64/26\n",
    )
    write_file("z/block", "$ORIGIN 64/26.1.0.10.in-addr.arpa.\n{head}")
    run = run_command("z 10.0.0.1=10.0.1.70")
    expect run.exit_code == 0 and run.stdout == """
      0.0.10.in-addr.arpa.zone: 0.0.10.in-addr.arpa. serial 1 -> 2
      0.0.10.in-addr.arpa.zone:3: removed 1.0.0.10.in-addr.arpa. PTR www.a.org.
      a.org.zone: a.org. serial 1 -> 2
      a.org.zone:3: www.a.org. 10.0.0.1 -> 10.0.1.70
      block: 64/26.1.0.10.in-addr.arpa. serial 1 -> 2
      block: added 70.64/26.1.0.10.in-addr.arpa. PTR www.a.org.
      3 files changed

      """
  })
}

test "an IPv6 host is found however it's spelled, and its reverse record goes in the closest zone"
    with scenarios {
  with_machine(() => {
    write_file("z/a.org.zone", "{head}www AAAA 2001:DB8:0::1\n")
    write_file(
      "z/8.b.d.0.1.0.0.2.ip6.arpa.zone",
      "{head}1.0.0.0.0.0.0.0.0.0.0.0.0.0.0.0.0.0.0.0.0.0.0.0 PTR www.a.org.\n",
    )
    write_file("z/1.0.0.0.8.b.d.0.1.0.0.2.ip6.arpa.zone", head)
    run = run_command("z 2001:db8::1=2001:db8:1::2")
    expect run.exit_code == 0 and run.stdout == """
      1.0.0.0.8.b.d.0.1.0.0.2.ip6.arpa.zone: 1.0.0.0.8.b.d.0.1.0.0.2.ip6.arpa. serial 1 -> 2
      1.0.0.0.8.b.d.0.1.0.0.2.ip6.arpa.zone: added 2.0.0.0.0.0.0.0.0.0.0.0.0.0.0.0.0.0.0.0.1.0.0.0.8.b.d.0.1.0.0.2.ip6.arpa. PTR www.a.org.
      8.b.d.0.1.0.0.2.ip6.arpa.zone: 8.b.d.0.1.0.0.2.ip6.arpa. serial 1 -> 2
      8.b.d.0.1.0.0.2.ip6.arpa.zone:3: removed 1.0.0.0.0.0.0.0.0.0.0.0.0.0.0.0.0.0.0.0.0.0.0.0.8.b.d.0.1.0.0.2.ip6.arpa. PTR www.a.org.
      a.org.zone: a.org. serial 1 -> 2
      a.org.zone:3: www.a.org. 2001:db8::1 -> 2001:db8:1::2
      3 files changed

      """
  })
}

test "a zone is named by its SOA line, wherever that is, or else has to be named with --origin"
    with scenarios {
  with_machine(() => {
    write_file(
      "z/acme",
      "$TTL 1h\nwww A 10.0.0.1\nacme.org. IN SOA ns.isp.net. root.isp.net. 1 2 3 4 5\n",
    )
    write_file("z/db.10.0.0", "{head}1 PTR www.acme.org.\n")
    unnamed = run_command("z 10.0.0.1=10.0.0.2")
    expect unnamed.exit_code == 1 and unnamed.stdout == ""
    expect unnamed.stderr.contains("db.10.0.0:2")

    run = run_command("z --origin ./db.10.0.0=0.0.10.in-addr.arpa 10.0.0.1=10.0.0.2")
    expect run.exit_code == 0 and run.stdout == """
      acme: acme.org. serial 1 -> 2
      acme:2: www.acme.org. 10.0.0.1 -> 10.0.0.2
      db.10.0.0: 0.0.10.in-addr.arpa. serial 1 -> 2
      db.10.0.0:3: removed 1.0.0.10.in-addr.arpa. PTR www.acme.org.
      db.10.0.0: added 2.0.0.10.in-addr.arpa. PTR www.acme.org.
      2 files changed

      """
  })
}
