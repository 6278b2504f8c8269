// Runs the command's ordinary job, and tries its command line. The run_*.tests files have the rest.
import server/scenarios { CommandResult, read_file, run_command, write_file }
import ./fixtures { soa, soa_with }
import ./machine { failure, forward, refused, with_zones }

test "a move is saved and reported, and a second run changes nothing" with scenarios {
  with_zones(() => {
    write_file("moves", "10.0.0.1 10.0.1.2\n")
    command = each("z 10.0.0.1=10.0.1.2", "z --moves moves")
    expect run_command(command) == CommandResult {
      stdout: """
        a.org: a.org. serial 7 -> 8
        a.org:2: www.a.org. 10.0.0.1 -> 10.0.1.2
        more/b.org: b.org. serial 7 -> 8
        more/b.org:2: www.b.org. 10.0.0.1 -> 10.0.1.2
        2 files changed

        """,
    }

    expect run_command(command).stdout == "0 files changed\n"
    expect read_file(each("z/a.org", "z/more/b.org")) == forward(8, "10.0.1.2")
  })
}

test "a dry run shows a diff and saves nothing" with scenarios {
  with_zones(() => {
    expect run_command("z -n 10.0.0.1=10.0.1.2 --skip more/ --origin a.org=c.org").stdout == """
      a.org: c.org. serial 7 -> 8
      a.org:2: www.c.org. 10.0.0.1 -> 10.0.1.2
      1 file would change
      --- a.org
      +++ a.org
      @@ -1,2 +1,2 @@
      -@ 60 SOA ns root 7 1 2 3 4
      -www A 10.0.0.1
      +@ 60 SOA ns root 8 1 2 3 4
      +www A 10.0.1.2

      """
    expect read_file("z/a.org") == forward(7, "10.0.0.1")
  })
}

test "one broken zone stops the whole run, unless it's hidden or skipped" with scenarios {
  with_zones(() => {
    for file in ["z/c.org", "z/more/.c.org", "z/.git/c.org"] { write_file(file, forward(7, "x")) }
    expect run_command("z 10.0.0.1=10.0.1.2")
      == refused("c.org:2: x isn't an address for an A record")
    expect read_file("z/a.org") == forward(7, "10.0.0.1")
    expect run_command("z 10.0.0.1=10.0.1.2 --skip c.org").exit_code == 0
  })
}

test "a wrong command line exits with 2" with scenarios {
  with_zones(() => {
    expect run_command("z") == failure(2, ["give at least one move, as OLD=NEW"])
    expect run_command("z ::1=x") == failure(2, ["x isn't an IP address"])
    expect run_command("z ::1=::2 --skip a.ogr")
      == failure(2, ["--skip names a.ogr, which isn't in the folder"])
    expect run_command("y ::1=::2") == failure(2, ["y: no such file or folder"])
    expect run_command("z ::1=::2 --origin a.org")
      == failure(2, ["expected --origin FILE=ZONE, but got a.org"])
  })
}

test "a second file of moves, a second origin or an empty --skip isn't ignored" with scenarios {
  with_zones(() => {
    write_file("first", "10.0.0.1 10.0.0.2")
    write_file("second", "10.0.0.2 10.0.0.1")
    expect run_command("z -m first -m second").exit_code == 2
    expect run_command("z -m first --origin a.org=a.org --origin a.org=c.org")
      == failure(2, ["--origin names two zones for a.org"])
    expect run_command("z -m first --skip={each("", "/")}").exit_code == 2
    expect read_file("z/a.org") == forward(7, "10.0.0.1")
  })
}

test "an option that's given twice counts both times, or is refused" with scenarios {
  (option, first, second) = each(
    ("--moves", "first", "second"),
    ("--origin", "a.org=c.org", "a.org=d.org"),
    ("--origin", "a.org=c.org", "more/b.org=d.org"),
    ("--server-folder", "/one", "/two"),
    ("--skip", "a.org", "more"),
  )

  with_zones(() => {
    write_file("first", "::1 ::2")
    write_file("second", "::3 ::4")
    write_file("z/c.org", forward(7, "10.0.0.1"))
    if option == "--server-folder" { write_file("z/d.org", "$INCLUDE /one/c.org") }
    command = "z -n 10.0.0.1=10.0.0.2"
    expect run_command("{command} {option} {first} {option} {second}")
      == run_command("{command} {option} {second} {option} {first}")
  })
}

test "a blocked reverse record stops the run, unless it may be dropped" with scenarios {
  with_zones(() => {
    reverse = "{soa}1 PTR www.a.org.\n2 PTR other.\n"
    write_file("z/0.0.10.in-addr.arpa", reverse)
    expect run_command("z 10.0.0.1=10.0.0.2").exit_code == 1
    expect read_file("z/0.0.10.in-addr.arpa") == reverse
    expect read_file("z/a.org") == forward(7, "10.0.0.1")

    dropped = run_command("z 10.0.0.1=10.0.0.2 --drop-blocked")
    expect dropped.exit_code == 0 and dropped.stderr.ends_with("It's dropped\n")
    expect dropped.stdout.contains("arpa:2: removed 1.0.0.10.in-addr.arpa. PTR www.a.org.\n")
    expect read_file("z/0.0.10.in-addr.arpa") == "{soa_with(8)}2 PTR other.\n"
  })
}
