// These tests run the real main on a simulated machine.
import server/scenarios { CommandResult, read_file, run_command, start_command, write_file }

fn forward(serial: Int, address: Str) -> Text {
  "@ 60 SOA ns root {serial} 1 2 3 4\nwww A {address}\n"
}

// Runs a test's commands on a machine where two customers have a host at 10.0.0.1.
fn with_zones(scene: fn()) {
  zone = forward(7, "10.0.0.1")
  files: List<(Str, [u8])> = [("z/a.org", zone), ("z/more/b.org", zone)]
  scenarios.run(main, autostart: false, files: files, scene)
}

fn failure(exit_code: Int, messages: [Str]) -> CommandResult {
  CommandResult { exit_code, stderr: messages.map(message => "readdress: {message}\n").join("") }
}

test "a move is saved and reported, and a second run changes nothing" with scenarios {
  with_zones(() => {
    write_file("moves", "10.0.0.1 10.0.1.2\n")
    command = each("z 10.0.0.1=10.0.1.2", "z --moves moves")
    expect run_command(command) == CommandResult {
      stdout: """
        a.org: a.org. serial 7 -> 8
        a.org:2: www.a.org. 10.0.0.1 -> 10.0.1.2
        more/b.org: b.org. serial 7 -> 8
        more/b.org:2: www.b.org. 10.0.0.1 -> 10.0.1.2
        2 files changed

        """,
    }

    expect run_command(command).stdout == "0 files changed\n"
    expect read_file(each("z/a.org", "z/more/b.org")) == forward(8, "10.0.1.2")
  })
}

test "a dry run shows a diff and saves nothing" with scenarios {
  with_zones(() => {
    expect run_command("z -n 10.0.0.1=10.0.1.2 --skip more/ --origin a.org=c.org").stdout == """
      a.org: c.org. serial 7 -> 8
      a.org:2: www.c.org. 10.0.0.1 -> 10.0.1.2
      1 file would change
      --- a.org
      +++ a.org
      @@ -1,2 +1,2 @@
      -@ 60 SOA ns root 7 1 2 3 4
      -www A 10.0.0.1
      +@ 60 SOA ns root 8 1 2 3 4
      +www A 10.0.1.2

      """
    expect read_file("z/a.org") == forward(7, "10.0.0.1")
  })
}

test "one broken zone stops the whole run, unless it's hidden or skipped" with scenarios {
  with_zones(() => {
    for file in ["z/c.org", "z/more/.c.org", "z/.git/c.org"] { write_file(file, forward(7, "x")) }
    expect run_command("z 10.0.0.1=10.0.1.2")
      == failure(1, ["c.org:2: x isn't an address for an A record", "nothing was changed"])
    expect read_file("z/a.org") == forward(7, "10.0.0.1")
    expect run_command("z 10.0.0.1=10.0.1.2 --skip c.org").exit_code == 0
  })
}

test "a wrong command line exits with 2" with scenarios {
  with_zones(() => {
    expect run_command("z") == failure(2, ["give at least one move, as OLD=NEW"])
    expect run_command("z ::1=x") == failure(2, ["x isn't an IP address"])
    expect run_command("y ::1=::2") == failure(2, ["y: no such file or folder"])
    expect run_command("z ::1=::2 --origin a.org")
      == failure(2, ["expected --origin FILE=ZONE, but got a.org"])
  })
}

test "the move is made even if nobody reads the report" with scenarios {
  with_zones(() => {
    process = start_command("z 10.0.0.1=10.0.1.2")
    process.close_output()
    expect process.wait_for_exit(1m) == 4
    expect read_file("z/a.org") == forward(8, "10.0.1.2")
  })
}
