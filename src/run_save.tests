// Disturbs a run while it saves, with a failing disk, a kill, a second run or an edit by hand.
import sim
import server/scenarios {
  CommandResult, check_all_or_nothing, check_concurrent, read_file, run_command, start_command,
  write_file,
}
import ./machine { forward, max_operations, with_zones }

test "the move is made even if nobody reads the report" with scenarios {
  with_zones(() => {
    process = start_command("z 10.0.0.1=10.0.1.2")
    process.close_output()
    expect process.wait_for_exit(1m) == 4
    expect read_file("z/a.org") == forward(8, "10.0.1.2")
  })
}

table Concurrent | arguments: Str {
  move           | "z 10.0.0.1=10.0.0.2"
  move_on        | "z 10.0.0.2=10.0.0.3"
  preview        | "z 10.0.0.1=10.0.0.4 --dry-run"
}

test "two commands at once act as if one ran after the other" with scenarios {
  first = each(Concurrent.all)
  second = each(Concurrent.all)
  with_zones(() => check_concurrent(first.arguments, second.arguments))
}

test "whatever fails, running the command again makes the move exactly once" with scenarios {
  with_zones(() => {
    // To make these moves twice would take the hosts on to 10.0.0.3.
    command = "z 10.0.0.1=10.0.0.2 10.0.0.2=10.0.0.3"
    var first = CommandResult {}
    simulate(() => { first = run_command(command) })
    said_done = first.exit_code is 0 | 4
      or first.stdout.contains("2 files changed")
      or first.stderr.contains("the work is done")
    if not said_done {
      expect run_command(command).stdout.ends_with("2 files changed\n")
    }

    scenarios.power_loss()
    for file in ["z/a.org", "z/more/b.org"] { expect read_file(file) == forward(8, "10.0.0.2") }
  })
}

test "a run that loses its report says that it's done before it forgets the move" with scenarios {
  with_zones(() => {
    var killed = CommandResult {}
    simulate(
      replay: "error(Stdout.write_unbuffered, 1, failed(other)), crash(Disk.open, 10)",
      () => {
        killed = run_command("z 10.0.0.1=10.0.0.2 10.0.0.2=10.0.0.3")
      },
    )

    expect read_file("z/.readdress/journal") is none
    expect killed.stderr.contains("the work is done")
  })
}

test "whatever fails, the next run sees all of a move or none" with scenarios {
  with_zones(() => {
    check_all_or_nothing("z 10.0.0.1=10.0.0.2", reads: ["z ::1=::2", "z -n 10.0.0.2=10.0.0.3"])
  })
}

test "an edit by hand during a run isn't overwritten" with scenarios {
  with_zones(() => {
    operation = each(1..=max_operations)
    edited = forward(20, "10.0.0.9")
    (outcome, edit_made) = sim.pause_at_file_operation(
      operation,
      1m,
      () => run_command("z 10.0.0.1=10.0.0.2"),
      _ => write_file("z/more/b.org", edited),
    )

    if operation == max_operations { expect edit_made is none }
    if edit_made is not none { expect read_file("z/more/b.org") == edited }
    if outcome.exit_code == 1 { expect read_file("z/a.org") == forward(7, "10.0.0.1") }
  })
}

test "a draft that's damaged during a save doesn't replace its file" with scenarios {
  with_zones(() => {
    // There's no guarding against a change between a draft's last reading and its use.
    (outcome, was_damaged) = sim.pause_at_file_operation(
      each(1..=max_operations),
      1m,
      () => run_command("z 10.0.0.1=10.0.0.2"),
      _ => {
        is_early =
          read_file("z/.readdress/1") is not none and read_file("z/a.org") == forward(7, "10.0.0.1")
        if is_early { write_file("z/.readdress/1", "") }
        is_early
      },
    )

    expect outcome.exit_code == 0 or was_damaged == true
    expect read_file("z/more/b.org")
      == if outcome.exit_code == 0 { forward(8, "10.0.0.2") } else { forward(7, "10.0.0.1") }
  })
}
