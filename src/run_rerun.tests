// Runs the command again after one that was interrupted.
import bytes
import sha256
import sim
import server/scenarios { CommandResult, read_file, run_command, write_file }
import ./journal { Journal }
import ./machine { failure, forward, max_operations, with_zones }

fn kill_between_files(command: Str) {
  journal_path = "z/.readdress/journal"
  for operation in 1..=max_operations {
    _ = sim.pause_at_file_operation(operation, 1m, () => run_command(command), sim.kill)
    if read_file("z/a.org") != forward(7, "10.0.0.1") { break }

    // The next try starts afresh, until one is killed between the two files.
    if read_file(journal_path) is not none { scenarios.remove_file(journal_path) }
  }

  expect read_file("z/more/b.org") == forward(7, "10.0.0.1")
}

test "an edit after a crash holds up the rest until its draft is removed" with scenarios {
  with_zones(() => {
    command = "z 10.0.0.1=10.0.0.2"
    kill_between_files(command)
    expect run_command("{command} -n").exit_code == 1
    write_file("z/more/b.org", forward(20, "10.0.0.2"))
    expect run_command(command).exit_code == 3
    scenarios.remove_file("z/.readdress/1")
    expect run_command(command).exit_code == 0
    expect read_file("z/a.org") == forward(8, "10.0.0.2")
    expect read_file("z/more/b.org") == forward(20, "10.0.0.2")
  })
}

test "a file that's put back after a crash isn't taken for a changed one" with scenarios {
  with_zones(() => {
    command = "z 10.0.0.1=10.0.0.2"
    kill_between_files(command)
    write_file("z/a.org", forward(7, "10.0.0.1"))
    expect run_command(command).exit_code == 3
    expect read_file("z/more/b.org") == forward(7, "10.0.0.1")

    scenarios.remove_file("z/.readdress/journal")
    expect run_command(command).exit_code == 0
    for file in ["z/a.org", "z/more/b.org"] { expect read_file(file) == forward(8, "10.0.0.2") }
  })
}

// The zones of `with_zones`, and all that a move among them keeps until it's finished.
const saved_files: List<Text> = [
  "z/a.org", "z/more/b.org", "z/.readdress/0", "z/.readdress/1", "z/.readdress/journal",
]

test "a draft that was cut short doesn't replace its file" with scenarios {
  with_zones(() => {
    command = "z 10.0.0.1=10.0.0.2"
    moved = forward(8, "10.0.0.2")
    kill_between_files(command)
    write_file("z/.readdress/1", moved[..20])
    before = saved_files.map(file => read_file(file))
    expect run_command(each(command, "z ::1=::2")) == failure(1, [
      "finishing a run that was interrupted",
      ".readdress/1, the draft of more/b.org, isn't the text that was checked",
      "to go on, put back a whole copy of the draft. Or make the moves in its file by hand, serial and all, and remove the draft",
      "nothing was changed",
    ])
    expect saved_files.map(file => read_file(file)) == before

    // Either way to go on works.
    if each(true, false) {
      write_file("z/.readdress/1", moved)
    } else {
      write_file("z/more/b.org", moved)
      scenarios.remove_file("z/.readdress/1")
    }

    expect run_command(command).exit_code == 0
    for file in ["z/a.org", "z/more/b.org"] { expect read_file(file) == moved }
  })
}

type Damage = emptied | last_line_lost | zeroed | lengthened | one_digit

fn damaged(text: Str, damage: Damage) -> Text {
  match damage {
    :emptied => ""
    :last_line_lost => "{text.cut('\n').0}\n"
    :zeroed => "\0".repeat(text.size)
    :lengthened => "{text}\n"
    :one_digit => text.replace("60", "61")
  }
}

test "however a crash's drafts are damaged, a file only gets the text that was checked"
    with scenarios {
  set_time_limit(120s)
  with_zones(() => {
    command = "z 10.0.0.1=10.0.0.2"
    original = forward(7, "10.0.0.1")
    moved = forward(8, "10.0.0.2")
    operation = each(1..=max_operations)
    _ = sim.pause_at_file_operation(operation, 1m, () => run_command(command), sim.kill)
    number = each(0, 1)
    draft = read_file("z/.readdress/{number}") else return
    write_file("z/.readdress/{number}", damaged(draft, each(Damage.all)))

    before = saved_files.map(file => read_file(file))
    rerun = run_command(command)
    after = saved_files.map(file => read_file(file))
    for text in after[..2] {
      expect text == moved or text == original and rerun.exit_code != 0
    }

    is_awaited = before[number] == original and before.last() is some(some(_))
    expect (rerun.exit_code == 1) == is_awaited
    if is_awaited {
      expect after == before and rerun.stderr.contains(saved_files[number].trim_prefix("z/"))
    }
  })
}

test "a move that an older version began is still finished" with scenarios {
  with_zones(() => {
    command = "z 10.0.0.1=10.0.0.2"
    kill_between_files(command)
    saved = scenarios.read_file_bytes("z/.readdress/journal") else panic("there's a journal")
    var begun = bytes.try_decode<Journal>(saved) else panic("it can be read")
    for edit target in begun.targets { target.checked_hash = none }
    write_file("z/.readdress/journal", bytes.encode(begun))
    expect run_command(command).exit_code == 0
      and read_file("z/more/b.org") == forward(8, "10.0.0.2")
  })
}

fn forward_with_ttl(serial: Int, ttl: Str, address: Str) -> Text {
  forward(serial, address).replace("www A", "www {ttl} A")
}

test "a rerun with the same TTL, or with none, only finishes the move" with scenarios {
  with_zones(() => {
    swap = "z 10.0.0.1=10.0.0.2 10.0.0.2=10.0.0.1"
    kill_between_files("{swap} --ttl 300")
    run = run_command("{swap}{each(" --ttl 300", " --ttl 5m", "")}")
    expect run.exit_code == 0 and run.stdout.ends_with("TTL 60 -> 300\n2 files changed\n")
    for file in ["z/a.org", "z/more/b.org"] {
      expect read_file(file) == forward_with_ttl(8, "300", "10.0.0.2")
    }
  })
}

test "a rerun with another TTL sets it, if no host has moved" with scenarios {
  with_zones(() => {
    kill_between_files("z 10.0.0.1=10.0.0.1 --ttl 300")
    expect run_command("z 10.0.0.1=10.0.0.1 --ttl 1h").exit_code == 0
    for file in ["z/a.org", "z/more/b.org"] {
      expect read_file(file) == forward_with_ttl(9, "1h", "10.0.0.1")
    }
  })
}

test "a rerun with another TTL finishes a swap, and says that its TTL isn't set" with scenarios {
  with_zones(() => {
    swap = "z 10.0.0.1=10.0.0.2 10.0.0.2=10.0.0.1"
    (option, moved) =
      each(("", forward(8, "10.0.0.2")), (" --ttl 300", forward_with_ttl(8, "300", "10.0.0.2")))
    kill_between_files("{swap}{option}")
    run = run_command("{swap} --ttl 1h")
    expect run.exit_code == 1 and run.stderr.contains("has made these moves, without this TTL")
    expect run.stderr.ends_with(": the earlier moves are made, and nothing else was changed\n")
    for file in ["z/a.org", "z/more/b.org"] { expect read_file(file) == moved }
    expect run_command("z 10.0.0.2=10.0.0.2 --ttl 1h -n").stdout.contains("2 files would change")
  })
}

// Runs that follow an interrupted move from 10.0.0.1 to 10.0.0.2.
table Rerun    | arguments: Str                 | exit_code: Int {
  same_moves   | "10.0.0.1=10.0.0.2"            | 0
  other_moves  | "10.0.0.2=10.0.0.3"            | 0
  idle_moves   | "::1=::2"                      | 0
  other_ttl    | "10.0.0.1=10.0.0.2 --ttl 5"    | 1
  refused_plan | "::1=::2 --origin c.org=c.org" | 1
  wrong_skip   | "::1=::2 --skip c.org"         | 2
  missing_list | "::1=::2 --config named.conf"  | 2
}

// Checks a run that has finished an interrupted one.
fn check_last_line(run: CommandResult) {
  says_so = run.stderr.lines().last() is some(line) and line.contains("the earlier moves are made")
  expect says_so == (run.exit_code != 0) and not run.stderr.contains("nothing was changed")
}

test "a run that finishes a move and then fails, for any reason, ends by saying that it's made"
    with scenarios {
  with_zones(() => {
    kill_between_files("z 10.0.0.1=10.0.0.2")
    rerun = each(Rerun.all)
    run = run_command("z {rerun.arguments}")
    expect run.exit_code == rerun.exit_code
    check_last_line(run)
  })
}

// Leaves what `kill_between_files` does, much more quickly.
fn write_interrupted_move() {
  original = forward(7, "10.0.0.1")
  moved = forward(8, "10.0.0.2")
  targets = ["a.org", "more/b.org"].map(file => journal.Target {
    file,
    original_hash: copy sha256.sha256(original)[..],
    checked_hash: copy sha256.sha256(moved)[..],
  })

  begun = Journal { moves: Set.of(["10.0.0.1=10.0.0.2"]), report: ["a change"], targets }
  write_file("z/.readdress/journal", bytes.encode(begun))
  for file in ["z/a.org", "z/.readdress/1"] { write_file(file, moved) }
}

test "a run that finishes a move says so, even if the disk then fails or its report is lost"
    with scenarios {
  set_time_limit(120s)
  rerun = each(Rerun.same_moves, Rerun.other_moves, Rerun.other_ttl)
  with_zones(() => {
    write_interrupted_move()
    var run = CommandResult {}
    simulate(() => { run = run_command("z {rerun.arguments}") })

    // Any other code is that of a run that was killed.
    if run.exit_code is not 0..=4 { return }
    if run.stderr.contains("that run:") or run.exit_code is 0 | 4 { check_last_line(run) }
    if read_file("z/more/b.org") == forward(7, "10.0.0.1") {
      expect not run.stderr.contains("are made")
    }
  })
}

type Tidying = restore_first | restore_second | restore_both | remove_drafts

test "however a crash is tidied up, a rerun only succeeds with the whole move made" with scenarios {
  set_time_limit(120s)
  with_zones(() => {
    command = "z 10.0.0.1=10.0.0.2"
    files: List<Text> = ["z/a.org", "z/more/b.org"]
    original = forward(7, "10.0.0.1")
    operation = each(1..=max_operations)
    _ = sim.pause_at_file_operation(operation, 1m, () => run_command(command), sim.kill)
    match each(Tidying.all) {
      :restore_first => write_file(files[0], original)
      :restore_second => write_file(files[1], original)
      :restore_both => for file in files { write_file(file, original) }
      :remove_drafts => for draft in ["z/.readdress/0", "z/.readdress/1"] {
        if read_file(draft) is not none { scenarios.remove_file(draft) }
      }
    }

    tidied = files.map(file => read_file(file))
    rerun = run_command(command)
    if rerun.exit_code == 0 {
      for file in files { expect read_file(file) == forward(8, "10.0.0.2") }
    } else {
      expect rerun.exit_code == 3 and files.map(file => read_file(file)) == tidied
    }
  })
}
