// Runs the command with --config.
import server/scenarios { CommandResult, read_file, run_command, write_file }
import ./fixtures { head, raised }
import ./machine { deny, failure, refused, with_machine }

const www = "{head}www A 10.0.0.1\n"
const usual = "z --config z/named.conf 10.0.0.1=10.0.0.2"

fn primary(name: Str, file: Str) -> Text { "zone \"{name}\" \{ type master; file \"{file}\"; };\n" }

// Runs a command among these files, and checks that just those which its report names have changed.
fn run_among(files: [(Str, Str)], command: Str = usual) -> CommandResult {
  for (file, text) in files { write_file(file, text) }
  run = run_command(command)
  for (file, text) in files {
    is_reported = run.stdout.lines().any(line => line.starts_with("{file.trim_prefix("z/")}:"))
    expect (read_file(file) != text) == is_reported
  }

  run
}

const stock_list = `
  // The stock layout.
  options {
    directory "/var/cache/bind";
    response-policy { zone "a.org"; };
  };
  logging { channel log { file "/var/log/named.log"; }; };
  include "/etc/bind/named.conf.local";
  zone "." { type hint; file "/usr/share/dns/root.hints"; };
  zone "localhost" { type master; file "/etc/bind/db.local"; };
  `

const local_list = `
  zone "a.org" IN {
    allow-transfer { 10.9.9.9; };  # zone "x" {
    file "/etc/bind/acme.txt";
    type primary;
  };
  /* zone "gone.org" {
    type master; file "/etc/bind/a.org.zone"; }; */
  zone 0.0.10.in-addr.arpa { type master; file "/etc/bind/db.10.0.0"; };
  zone "1.0.10.in-addr.arpa." { type master; file "/etc/bind/db.10.0.1"; };
  zone "b.org" { type slave; masters { 10.9.9.9; }; file "/etc/bind/b.org.zone"; };
  `

test "a stock folder needs no --skip or --origin" with scenarios {
  with_machine(() => {
    run = run_among(
      [
        ("z/named.conf", stock_list),
        ("z/named.conf.local", local_list),
        ("z/db.local", "{head}@ A 127.0.0.1\n"),
        ("z/acme.txt", www),
        ("z/a.org.zone", www),
        ("z/b.org.zone", "{head}shop A 10.0.0.1\n"),
        ("z/db.10.0.0", "{head}1 PTR www.a.org.\n"),
        ("z/db.10.0.1", head),
        ("z/README", "Raise the SOA serial after each edit.\n"),
      ],
      "z --config z/named.conf --server-folder /etc/bind 10.0.0.1=10.0.1.7",
    )

    expect run.exit_code == 0 and run.stdout == """
      acme.txt: a.org. serial 1 -> 2
      acme.txt:3: www.a.org. 10.0.0.1 -> 10.0.1.7
      db.10.0.0: 0.0.10.in-addr.arpa. serial 1 -> 2
      db.10.0.0:3: removed 1.0.0.10.in-addr.arpa. PTR www.a.org.
      db.10.0.1: 1.0.10.in-addr.arpa. serial 1 -> 2
      db.10.0.1: added 7.1.0.10.in-addr.arpa. PTR www.a.org.
      3 files changed

      """
    expect run.stderr == """
      readdress: note: a.org.zone isn't part of a zone, and still mentions 10.0.0.1
      readdress: note: b.org.zone isn't part of a zone, and still mentions 10.0.0.1

      """
  })
}

test "each zone of a shared file is reported once, however many views have it" with scenarios {
  with_machine(() => {
    views = `
      view "inside" { match-clients { 10/8; }; include "zones.conf"; };
      view "outside" IN { match-clients { any; }; include "zones.conf"; };
      `
    list = primary("b.org", "parked")
      + primary("a.org", "parked")
      + primary("0.0.10.in-addr.arpa", "rev")
    expect run_among([
      ("z/named.conf", views),
      ("z/zones.conf", list),
      ("z/parked", www),
      ("z/rev", "{head}1 PTR www.b.org.\n"),
    ])
      == CommandResult {
        stdout: """
          parked: a.org. serial 1 -> 2
          parked:3: www.a.org. 10.0.0.1 -> 10.0.0.2
          parked: b.org. serial 1 -> 2
          parked:3: www.b.org. 10.0.0.1 -> 10.0.0.2
          rev: 0.0.10.in-addr.arpa. serial 1 -> 2
          rev:3: removed 1.0.0.10.in-addr.arpa. PTR www.b.org.
          rev: added 2.0.0.10.in-addr.arpa. PTR www.b.org.
          2 files changed

          """,
      }

    expect read_file("z/parked") == "{raised}www A 10.0.0.2\n"
  })
}

test "a relative path starts at the directory, wherever that's given, and nowhere else"
    with scenarios {
  with_machine(() => {
    list = primary("a.org", "more/.a") + `options { directory "live"; };`
    zone = "{head}$INCLUDE .hosts\n"
    files: List<(Str, Str)> = [
      ("z/named.conf", list),
      ("z/live/more/.a", zone),
      ("z/live/more/.hosts", "www A 10.0.0.1\n"),
      ("z/.hosts", "www A 10.0.0.1\n"),
    ]

    expect run_among(files) == refused("live/more/.a:3: .hosts isn't among the folder's files")
    write_file("z/live/.hosts", "www A 10.0.0.1\n")
    expect run_among(files).exit_code == 0 and read_file("z/live/.hosts") == "www A 10.0.0.2\n"
  })
}

test "a listed file that isn't to be had stops the run, with the list's line" with scenarios {
  with_machine(() => {
    (path, exit_code, trouble) = each(
      ("b.org.zone", 1, "is missing"),
      ("a/b", 1, "is missing"),
      ("../b", 1, "is outside the folder"),
      ("/etc/b", 1, "is outside the folder"),
      ("secret", 2, "can't be opened: access is denied"),
    )

    write_file("z/secret", "")
    deny("secret")
    list = primary("a.org", "a") + each(primary("b.org", path), "include \"{path}\";")
    run = run_among(
      [("z/named.conf", list), ("z/a", www)],
      "{usual}{each("", " --server-folder /etc/bind")}",
    )
    expect run.exit_code == exit_code and run.stdout == ""
    expect run.stderr.starts_with("readdress: z/named.conf:2: {path} {trouble}")
  })
}

test "a list needs a primary zone, and each of those a file" with scenarios {
  with_machine(() => {
    expect run_among([
      ("z/named.conf", each("", `zone a.org { type slave; file a; };`)),
      ("z/a", www),
    ]) == refused("z/named.conf: the list has no primary zone")
    expect run_among([("z/named.conf", primary("a.org", "a") + `zone b.org { type primary; };`)])
      == refused("z/named.conf:2: b.org. is primary, but has no file")
  })
}

test "--config is given once, without --origin, and has to be readable" with scenarios {
  with_machine(() => {
    list = primary("a.org", "a")
    files: List<(Str, Str)> = [("z/named.conf", list), ("z/a", www)]
    command = each(
      "{usual} --config z/named.conf",
      "{usual} --origin a=a.org",
      "z --config y ::1=::2",
      "z --config z ::1=::2",
    )
    expect run_among(files, command).exit_code == 2
  })
}

test "a key file is left out by the list's own path, and a signed zone is edited by hand"
    with scenarios {
  with_machine(() => {
    list = `include "/etc/rndc.key"; options { directory "/var/named/live"; };`
      + primary("a.org", "a.signed")
    run = run_among(
      [
        ("named.conf", list),
        ("z/live/a", "{head}$INCLUDE hosts.inc\n"),
        ("z/live/a.signed", www),
        ("z/live/hosts.inc", "www A 10.0.0.1\n"),
        ("z/hosts.inc", "old A 10.0.0.1\n"),
        ("z/live/a.org.2026", "{head}$INCLUDE hosts.inc\n$INCLUDE live/hosts.inc\n"),
      ],
      "z --config named.conf --server-folder /var/named --skip /etc/rndc.key 10.0.0.1=10.0.0.2",
    )

    expect run.exit_code == 0 and run.stdout == """
      live/a: a.org. serial 1 -> 2
      live/hosts.inc:1: www.a.org. 10.0.0.1 -> 10.0.0.2
      2 files changed

      """
    expect run.stderr == """
      readdress: note: named.conf:1: /etc/rndc.key is outside the folder. It's skipped
      readdress: note: live/a is signed, and has to be signed again
      readdress: note: hosts.inc isn't part of a zone, and still mentions 10.0.0.1

      """
  })
}

test "a listed file that isn't to be had only gets a note if it's skipped" with scenarios {
  with_machine(() => {
    path =
      each("b", "./b", "b.signed", "../b", "/etc/b", "/etc/bind/b", "secret", "/etc/bind/secret")
    if path.ends_with("secret") {
      write_file("z/secret", "")
      deny("secret")
    }

    list = primary("a.org", "a") + each(primary("b.org", path), "include \"{path}\";")
    run = run_among(
      [("z/named.conf", list), ("z/a", www)],
      "{usual} --server-folder /etc/bind --skip {path}",
    )
    expect run.exit_code == 0 and read_file("z/a") == "{raised}www A 10.0.0.2\n"
    expect run.stderr.lines() is [note] and note.starts_with("readdress: note: z/named.conf:2: ")
  })
}

test "--skip takes a name in the folder first, or else a path of the list's" with scenarios {
  with_machine(() => {
    list = `options { directory "live"; };`
      + primary("a.org", "a")
      + primary("b.org", "more/b.signed")
      + primary("c.org", "/etc/bind/live/more/b")
    (name, zone_count) = each(
      ("live/more/b", 1),
      ("live/more/", 1),
      ("live/more/b.signed", 1),
      ("more/b.signed", 1),
      ("/etc/bind/live/more/b", 1),
      ("a", 3),
    )

    files: List<(Str, Str)> = [
      ("z/named.conf", list),
      ("z/a", www),
      ("z/live/a", www),
      ("z/live/more/b", www),
      ("z/live/more/b.signed", www),
    ]

    command = "{usual} --server-folder /etc/bind --skip"
    expect run_among(files, "{command} {each("more/c", "/etc/bind/a")}").exit_code == 2
    expect run_among(files, "{command} live")
      == refused("z/named.conf: every primary zone is skipped")
    expect run_among(files, "{command} {name}").stdout.count(" serial ") == zone_count
  })
}

test "a part of the list that can be read is read, even if it's skipped" with scenarios {
  with_machine(() => {
    files: List<(Str, Str)> = [
      ("z/named.conf", `include "./more";`),
      ("z/more", primary("a.org", "a")),
      ("z/a", www),
    ]
    run = run_among(files, "{usual} --skip {each("more", "./more")}")
    expect run.exit_code == 0 and read_file("z/a") != www
    expect run.stderr
      == "readdress: note: z/named.conf:1: more is part of the list, so it's read in spite of --skip\n"
  })
}

// Moves a host that a.org includes, while b.org is skipped and has this line.
fn run_skipping(line: Str, options: Str = "") -> CommandResult {
  run_among(
    [
      ("z/named.conf", primary("a.org", "a") + primary("b.org", "b.bak")),
      ("z/a", "{head}$INCLUDE hosts.inc\n"),
      ("z/b.bak", "{head}{line}\n"),
      ("z/all.inc", "$INCLUDE hosts.inc\n"),
      ("z/hosts.inc", "www A 10.0.0.1\n"),
    ],
    "{usual} --skip b.bak{options}",
  )
}

test "what a skipped zone includes isn't changed, whatever its file is called" with scenarios {
  with_machine(() => {
    expect run_skipping("$INCLUDE {each("hosts.inc", "all.inc")}") == failure(1, [
      "b.bak is skipped, but it includes hosts.inc, which would change",
      "to go on, stop skipping the zone, or take it off the server's list",
      "nothing was changed",
    ])

    run = run_skipping("$INCLUDE {each("/etc/bind", "../z")}/hosts.inc")
    expect run.exit_code == 1 and run.stderr.contains("That may be hosts.inc, which would change")

    // No zone that's read reaches all.inc.
    through = run_skipping("$INCLUDE /etc/bind/all.inc")
    expect through.exit_code == 1
      and through.stderr.contains(
        "That may be all.inc, and so lead to hosts.inc, which would change"
      )
  })
}

test "a skipped file that isn't listed is no zone, and a zone can't include one" with scenarios {
  with_machine(() => {
    expect run_skipping("", " --skip all.inc").exit_code == 0
    expect run_skipping("", " --skip hosts.inc")
      == refused("a:3: hosts.inc isn't among the folder's files")
  })
}

test "a skipped zone that can't be opened gets a warning if an included file changes"
    with scenarios {
  with_machine(() => {
    write_file("z/b", head)
    deny("b")
    run = run_among(
      [
        ("z/named.conf", primary("a.org", "a") + primary("b.org", "b")),
        ("z/a", "{head}$INCLUDE hosts.inc\n"),
        ("z/hosts.inc", "www A 10.0.0.1\n"),
      ],
      "{usual} --skip b",
    )
    expect run.exit_code == 0
      and run.stderr.contains("hosts.inc changes. If a skipped zone includes it")
  })
}

test "a file that no zone reaches can't stop the run" with scenarios {
  with_machine(() => {
    for file in ["z/keys/k", "z/rndc.key"] { write_file(file, "") }
    for file in ["keys", "rndc.key"] { deny(file) }
    run = run_among(
      [
        ("z/named.conf", primary("a.org", "a")),
        ("z/a", www),
        ("z/a.bak", www),
        ("z/a.jnl", "{www}\0"),
        ("z/.a", www),
        ("z/later/a", www),
        ("z/b.org.zone", "{www}oops (\n$INCLUDE b.org.zone\n$INCLUDE a\n"),
      ],
      "{usual} --skip later",
    )

    expect run.exit_code == 0 and run.stderr == """
      readdress: note: keys couldn't be opened: access is denied
      readdress: note: b.org.zone isn't part of a zone, and still mentions 10.0.0.1
      readdress: note: rndc.key couldn't be opened: access is denied

      """
  })
}

test "a signed file gets one note, however it's listed" with scenarios {
  with_machine(() => {
    (listed, beside) = each(("a.signed", "z/other"), ("a", "z/a.signed"))
    list = primary("a.org", listed) + primary("b.org", listed)
    expect run_among([("z/named.conf", list), ("z/a", www), (beside, "")]).stderr
      == "readdress: note: a is signed, and has to be signed again\n"
  })
}

// Runs a command where the list has a wide reverse zone, two empty ones, and 10.0.1.0/24 as given.
fn run_with_narrow(settings: Str, arguments: Str) -> CommandResult {
  list = primary("a.org", "a")
    + primary("10.in-addr.arpa", "rev")
    + "zone \"1.0.10.in-addr.arpa\" \{ {settings} };\n"
    + primary("16.172.in-addr.arpa", "db.empty")
    + primary("17.172.in-addr.arpa", "db.empty")
  run_among(
    [
      ("z/named.conf", list),
      ("z/a", www),
      ("z/rev", "{head}1.0.0 PTR www.a.org.\n"),
      ("z/narrow", head),
      ("z/db.empty", head),
    ],
    "z --config z/named.conf {arguments}",
  )
}

const secondary = `type secondary; primaries { 10.9.9.9; };`

test "a more specific zone that isn't edited blocks a new reverse record" with scenarios {
  with_machine(() => {
    (settings, option) = each(
      (secondary, ""),
      ("type slave; file narrow;", ""),
      ("type master; file narrow;", " --skip narrow"),
      ("type master; file /srv/narrow;", " --skip /srv/narrow"),
    )

    run = run_with_narrow(settings, "10.0.0.1=10.0.1.7{option}")
    expect run.exit_code == 1 and run.stdout == "" and run.stderr.contains("--drop-blocked")
    dropped = run_with_narrow(settings, "10.0.0.1=10.0.1.7{option} --drop-blocked")
    expect dropped.stderr.ends_with("It's dropped\n") and read_file("z/rev") == raised
  })
}

test "a forward, mirror or stub zone doesn't block a new reverse record" with scenarios {
  with_machine(() => {
    kind = each("forward", "mirror", "stub", "static-stub")
    expect run_with_narrow("type {kind};", "10.0.0.1=10.0.1.7").exit_code == 0
    expect read_file("z/rev") == "{raised}7.1.0 PTR www.a.org.\n"
  })
}

test "a reverse record that's bound for a shared file can be dropped" with scenarios {
  with_machine(() => {
    run = run_with_narrow(secondary, "--drop-blocked 10.0.0.1=172.16.0.7")
    expect run.exit_code == 0 and run.stderr.contains("dropped") and run.stdout == """
      a: a.org. serial 1 -> 2
      a:3: www.a.org. 10.0.0.1 -> 172.16.0.7
      rev: 10.in-addr.arpa. serial 1 -> 2
      rev:3: removed 1.0.0.10.in-addr.arpa. PTR www.a.org.
      2 files changed

      """
  })
}

fn view(name: Str, zones: [Text]) -> Text { "view {name} \{\n{zones.join("")}};\n" }

// Moves an internal host, where the outside view has these zones.
fn run_with_outside(zones: [Text], arguments: Str) -> CommandResult {
  inside = view("int", [primary("corp.example", "corp"), primary("10.in-addr.arpa", "int.rev")])
  run_among(
    [
      ("named.conf", inside + view("ext", zones)),
      ("z/corp", "{head}vault A 10.0.0.1\n"),
      ("z/int.rev", "{head}1.0.0 PTR vault.corp.example.\n"),
      ("z/ext.rev", head),
    ],
    "z --config named.conf {arguments}",
  )
}

test "a reverse record isn't added to a view that had no copy of it" with scenarios {
  with_machine(() => {
    outside = [primary("1.0.10.in-addr.arpa", "ext.rev")]
    expect run_with_outside(outside, "10.0.0.1=10.0.1.1") == failure(1, [
      "int.rev:3: the reverse record of vault.corp.example. can't move to 10.0.1.1, "
        + "since view ext had no copy of it, and view int would be left without it",
      "to drop such records and go on, pass --drop-blocked",
      "nothing was changed",
    ])

    dropped = run_with_outside(outside, "10.0.0.1=10.0.1.1 --drop-blocked")
    expect dropped.exit_code == 0 and dropped.stderr.ends_with("It's dropped\n")
    expect read_file("z/int.rev") == raised and read_file("z/ext.rev") == head

    expect run_with_outside(outside, "10.0.0.1=10.0.2.1") == CommandResult {
      stdout: """
        corp: corp.example. serial 1 -> 2
        corp:3: vault.corp.example. 10.0.0.1 -> 10.0.2.1
        int.rev: 10.in-addr.arpa. serial 1 -> 2
        int.rev:3: removed 1.0.0.10.in-addr.arpa. PTR vault.corp.example.
        int.rev: added 1.2.0.10.in-addr.arpa. PTR vault.corp.example.
        2 files changed

        """,
    }
  })
}

test "a reverse record isn't taken from a view that has a zone for the new address" with scenarios {
  with_machine(() => {
    forward = primary("a.org", "a")
    office = [
      forward,
      primary("0.0.10.in-addr.arpa", "old1"),
      primary("0.10.in-addr.arpa", "new16"),
    ]
    world = [
      forward,
      primary("0.0.10.in-addr.arpa", "old2"),
      primary("1.0.10.in-addr.arpa", "new24"),
    ]
    run = run_among(
      [
        ("named.conf", view("office", office) + view("world", world)),
        ("z/a", www),
        ("z/old1", "{head}1 PTR www.a.org.\n"),
        ("z/old2", "{head}1 PTR www.a.org.\n"),
        ("z/new16", head),
        ("z/new24", head),
      ],
      "z --config named.conf 10.0.0.1=10.0.1.1",
    )

    expect run.exit_code == 1 and run.stdout == ""
    expect run.stderr.contains("www.a.org. can't move to 10.0.1.1, since view office would be left")
  })
}

test "a view's zone for the new address is the one that its own lookup leads to" with scenarios {
  (office_lines, has_block, is_blocked) = each(
    ("", false, true),
    ("", true, true),
    ("1.1 CNAME 1.0-25.1", true, false),
    ("1 NS elsewhere.", true, false),
    ("1 NS elsewhere.", false, false),
    ("1.1 PTR www.a.org.", false, false),
    ("1.1 PTR other.", false, true),
  )

  with_machine(() => {
    both = primary("a.org", "a") + primary("0.0.10.in-addr.arpa", "old")
    world = [
      both,
      primary("1.0.10.in-addr.arpa", "new24"),
      primary("0-25.1.0.10.in-addr.arpa", "block"),
    ]
    block = if has_block { `zone 0-25.1.0.10.in-addr.arpa { in-view world; };` } else { "" }
    office = [both, primary("0.10.in-addr.arpa", "new16"), "{block}"]
    run = run_among(
      [
        ("named.conf", view("world", world) + view("office", office)),
        ("z/a", www),
        ("z/old", "{head}1 PTR www.a.org.\n"),
        ("z/new16", "{head}{office_lines}\n"),
        ("z/new24", "{head}1 CNAME 1.0-25\n"),
        ("z/block", head),
      ],
      "z --config named.conf 10.0.0.1=10.0.1.1",
    )

    expect run.exit_code == Int(is_blocked) and run.stderr.contains("view office") == is_blocked
    expect read_file("z/block") == if is_blocked { head } else { "{raised}1 PTR www.a.org.\n" }
  })
}

test "a copy in a view only counts for its own host and address" with scenarios {
  with_machine(() => {
    new_zone = primary("1.0.10.in-addr.arpa", "new")
    inside = view("int", [primary("a.org", "a"), primary("0.0.10.in-addr.arpa", "old1"), new_zone])
    run = run_among(
      [
        ("named.conf", inside + primary("0.0.10.in-addr.arpa", "old2") + new_zone),
        ("z/a", "{www} A 10.0.0.2\nvault A 10.0.0.1\n"),
        ("z/old1", "{head}1 PTR www.a.org.\n"),
        ("z/old2", "{head}{each("1 PTR vault.a.org.", "2 PTR www.a.org.")}\n"),
        ("z/new", head),
      ],
      "z --config named.conf 10.0.0.1=10.0.1.1 10.0.0.2=10.0.1.2",
    )

    expect run.exit_code == 1
      and run.stderr.contains(
        "www.a.org. can't move to 10.0.1.1, since the top of the list had no copy"
      )
  })
}

test "a reverse record can be dropped if a view would gain it through in-view" with scenarios {
  with_machine(() => {
    new_zone = primary("1.0.10.in-addr.arpa", "new")
    inside = view("int", [primary("a.org", "a"), primary("0.0.10.in-addr.arpa", "old"), new_zone])
    write_file("named.conf", inside + view("ext", [`zone "1.0.10.in-addr.arpa" { in-view int; };`]))
    write_file("z/a", "{head}vault A 10.0.0.1\n")
    write_file("z/old", "{head}1 PTR vault.a.org.\n")
    write_file("z/new", head)
    run = run_command("z --config named.conf --drop-blocked 10.0.0.1=10.0.1.1")
    expect run.exit_code == 0 and run.stdout == """
      a: a.org. serial 1 -> 2
      a:3: vault.a.org. 10.0.0.1 -> 10.0.1.1
      old: 0.0.10.in-addr.arpa. serial 1 -> 2
      old:3: removed 1.0.0.10.in-addr.arpa. PTR vault.a.org.
      2 files changed

      """
    expect run.stderr.contains("view ext")
  })
}
