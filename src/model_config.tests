// Compares runs with --config against a plain model, on generated lists whose zones and views share
// files. The model is written from the rules, and shares nothing with the program.
import server/scenarios { read_file, run_command, write_file }
import ./fixtures { soa_with }
import ./machine { with_machine }

type View = inside | outside
type Domain = a | b | c

// Their names would mislead a run that had no list.
table File | path: Str {
  hidden   | ".zone"
  misnamed | "b.org.zone"
  backup   | "more/a.org.bak"
}

table Role  | written: Str | is_primary: Bool {
  primary   | "primary"    | true
  master    | "master"     | true
  secondary | "secondary"  | false
}

table Spelling | template: Str {
  relative     | `zone NAME.org { type ROLE; file PATH; };`
  full         | `zone "NAME.ORG." IN { file "/srv/live/PATH"; /* }; */ type ROLE; }; # zone`
  signed       | `zone "NAME.org" { type ROLE; file "../live/PATH.signed"; notify no; };`
}

data Contents { has_host: Bool, includes_host: Bool }

fn zone_text(contents: Contents, is_moved: Bool) -> Text {
  var text = "{soa_with(if is_moved { 8 } else { 7 })}mail A 10.0.0.9\n"
  if contents.has_host { text.add(host_line(is_moved)) }
  if contents.includes_host { text.add("$INCLUDE hosts\n") }
  text
}

fn host_line(is_moved: Bool) -> Text { "www A 10.0.0.{if is_moved { 2 } else { 1 }}\n" }

fn list_text(entries: Map<(View, Domain), (File, Role, Spelling)>) -> Text {
  var text = `options { directory "/srv/live"; };`
  for view in View.all {
    text.add("\nview {view} \{\n")
    for (listed_view, domain), (file, role, spelling) in entries {
      line = spelling.template.replace("NAME", domain.name).replace("ROLE", role.written)
      if listed_view == view { text.add("{line.replace("PATH", file.path)}\n") }
    }

    text.add("};")
  }

  text
}

test "just the listed zones' files change, and each changed zone's serial rises once" (
  drawn: List<((View, Domain), (File, Role, Spelling))>,
  contents: [Contents; 3],
  skipped: File?,
) with scenarios {
  entries = Map.of_pairs(drawn)
  primaries = drawn.filter_map(((key, _)) => {
    (file, role, _) = entries[key]
    if role.is_primary { (file, key.1) } else { none }
  })

  edited = primaries.filter(zone => zone.0 != skipped)
  is_included_moving = edited.any(zone => contents[Int(zone.0)].includes_host)
  is_refused = edited.is_empty()
    or is_included_moving
      and primaries.any(zone => zone.0 == skipped and contents[Int(zone.0)].includes_host)
  changing = edited.filter(zone => {
    not is_refused and (contents[Int(zone.0)].has_host or contents[Int(zone.0)].includes_host)
  })

  with_machine(() => {
    write_file("list", list_text(entries))
    for file in File.all {
      write_file("z/live/{file.path}", zone_text(contents[Int(file)], false))
    }

    for file in ["z/hosts", "z/live/hosts", "z/live/more/hosts"] {
      write_file(file, host_line(false))
    }

    skipping = if skipped is some(file) { " --skip live/{file.path}" } else { "" }
    run = run_command("z --config list --server-folder /srv 10.0.0.1=10.0.0.2{skipping}")
    expect run.exit_code == Int(is_refused)
    for file in File.all {
      is_moved = changing.any(zone => zone.0 == file)
      expect read_file("z/live/{file.path}") == zone_text(contents[Int(file)], is_moved)
    }

    expect read_file("z/live/hosts") == host_line(is_included_moving and not is_refused)
    for file in ["z/hosts", "z/live/more/hosts"] { expect read_file(file) == host_line(false) }

    headings = changing.map(((file, domain)) => "live/{file.path}: {domain}.org. serial 7 -> 8")
    expect run.stdout.lines().filter(line => line.contains(" serial ")).join("\n")
      == Set.of(headings).keys().sorted().join("\n")
  })
}
