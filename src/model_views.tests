// Compares what each view gets with a plain model, on generated lists where a host moves from
// 10.0.0.1 to 10.0.1.1. The model is written from the rules, and shares nothing with the program.
import server/scenarios { read_file, run_command, write_file }
import ./fixtures { soa }
import ./machine { with_machine }

type View = inside | lab | outside

// The wider networks come first.
table Net | apex: Str             | has_old: Bool | has_new: Bool {
  wide    | "10.in-addr.arpa"     | true          | true
  middle  | "0.10.in-addr.arpa"   | true          | true
  source  | "0.0.10.in-addr.arpa" | true          | false
  target  | "1.0.10.in-addr.arpa" | false         | true
}

// A zone's file is its view's own, or one that any view may list, or a skipped one.
type Entry = own | common | in_view(View) | secondary | skipped

// What each view lists for each network.
type Entries = [[Entry?; 4]; 3]

// `view` is none for a network's common file.
data File { net: Net, view: View? }

fn File.path(self) -> Text { "{@net}.{@view?.name else "common"}" }

data Contents { has_old: Bool, has_new: Bool }

const old_line = "1.0.0.10.in-addr.arpa. PTR www.a.org.\n"
const new_line = "1.1.0.10.in-addr.arpa. PTR www.a.org.\n"

fn list_text(entries: Entries) -> Text {
  var text = "view hosts \{ zone a.org \{ type primary; file a; }; };\n"
  for view in View.all {
    text.add("view {view} \{\n")
    for net in Net.all {
      settings = match entries[Int(view)][Int(net)] else continue {
        :own => "type primary; file {File { net, view }.path()};"
        :common => "type primary; file {File { net, view: none }.path()};"
        :in_view(other) => "in-view {other};"
        :secondary => "type secondary;"
        :skipped => "type primary; file later/{net};"
      }

      text.add("zone {net.apex} \{ {settings} };\n")
    }

    text.add("};\n")
  }

  text
}

// What a view has for a network, once any `in-view` has been followed.
type Held = edited(File) | secondary | skipped

fn held(entries: Entries, view: View, net: Net) -> Held? {
  var at = view
  for _ in View.all {
    match try entries[Int(at)][Int(net)] {
      :own => return :edited(File { net, view: at })
      :common => return :edited(File { net, view: none })
      :secondary => return :secondary
      :skipped => return :skipped
      :in_view(other) => at = other
    }
  }

  none
}

fn files_in(entries: Entries, view: View) -> List<File> {
  Net.all.filter_map(net => if held(entries, view, net) is some(:edited(file)) {
    file
  } else {
    none
  })
}

// Returns the file that the record goes in, or none if it's blocked.
fn destination(entries: Entries, before: Map<File, Contents>) -> File? {
  narrowest = try Net.all.last_where(net => {
    net.has_new and View.all.any(view => held(entries, view, net) is not none)
  })

  [home] = before.keys().filter(file => file.net == narrowest) else return none

  for view in View.all {
    files = files_in(entries, view)
    had_copy = files.any(file => before[file].has_old)
    if files.has(home) and not had_copy and not before[home].has_new { return none }

    closest = Net.all.filter(net => net.has_new).filter_map(net => held(entries, view, net)).last()
    is_left_without = closest is some(:skipped)
      or closest is some(:edited(file)) and file != home and not before[file].has_new
    if had_copy and is_left_without { return none }
  }

  home
}

test "a reverse record moves just if no view gains it, and none that could have it loses it" (
  entries: Entries,
  drawn: [[Contents; 4]; 4],
  may_drop: Bool,
) with scenarios {
  before = Map.of(View.all.flat_map(view => files_in(entries, view)), file => {
    contents = drawn[Int(file.net)][file.view.map(view => Int(view)) else 3]
    (
      file,
      Contents {
        has_old: contents.has_old and file.net.has_old,
        has_new: contents.has_new and file.net.has_new,
      },
    )
  })

  has_copy = before.any((_, contents) => contents.has_old)
  home = if has_copy { destination(entries, before) } else { none }
  is_refused = has_copy and home is none and not may_drop

  with_machine(() => {
    write_file("list", list_text(entries))
    write_file("z/a", "{soa}www A 10.0.0.1\n")
    write_file("z/later/README", "")
    for file, had in before {
      text = "{soa}{old_line.repeat(Int(had.has_old))}{new_line.repeat(Int(had.has_new))}"
      write_file("z/{file.path()}", text)
    }

    dropping = if may_drop { " --drop-blocked" } else { "" }
    run = run_command("z --config list --skip later 10.0.0.1=10.0.1.1{dropping}")
    after =
      Map.of(before.keys(), file => (file, (read_file("z/{file.path()}") else "").count("PTR")))

    // Whatever the model says, a view that didn't know the host's name still doesn't.
    for view in View.all {
      files = files_in(entries, view)
      if files.any(file => after[file] > 0) {
        expect files.any(file => before[file].has_old or before[file].has_new)
      }
    }

    expect run.exit_code == Int(is_refused)
    for file, had in before {
      expect after[file] == Int(had.has_old and is_refused) + Int(had.has_new or file == home)
    }
  })
}
