// Finds the file that an $INCLUDE line names.
import ./zones { Files }

// Returns the file's name in the folder, if it's there. A relative path starts at the folder, as it
// would if that's the server's working directory, or else beside `including`. A full path has to
// be below `server_folder`, which is where the server sees the folder.
pub fn resolve(files: Files, including: Str, word: [u8], server_folder: Str?) -> Text? {
  path = try word.trim_chars("\"").utf8()
  candidates: List<Text> = if path.starts_with("/") {
    [try path.strip_prefix("{(try server_folder).trim_suffix("/")}/")]
  } else {
    [path, "{including}/../{path}"]
  }

  candidates.filter_map(normalized).first_where(name => files.has(name))
}

// Returns none if the path leaves the folder.
fn normalized(path: Str) -> Text? {
  var parts = List<Str>()
  for part in path.split('/') {
    match part {
      "" | "." => {}
      ".." => _ = try parts.pop()
      else => parts.push(part)
    }
  }

  parts.join("/")
}

test "a path is relative to the folder, to the including file or to the server's folder" {
  var files = Map<Text, List<u8>>()
  for name in ["ns", "acme/ns", "acme/hosts"] { files[name] = [] }
  expect resolve(files, "acme/z", each("ns", "./ns", "../ns", `"ns"`), none) == "ns"
  expect resolve(files, "acme/z", "hosts", none) == "acme/hosts"
  expect resolve(files, "acme/z", "/etc/bind/acme/ns", "/etc/bind/") == "acme/ns"
  expect resolve(files, "acme/z", each("../../ns", "/ns", "/etc/bind2/ns"), "/etc/bind") is none
}
