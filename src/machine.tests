// Helpers for the tests that run the real main on a simulated machine, whose zones are in z.
import file_details
import server/scenarios { CommandResult }
import ./fixtures { head, soa_with }
import ./main

// Runs a test's commands on a machine that starts with these files.
pub fn with_files(texts: [(Str, Str)], scene: fn()) {
  files = texts.map(((file, text)) => (file, text.bytes))
  scenarios.run(main.main, autostart: false, files: files, scene)
}

pub fn with_machine(scene: fn()) { with_files([], scene) }

pub fn forward(serial: Int, address: Str) -> Text { "{soa_with(serial)}www A {address}\n" }

// Runs them where two customers have a host at 10.0.0.1.
pub fn with_zones(scene: fn()) {
  zone = forward(7, "10.0.0.1")
  with_files([("z/a.org", zone), ("z/more/b.org", zone)], scene)
}

// More file operations than a move in `with_zones` takes.
pub const max_operations = 150

pub const shared_host = "www A 10.0.0.1\n"

// Runs them where a.org includes its host from another file.
pub fn with_shared_host(scene: fn()) {
  with_files([("z/a.org.zone", "{head}$INCLUDE hosts.inc\n"), ("z/hosts.inc", shared_host)], scene)
}

// Takes away all access to a file or a subfolder of z.
pub fn deny(file: Str) {
  top: Path = "z"
  file_details.chmod(top.inside(file) else panic("not a path"), 0)
}

pub fn failure(exit_code: Int, messages: [Str]) -> CommandResult {
  CommandResult { exit_code, stderr: messages.map(message => "readdress: {message}\n").join("") }
}

pub fn refused(reason: Str) -> CommandResult { failure(1, [reason, "nothing was changed"]) }
