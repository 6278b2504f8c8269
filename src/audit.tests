import ./names
import ./zones

fn load(serial: Int, text: Str) -> Zone {
  files: zones.Files = Map.of_pairs([("z", concat(["@ 60 SOA ns root {serial} 1 2 3 4\n", text]))])
  zones.load(files, "z", names.root())
}

const original = "1 PTR moved.\n TXT x\n2 PTR other."

// Judges a change from `original`, in which only the host `moved.` is moving.
fn judge(serial: Int, text: Str, wanted: Str) -> Harm? {
  moved = Set.of([names.parse("moved.", none)])
  today = Date.of(2027, 1, 6) else panic("not a date")
  find_harm(load(7, original), load(serial, text), load(0, wanted).records(), moved, Moves(), today)
}

test "the serial has to rise once with a change, and stay without one" {
  changed = "1 TXT x\n2 PTR other."
  expect judge(7, original, original) is none and judge(8, changed, changed) is none
  expect judge(8, original, original) == :wrong_serial
  expect judge(each(6, 7, 9), changed, changed) == :wrong_serial
}

test "a line that would inherit another owner or TTL is noticed" {
  expect judge(
    8,
    each(" TXT x\n2 PTR other.", "1 5 TXT x\n2 60 PTR other."),
    "1 TXT x\n2 PTR other.",
  ) == :wrong_records
}

test "an unrelated host's record can't be overwritten, even if that was the plan" {
  changed = "1 TXT x\n2 PTR moved."
  expect judge(8, changed, changed) == :lost_pointer
}

test "another owner is noticed even if duplicates leave the set of records the same" {
  today = Date.of(2027, 1, 6) else panic("not a date")
  was = load(7, "1 TXT x\n2 PTR moved.\n TXT x\n2 TXT x")
  now = load(8, "1 TXT x\n TXT x\n2 TXT x")
  moved = Set.of([names.parse("moved.", none)])
  expect find_harm(was, now, now.records(), moved, Moves(), today) == :wrong_owner
}
