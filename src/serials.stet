// Chooses a changed zone's next serial.
import time { Date }

// Whether a secondary server that has `was` fetches the zone again when it sees `now` (RFC 1982).
pub spec fn looks_newer(now: Int, was: Int) -> Bool {
  0 < now - was < 1 << 31 or was - now > 1 << 31
}

// The one serial that follows `was`. One such as 2026113002 catches up with today's date, if other
// servers would take that for newer. Any other goes up by one, and the largest wraps to 1.
pub spec fn risen_once(was: Int, today: Date) -> Int {
  if was == 4294967295 { return 1 }
  dated = ((today.year * 100 + today.month) * 100 + today.day) * 100
  if reads_as_date(was) and was < dated <= 4294967295 and looks_newer(dated, was) { return dated }
  was + 1
}

// Whether the serial is YYYYMMDDnn, for a day since 1990.
spec fn reads_as_date(serial: Int) -> Bool {
  1990_01_01_00 <= serial <= 4294967295
    and Date.of(serial / 1_000_000, serial % 1_000_000 / 10_000, serial % 10_000 / 100) is not none
}

pub fn next(serial: u32, today: Date) -> u32 {
  claim result == risen_once(serial, today)
  claim looks_newer(result, serial)
  claim if serial < u32.max_value() { result > serial }

  // This skips 0, which some servers treat specially.
  if serial == u32.max_value() { return 1 }

  first_of_today = today.year * 1_000_000 + today.month * 10_000 + today.day * 100
  if is_dated(serial) and u32.of(first_of_today) is some(dated) {
    if 0 < Int(dated) - serial < 1 << 31 { return dated }
  }

  serial + 1
}

// A Unix time doesn't pass for a date until it reaches 1990010100, in 2033.
fn is_dated(serial: Int) -> Bool {
  year = serial / 1_000_000
  year >= 1990 and Date.of(year, serial / 10_000 % 100, serial / 100 % 100) is not none
}

fn next_on(serial: u32, day: Str) -> u32 { next(serial, Date.parse(day) else panic("not a date")) }

test "a dated serial catches up with today, and never goes back" {
  expect next_on(2019113007, "2027-01-06") == 2027010600
  expect next_on(2027010600, "2027-01-06") == 2027010601
  expect next_on(2027010699, "2027-01-06") == 2027010700
  expect next_on(2031010100, "2027-01-06") == 2031010101
  expect next_on(2019113007, each("4200-01-01", "9999-01-01")) == 2019113008
}

test "any other serial goes up by one" {
  serial: u32 = each(0, 41, 1701011200, 2019133007, 4294967294)
  expect next_on(serial, "2027-01-06") == serial + 1
  expect next_on(4294967295, "2027-01-06") == 1
}
