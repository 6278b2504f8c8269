// Refuses a zone's guessed name if the folder suggests that it's wrong. Under a wrong name, a host
// would move without its reverse record, and a second run couldn't mend that.
import addr { Addr }
import ./layouts { Layout }
import ./names { Name }
import ./reverse
import ./zones { Line, Refusal, Zone }

// `strangers` has the names in each old address's reverse records that no host there has.
pub fn check(found: [Zone], layout: Layout, strangers: Map<Addr, List<Name>>) {
  var reasons = Set<Text>()
  for zone in found {
    if zone.is_name_guessed and is_odd_reverse_name(zone.apex) and not is_aliased(found, zone) {
      reasons.add("{zone.file}: no address is in {zone.apex}, so is that its name? {advice}")
    }

    for file in files_in_doubt(zone, layout) {
      for line in zone.lines {
        if file != zone.file and file != line.file { continue }
        :address(address) = line.record.content else continue
        others = strangers.get(address) else continue
        other = others.first_where(name => may_be_named(line, zone, file, name)) else continue
        reasons.add("{file}: is its host {line.record.owner} really {other}? {advice}")
      }
    }
  }

  if not reasons.is_empty() { fail Refusal { reasons: reasons.keys() } }
}

const advice = "Name its zone with --origin"

// Whether the name seems meant for a reverse zone, and isn't a network's.
fn is_odd_reverse_name(apex: Name) -> Bool {
  labels = apex.labels()
  match labels {
    ["arpa", "in-addr", ..] =>
      labels[2..].any(label => { not is_number(label) and reverse.block_range(label) is none })
    ["arpa", "ip6", ..] => labels[2..].any(label => label.size > 1)
    ["arpa", ..] => false
    else => labels.has("in-addr") or "{apex}".contains("ip6.arpa") or labels.count(is_number) > 1
  }
}

fn is_number(label: Str) -> Bool { label.parse_digits(10) is not none }

// A classless zone can have any name, if CNAME records lead to it.
fn is_aliased(found: [Zone], zone: Zone) -> Bool {
  found.any(
    other => other.apex != zone.apex and other.lines.any(line => {
      line.record.content is :alias(target) and target.is_within(zone.apex)
    })
  )
}

// Returns the files that may hold another zone than they were read as: one that the zone was named
// after, and an included one that has the SOA record, and so could be a zone by itself.
fn files_in_doubt(zone: Zone, layout: Layout) -> List<Text> {
  var files = zone.lines.filter_map(line => {
    is_included_soa = line.record.content is :authority(_) and line.file != zone.file
    if is_included_soa and not layout.is_settled(line.file) { copy line.file } else { none }
  })

  if zone.is_name_guessed { files.push(zone.file) }
  files
}

// Whether the line's owner would be `other`, in a zone that the file could be named after.
fn may_be_named(line: Line, zone: Zone, file: Str, other: Name) -> Bool {
  relative = line.record.owner.key.strip_prefix(zone.apex.key) else return false
  other_apex = other.key.strip_suffix(relative) else return false
  [_, .., lowest, []] = other_apex.split('.').list() else return false
  (folder, base) = file.cut_last('/')

  // A provider may well call a customer's address acme.isp.net, so there one word isn't enough.
  wanted = if relative.is_empty() { dotted("{other}".trim_suffix(".")) } else { dotted(lowest) }
  dotted(base else folder).contains(wanted)
}

// Puts a dot on each side of each word.
fn dotted(words: [u8]) -> List<u8> {
  concat([".", words.lower_ascii().replace("-", ".").replace("_", "."), "."])
}
