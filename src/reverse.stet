// Finds where an address's reverse record belongs, by the path that a lookup would take.
import addr { Addr }
import ./names { Name }
import ./zones { Zone }

// A name in one of the zones, which is given by its position.
pub data Home { zone: Size, name: Name }

// Why none of the zones can hold an address's reverse record.
pub data NoHome { reason: Text }

pub type Directory {
  by_apex: Map<List<u8>, List<Size>> = Map(),  // Several files may each hold a view of one zone.
  files: List<Text> = [],
  cuts: List<Map<List<u8>, Name>> = [],  // For each zone, the names that it hands to another.
  aliases: Map<Name, List<(Size, Name)>> = Map(),  // Each CNAME's zone and target, by its owner.
}

pub fn Directory.new(zones: [Zone]) -> Directory {
  var directory = Directory {}
  for number, zone in zones {
    var cuts = Map<List<u8>, Name>()
    for line in zone.lines {
      owner = line.record.owner
      match line.record.content {
        :alias(target) => directory.aliases.get_or_insert(owner, []).push((number, target))
        :other("NS", _) if owner.key.size > zone.apex.key.size => cuts[owner.key] = owner
        :other("DNAME", _) => cuts[owner.key] = owner
        else => {}
      }
    }

    directory.by_apex.get_or_insert(zone.apex.key, []).push(number)
    directory.files.push(zone.file)
    directory.cuts.push(cuts)
  }

  directory
}

// Returns where a lookup of the address ends up, after any CNAME records (RFC 2317).
pub fn Directory.home(self, address: Addr) -> Home {
  var name = plain_name(address), seen = Set<Name>()
  while not seen.has(name) {
    seen.add(name)
    zone = @zone_of(name)
    name = @alias_in(zone, name) else return Home { zone, name }
  }

  fail NoHome { reason: "the CNAME records at {name} form a loop" }
}

// Returns every name under which some zone may hold a reverse record for the address.
pub fn Directory.names_of(self, address: Addr) -> List<Name> {
  var found: List<Name> = [plain_name(address)], done = 0
  while done < found.size {
    if @aliases.get(found[done]) is some(aliases) {
      for (_, target) in aliases { _ = found.push_unique(target) }
    }

    done += 1
  }

  found
}

fn Directory.zone_of(self, name: Name) -> Size {
  size = longest_prefix(@by_apex, name.key) else fail NoHome { reason: "no zone here holds {name}" }
  views = @by_apex[name.key[..size]]
  [zone] = views
    else fail NoHome { reason: "{views.map(view => @files[view]).join(" and ")} both hold {name}" }

  if longest_prefix(@cuts[zone], name.key) is some(cut) {
    fail NoHome { reason: "{@files[zone]} hands {@cuts[zone][name.key[..cut]]} to another zone" }
  }

  zone
}

fn Directory.alias_in(self, zone: Size, name: Name) -> Name? {
  aliases = try @aliases.get(name)
  (try aliases.first_where(alias => alias.0 == zone)).1
}

// Returns the size of the longest start of `key` that's in the map. For names, that's the most
// specific one that holds the name.
fn longest_prefix<V>(by_key: Map<List<u8>, V>, key: [u8]) -> Size? {
  claim if result is some(size) { size <= key.size and by_key.has(key[..size]) }
  claim every size in 0..=key.size {
    if by_key.has(key[..size]) { result is some(chosen) and chosen >= size }
  }

  for size in reverse 0..key.size + 1 {
    if by_key.has(key[..size]) { return size }
  }

  none
}

fn plain_name(address: Addr) -> Name {
  names.parse_full(address.reverse_dns_name()) else panic("a reverse name is well formed")
}
