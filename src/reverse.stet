// Finds where an address's reverse record belongs, by the path that a lookup would take.
import addr { Addr }
import ./names { Name }
import ./zones { Zone }

// A name in one of the zones, which is given by its position.
pub data Home { zone: Size, name: Name }

// Why none of the zones can hold an address's reverse record.
pub data NoHome { reason: Text }

// A zone for part of a /24, such as 64/26.2.0.192.in-addr.arpa (RFC 2317).
data Block { apex: Name, first: u8, last: u8 }

pub type Directory {
  by_apex: Map<List<u8>, List<Size>> = Map(),  // Several files may each hold a view of one zone.
  files: List<Text> = [],
  cuts: List<Map<List<u8>, Name>> = [],  // For each zone, the names that it hands to another.
  aliases: Map<Name, List<(Size, Name)>> = Map(),  // Each CNAME's zone and target, by its owner.
  blocks: Map<List<Text>, List<Block>> = Map(),  // These are listed under their /24's labels.
}

pub fn Directory.new(zones: [Zone]) -> Directory {
  var directory = Directory {}
  for number, zone in zones {
    var cuts = Map<List<u8>, Name>()
    for line in zone.lines {
      owner = line.record.owner
      match line.record.content {
        :alias(target) => directory.aliases.get_or_insert(owner, []).push((number, target))
        :other("NS", _) if owner.key.size > zone.apex.key.size => cuts[owner.key] = owner
        :other("DNAME", _) => cuts[owner.key] = owner
        else => {}
      }
    }

    directory.by_apex.get_or_insert(zone.apex.key, []).push(number)
    directory.files.push(zone.file)
    directory.cuts.push(cuts)
    labels = zone.apex.labels()
    if labels.size == 6 and block_range(labels[5]) is some((first, last)) {
      directory.blocks.get_or_insert(labels[..5], []).push(Block { apex: zone.apex, first, last })
    }
  }

  directory
}

// Returns where a lookup of the address ends up, after any CNAME records (RFC 2317).
pub fn Directory.home(self, address: Addr) -> Home {
  var name = plain_name(address), seen = Set<Name>()

  // If the /24 is kept elsewhere, its CNAME records are taken to lead to the block in the usual
  // way.
  _ = @zone_of(name) catch e { name = @names_in_blocks(address).first() else fail e }

  while not seen.has(name) {
    seen.add(name)
    zone = @zone_of(name)
    name = @alias_in(zone, name) else return Home { zone, name }
  }

  fail NoHome { reason: "the CNAME records at {name} form a loop" }
}

// Returns every name under which some zone may hold a reverse record for the address.
pub fn Directory.names_of(self, address: Addr) -> List<Name> {
  var found: List<Name> = [plain_name(address)] + @names_in_blocks(address), done = 0
  while done < found.size {
    if @aliases.get(found[done]) is some(aliases) {
      for (_, target) in aliases { _ = found.push_unique(target) }
    }

    done += 1
  }

  found
}

// Returns the address's name in each block that covers it, from the smallest block up.
fn Directory.names_in_blocks(self, address: Addr) -> List<Name> {
  :v4(bits) = address else return []
  blocks = @blocks.get(plain_name(address).labels()[..5]) else return []
  octet = bits % 256
  blocks
    .filter(block => block.first <= octet <= block.last)
    .sorted_by(block => block.last - block.first)
    .map(block => names.parse("{octet}", block.apex) catch _ { panic("a number is a name") })
}

// Reads a label such as 64/26, 64-26 or 64-127. After a hyphen, the number is the last address if
// that makes a whole subnet, and otherwise a prefix length if that does.
fn block_range(label: Str) -> (u8, u8)? {
  at = try label.bytes.find_where(byte => byte is '/' | '-')
  first = try u8.of(try label[..at].parse_digits(10))
  second = try u8.of(try label[at + 1..].parse_digits(10))
  is_range = label[at] == '-' and first <= second
  if is_range and is_subnet(first, Int(second) - first + 1) { return (first, second) }

  if 24 <= second <= 32 {
    size: Int = 1 << (32 - Int(second))
    if is_subnet(first, size) { return (first, u8(size - 1 + first)) }
  }

  if is_range { (first, second) } else { none }
}

fn is_subnet(first: Int, size: Int) -> Bool { 256 % size == 0 and first % size == 0 }

fn Directory.zone_of(self, name: Name) -> Size {
  size = longest_prefix(@by_apex, name.key) else fail NoHome { reason: "no zone here holds {name}" }
  views = @by_apex[name.key[..size]]
  [zone] = views
    else fail NoHome { reason: "{views.map(view => @files[view]).join(" and ")} both hold {name}" }

  if longest_prefix(@cuts[zone], name.key) is some(cut) {
    fail NoHome { reason: "{@files[zone]} hands {@cuts[zone][name.key[..cut]]} to another zone" }
  }

  zone
}

fn Directory.alias_in(self, zone: Size, name: Name) -> Name? {
  aliases = try @aliases.get(name)
  (try aliases.first_where(alias => alias.0 == zone)).1
}

// Returns the size of the longest start of `key` that's in the map. For names, that's the most
// specific one that holds the name.
fn longest_prefix<V>(by_key: Map<List<u8>, V>, key: [u8]) -> Size? {
  claim if result is some(size) { size <= key.size and by_key.has(key[..size]) }
  claim every size in 0..=key.size {
    if by_key.has(key[..size]) { result is some(chosen) and chosen >= size }
  }

  for size in reverse 0..key.size + 1 {
    if by_key.has(key[..size]) { return size }
  }

  none
}

fn plain_name(address: Addr) -> Name {
  names.parse_full(address.reverse_dns_name()) else panic("a reverse name is well formed")
}
