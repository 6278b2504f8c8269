// Finds where an address's reverse record belongs, by the path that a lookup would take.
part views

import addr { Addr }
import ./config { View }
import ./listing { Unread }
import ./names { Name }
import ./records { Record }
import ./zones { Zone }

// A name in one of the zones, which is given by its position.
pub data Home { zone: Size, name: Name }

// Why none of the zones can hold an address's reverse record.
pub data NoHome { reason: Text }

// A zone for part of a /24, such as 64/26.2.0.192.in-addr.arpa (RFC 2317).
data Block { apex: Name, first: u8, last: u8 }

// Whether a server looks `name` up in the zone at `number`. That's the most specific zone that
// holds it, as long as no other is as specific, and it hasn't handed the name on. Nor may a zone
// that isn't read, such as a secondary, be more specific.
pub spec fn Directory.answers_for(self, number: Int, name: Name) -> Bool {
  zones = @zones
  0 <= number < zones.size
    and is_within(name, zones[number].apex)
    and (every other in 0..zones.size {
      if other != number and is_within(name, zones[other].apex) {
        zones[other].apex.key.size < zones[number].apex.key.size
      }
    })
    and (every hidden in @unread {
      if is_within(name, hidden.name) { hidden.name.key.size <= zones[number].apex.key.size }
    })
    and every line in zones[number].lines {
      not (hands_on(zones[number], line.record) and is_within(name, line.record.owner))
    }
}

spec fn is_within(name: Name, top: Name) -> Bool {
  top.key.size <= name.key.size and name.key[..top.key.size] == top.key
}

spec fn hands_on(zone: Zone, record: Record) -> Bool {
  record.content is :other(type_name, _)
    and (type_name == "DNAME" or type_name == "NS" and record.owner.key.size > zone.apex.key.size)
}

pub spec fn has_alias_at(zone: Zone, name: Name) -> Bool {
  any line in zone.lines {
    line.record.owner == name and line.record.content is :alias(_)
  }
}

// Whether the zone at `number` holds the name, and no other zone here is more specific.
spec fn is_closest(zones: [Zone], number: Int, name: Name) -> Bool {
  0 <= number < zones.size
    and is_within(name, zones[number].apex)
    and every other in 0..zones.size {
      if is_within(name, zones[other].apex) {
        zones[other].apex.key.size <= zones[number].apex.key.size
      }
    }
}

// Whether the zone has a CNAME record at the name, or delegates a whole network that it's in.
spec fn sends_on(zone: Zone, name: Name) -> Bool {
  has_alias_at(zone, name) or any line in zone.lines {
    line.record.content is :other("NS", _)
      and is_within(name, line.record.owner)
      and zone.apex.key.size < line.record.owner.key.size < name.key.size
  }
}

pub type Directory {
  pub readonly zones: [Zone],
  pub readonly unread: [Unread],
  unread_by_key: Map<List<u8>, Name>,
  by_apex: Map<List<u8>, List<Size>>,      // Several files may hold zones of one name.
  cuts: List<Map<List<u8>, Record>>,       // For each zone, the records that hand a name on.
  aliases: Map<Name, List<(Size, Name)>>,  // Each CNAME's zone and target, by its owner.
  blocks: Map<List<Text>, List<Block>>,    // These are listed under their /24's labels.
  by_view: ViewIndex?,                     // This is none unless the zones are in several views.
}
  claim every zone in @unread { @unread_by_key.has(zone.name.key) }
  claim every key, apex in @unread_by_key {
    apex.key == key and any zone in @unread { zone.name == apex }
  }
  claim lists_apexes(@by_apex, @zones)
  claim @cuts.size == @zones.size
    and every number in 0..@zones.size { lists_cuts(@cuts[number], @zones[number]) }
  claim lists_aliases(@aliases, @zones)

pub fn Directory.new(zones: [Zone], unread: [Unread] = []) -> Directory {
  claim identical(result.zones, zones) and identical(result.unread, unread)

  Directory {
    zones,
    unread,
    unread_by_key: Map.of(unread, zone => (copy zone.name.key, copy zone.name)),
    by_apex: index_apexes(zones),
    cuts: zones.map(index_cuts),
    aliases: index_aliases(zones),
    blocks: index_blocks(zones),
    by_view: index_views(zones, unread),
  }
}

spec fn lists_apexes(by_apex: Map<List<u8>, List<Size>>, zones: [Zone]) -> Bool {
  (every number in 0..zones.size {
    by_apex.get(zones[number].apex.key) is some(numbers) and numbers.has(number)
  })
    and every key, numbers in by_apex {
      numbers.size > 0
        and (numbers.size == 1 or numbers[0] != numbers[1])
        and every number in numbers { number < zones.size and zones[number].apex.key == key }
    }
}

fn index_apexes(zones: [Zone]) -> Map<List<u8>, List<Size>> {
  claim lists_apexes(result, zones)

  var by_apex = Map<List<u8>, List<Size>>()
  for number, zone in zones {
    invariant lists_apexes(by_apex, zones[..number])

    by_apex.get_or_insert(zone.apex.key, []).push(number)
  }

  by_apex
}

spec fn lists_cuts(cuts: Map<List<u8>, Record>, zone: Zone) -> Bool {
  (every line in zone.lines {
    if hands_on(zone, line.record) { cuts.has(line.record.owner.key) }
  })
    and every key, cut in cuts {
      cut.owner.key == key and hands_on(zone, cut) and any line in zone.lines { line.record == cut }
    }
}

fn index_cuts(zone: Zone) -> Map<List<u8>, Record> {
  claim lists_cuts(result, zone)

  var cuts = Map<List<u8>, Record>()
  for line in zone.lines {
    owner = line.record.owner
    match line.record.content {
      :other("NS", _) if owner.key.size > zone.apex.key.size => cuts[owner.key] = line.record
      :other("DNAME", _) => cuts[owner.key] = line.record
      else => {}
    }
  }

  cuts
}

spec fn is_listed(aliases: Map<Name, List<(Size, Name)>>, number: Int, owner: Name) -> Bool {
  aliases.get(owner) is some(listed) and any alias in listed { alias.0 == number }
}

spec fn lists_aliases(aliases: Map<Name, List<(Size, Name)>>, zones: [Zone]) -> Bool {
  (every number, zone in zones {
    every line in zone.lines {
      if line.record.content is :alias(_) { is_listed(aliases, number, line.record.owner) }
    }
  })
    and every owner, listed in aliases {
      every alias in listed { alias.0 < zones.size and has_alias_at(zones[alias.0], owner) }
    }
}

fn index_aliases(zones: [Zone]) -> Map<Name, List<(Size, Name)>> {
  claim lists_aliases(result, zones)

  var aliases = Map<Name, List<(Size, Name)>>()
  for number, zone in zones {
    for line in zone.lines {
      :alias(target) = line.record.content else continue
      aliases.get_or_insert(line.record.owner, []).push((number, target))
    }
  }

  aliases
}

fn index_blocks(zones: [Zone]) -> Map<List<Text>, List<Block>> {
  var blocks = Map<List<Text>, List<Block>>()
  for zone in zones {
    labels = zone.apex.labels()
    if labels.size == 6 and block_range(labels[5]) is some((first, last)) {
      blocks.get_or_insert(labels[..5], []).push(Block { apex: zone.apex, first, last })
    }
  }

  blocks
}

// Returns where a lookup of the address ends up, after any CNAME records (RFC 2317).
pub fn Directory.home(self, address: Addr) -> Home {
  // A record that's put there is found: no other zone, delegation or CNAME record hides it.
  claim if succeeds {
    @answers_for(result.zone, result.name) and not has_alias_at(@zones[result.zone], result.name)
  }

  // It's the address's own name, wherever that will do.
  claim every number in 0..@zones.size {
    if @answers_for(number, plain_name(address))
        and not has_alias_at(@zones[number], plain_name(address)) {
      succeeds and result.zone == number and result.name == plain_name(address)
    }
  }

  // It's only another name if each of the closest zones here sends the lookup on.
  claim every number in 0..@zones.size {
    if succeeds
        and result.name != plain_name(address)
        and is_closest(@zones, number, plain_name(address)) {
      sends_on(@zones[number], plain_name(address))
    }
  }

  var name = plain_name(address), seen = Set<Name>()
  _ = @zone_of(name) catch e { name = @reachable_block_name(address) else fail e }

  while not seen.has(name) {
    invariant every number in 0..@zones.size {
      if @answers_for(number, plain_name(address))
          and not has_alias_at(@zones[number], plain_name(address)) {
        name == plain_name(address) and seen.is_empty()
      }
    }

    seen.add(name)
    zone = @zone_of(name)
    name = @alias_in(zone, name) else return Home { zone, name }
  }

  fail NoHome { reason: "the CNAME records at {name} form a loop" }
}

// Returns the address's name in the smallest block that no zone here keeps a lookup from.
fn Directory.reachable_block_name(self, address: Addr) -> Name? {
  claim every number in 0..@zones.size {
    if result is not none and is_closest(@zones, number, plain_name(address)) {
      sends_on(@zones[number], plain_name(address))
    }
  }

  name = plain_name(address)
  in_blocks = @names_in_blocks(address)
  size = longest_prefix(@by_apex, name.key) else return in_blocks.first()
  numbers = @by_apex[name.key[..size]]
  prove every number in 0..@zones.size {
    if is_closest(@zones, number, name) { numbers.has(number) }
  } by {
    prove is_within(name, @zones[numbers[0]].apex)
    prove @zones[number].apex.key == name.key[..size]
  }

  in_blocks.first_where(target => numbers.all(number => @may_lead_to(number, name, target)))
}

// If the /24 is kept elsewhere, its CNAME records are taken to lead to a block in the usual way.
fn Directory.may_lead_to(self, zone: Size, name: Name, target: Name) -> Bool {
  require zone < @zones.size
  claim if result { sends_on(@zones[zone], name) }

  cut = longest_prefix(@cuts[zone], name.key) else return @alias_in(zone, name) == target
  cut < name.key.size and @cuts[zone][name.key[..cut]].content is :other("NS", _)
}

pub fn Directory.home_if_any(self, address: Addr) -> Home? {
  @home(address) catch _ { none }
}

// Returns every name under which some zone may hold a reverse record for the address.
pub fn Directory.names_of(self, address: Addr) -> List<Name> {
  claim result.has(plain_name(address))

  // Only a CNAME record or a classless zone gives an address a second name.
  claim if @names_in_blocks(address).is_empty()
      and every zone in @zones { not has_alias_at(zone, plain_name(address)) } {
    result == [plain_name(address)]
  }

  var found: List<Name> = [plain_name(address)] + @names_in_blocks(address), done = 0
  while done < found.size {
    if @aliases.get(found[done]) is some(aliases) {
      for (_, target) in aliases { _ = found.push_unique(target) }
    }

    done += 1
  }

  found
}

// Returns the address's name in each block that covers it, from the smallest block up.
fn Directory.names_in_blocks(self, address: Addr) -> List<Name> {
  :v4(bits) = address else return []
  if @blocks.is_empty() { return [] }
  blocks = @blocks.get(plain_name(address).labels()[..5]) else return []
  octet = bits % 256
  blocks
    .filter(block => block.first <= octet <= block.last)
    .sorted_by(block => block.last - block.first)
    .map(block => names.parse("{octet}", block.apex) catch _ { panic("a number is a name") })
}

// Reads a label such as 64/26, 64-26 or 64-127. After a hyphen, the number is the last address if
// that makes a whole subnet, and otherwise a prefix length if that does.
pub fn block_range(label: Str) -> (u8, u8)? {
  at = try label.bytes.find_where(byte => byte is '/' | '-')
  first = try u8.of(try label[..at].parse_digits(10))
  second = try u8.of(try label[at + 1..].parse_digits(10))
  is_range = label[at] == '-' and first <= second
  if is_range and is_subnet(first, Int(second) - first + 1) { return (first, second) }

  if 24 <= second <= 32 {
    size: Int = 1 << (32 - Int(second))
    if is_subnet(first, size) { return (first, u8(size - 1 + first)) }
  }

  if is_range { (first, second) } else { none }
}

fn is_subnet(first: Int, size: Int) -> Bool { 256 % size == 0 and first % size == 0 }

fn Directory.zone_of(self, name: Name) -> Size {
  claim if succeeds { @answers_for(result, name) }
  claim every number in 0..@zones.size {
    if @answers_for(number, name) { succeeds and result == number }
  }

  size = longest_prefix(@by_apex, name.key) else fail NoHome { reason: "no zone here holds {name}" }
  numbers = @by_apex[name.key[..size]]
  [zone] = numbers else fail NoHome {
    reason: "{numbers.map(number => @zones[number].file).join(" and ")} both hold {name}",
  }

  if longest_prefix(@unread_by_key, name.key) is some(closest) and closest > size {
    apex = @unread_by_key[name.key[..closest]]
    fail NoHome { reason: "{name} is in {apex}, which is a secondary or a skipped zone" }
  }

  if longest_prefix(@cuts[zone], name.key) is some(cut) {
    fail NoHome {
      reason: "{@zones[zone].file} hands {@cuts[zone][name.key[..cut]].owner} to another zone",
    }
  }

  zone
}

fn Directory.alias_in(self, zone: Size, name: Name) -> Name? {
  require zone < @zones.size
  claim (result is not none) == has_alias_at(@zones[zone], name)

  aliases = try @aliases.get(name)
  (try aliases.first_where(alias => alias.0 == zone)).1
}

// Returns the size of the longest start of `key` that's in the map. For names, that's the most
// specific one that holds the name.
fn longest_prefix<V>(by_key: Map<List<u8>, V>, key: [u8]) -> Size? {
  claim if result is some(size) { size <= key.size and by_key.has(key[..size]) }
  claim every size in 0..=key.size {
    if by_key.has(key[..size]) { result is some(chosen) and chosen >= size }
  }

  for size in reverse 0..key.size + 1 {
    if by_key.has(key[..size]) { return size }
  }

  none
}

fn plain_name(address: Addr) -> Name {
  names.parse_full(address.reverse_dns_name()) else panic("a reverse name is well formed")
}
