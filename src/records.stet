// What a record means to a name server, however it was written.
import addr { Addr }
import ./names { Name }

pub data Record { owner: Name, ttl: u32, content: Content }

pub type Content =
  | address(Addr)          // A or AAAA
  | pointer(Name)          // PTR
  | alias(Name)            // CNAME
  | authority(Text)        // SOA, without its serial
  | other(Text, List<u8>)  // The type, and the data's words

// An unknown type is refused, since it's most often an owner that was indented by accident.
const types = Set.of(
  """
    A AAAA A6 AFSDB ALIAS AMTRELAY ANAME APL ATMA AVC BRID CAA CDNSKEY CDS CERT CLA CNAME CSYNC
    DHCID DLV DNAME DNSKEY DOA DS DSYNC EID EUI48 EUI64 GID GPOS HHIT HINFO HIP HTTPS IPN IPSECKEY
    ISDN KEY KX L32 L64 LOC LP LUA MB MD MF MG MINFO MR MX NAPTR NID NIMLOC NINFO NS NSAP NSAP-PTR
    NSEC NSEC3 NSEC3PARAM NULL NXT OPENPGPKEY PTR PX RESINFO RKEY RP RRSIG RT SIG SINK SMIMEA SOA
    SPF SRV SSHFP SVCB TA TALINK TLSA TXT UID UINFO UNSPEC URI WALLET WKS X25 ZONEMD
    """.words()
    .map(word => "{word}")
)

// Returns the usual name of the type that `word` spells, which may be by number (RFC 3597).
pub fn parse_type(word: [u8]) -> Text? {
  name = word.upper_ascii().utf8_lossy()
  if types.has(name) { return name }
  digits = try name.strip_prefix("TYPE")
  numbered_type(try u16.of(try digits.parse_digits(10))) else name
}

// The types that a move depends on.
table numbered_type(number: u16) -> Str? {
  1    => "A"
  2    => "NS"
  5    => "CNAME"
  6    => "SOA"
  12   => "PTR"
  28   => "AAAA"
  39   => "DNAME"
  else => none
}

pub fn is_class(word: [u8]) -> Bool {
  ["IN", "CH", "HS", "CLASS1"].any(class => word.equals_no_case_ascii(class))
}

// Reads a number of seconds, or a time with units such as 1h30m.
pub fn parse_ttl(word: [u8]) -> u32? {
  if word.parse_digits(10) is some(seconds) { return u32.of(seconds) }
  if word.is_empty() { return none }

  var total: u32 = 0, rest = word
  while not rest.is_empty() {
    unit_at = try rest.find_where(byte => not byte.is_digit())
    count = try u32.of(try rest[..unit_at].parse_digits(10))
    total = try u32.of(Int(total) + Int(count) * try seconds_in(rest[unit_at].lower_ascii()))
    rest = rest[unit_at + 1..]
  }

  total
}

table seconds_in(unit: u8) -> Int? {
  's'  => 1
  'm'  => 60
  'h'  => 3600
  'd'  => 86_400
  'w'  => 604_800
  else => none
}

test "a TTL is seconds, or counts with units" {
  expect parse_ttl("300") == 300 and parse_ttl("1H30m") == 5400 and parse_ttl("1w1d1s") == 691_201
  expect parse_ttl(each("", "h", "1x", "1h5", "4294967296", "9999w")) is none
}

test "a type has one name" {
  expect parse_type("aaaa") == "AAAA" and parse_type("type12") == "PTR"
  expect parse_type("TYPE65534") == "TYPE65534"
  expect parse_type(each("www", "TYPE", "TYPE65536")) is none
}
