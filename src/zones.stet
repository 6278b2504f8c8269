// Reads a zone as a name server would, and keeps where each record came from.
import addr
import ./config { View }
import ./generate
import ./includes { Search }
import ./names { Name }
import ./records { Content, Record }
import ./syntax { Entry, Mistake, Span }

// Each file's contents, by its name in the folder.
pub type Files = Map<Text, List<u8>>

// `sources` has `file` and all that it includes, each with the positions of its lines.
pub data Zone {
  file: Text,
  sources: Map<Text, List<Size>>,
  apex: Name,
  serial: u32,
  lines: List<Line>,
  last_origin: Name,  // This and the next are what's in force at the end of `file`.
  last_default_ttl: u32?,
  is_name_guessed: Bool = false,  // Whether it was read under a name that came from its file's.
  is_shared: Bool = false,        // Whether `file` is part of another listed zone too.
  views: Set<View> = Set(),       // Those of the server's list that have it.
}

// A record, with where and how it's written.
pub data Line {
  record: Record,
  file: Text,
  number: Int,
  span: Span,
  owner_span: Span,    // This is empty if the owner is inherited.
  fields_start: Size,  // Where the first word after the owner is.
  ttl_span: Span,      // This is empty, at `fields_start`, if the TTL is inherited or generated.
  value_span: Span,    // The serial of an SOA record, and otherwise the last word.
  comments: List<Span>,
  states_ttl: Bool,
  // The position of the line whose owner this one would inherit, which may be in an including file.
  above: Size?,
  origin: Name,
  // While this is none, a line with no TTL inherits the last one that was stated.
  default_ttl: u32?,
  is_generated: Bool = false,  // Whether it's one of the many records of a $GENERATE line.
}

pub fn Line.states_owner(self) -> Bool { @owner_span.end > @owner_span.start }

pub fn Line.place(self) -> Text { "{@file}:{@number}" }

pub fn Zone.records(self) -> Set<Record> { Set.of(@lines.map(line => line.record)) }

// Why nothing may be changed, with a line for each reason.
pub data Refusal { reasons: List<Text> }

pub fn refusal(take reason: Text) -> Refusal { Refusal { reasons: [reason] } }

// What a line takes from those above it.
data Scope { origin: Name?, owner: Name? = none, above: Size? = none }

data Reader {
  search: Search,
  stops_at_authority: Bool = false,
  open_files: List<Text> = [],
  sources: Map<Text, List<Size>> = Map(),
  lines: List<Line> = [],
  authority: (Name, u32)? = none,  // The SOA record's owner and serial.
  default_ttl: u32? = none,
  last_ttl: u32? = none,
}

// Reads the zone in `file`, starting with `origin`, if that's known.
pub fn load(files: Files, file: Str, take origin: Name?, search: Search = Search {}) -> Zone {
  var reader = Reader { search }
  var scope = Scope { origin }
  reader.read_file(files, file, edit scope)
  (apex, serial) = reader.authority else fail refusal("{file}: there's no SOA record")
  Zone {
    file,
    sources: take reader.sources,
    apex,
    serial,
    lines: take reader.lines,
    last_origin: scope.origin else apex,
    last_default_ttl: reader.default_ttl,
  }
}

// Returns the zone's name if its SOA line gives it, in any of its files, whatever the first origin.
pub fn stated_name(files: Files, file: Str, search: Search) -> Name? {
  // The lines above the SOA line may have relative names, which can't be read without some origin.
  // If the SOA record's owner comes out within this one, then it's relative too, and names nothing.
  unknown = names.unknown_origin()
  var reader = Reader { search, stops_at_authority: true }, scope = Scope { origin: unknown }

  // A mistake is reported when the zone itself is read.
  reader.read_file(files, file, edit scope) catch _ {}
  (apex, _) = try reader.authority
  if apex.is_within(unknown) { none } else { apex }
}

fn Reader.read_file(edit self, files: Files, file: Str, edit scope: Scope) {
  bytes = files[file]
  _ = @sources.get_or_insert(file, [])
  @open_files.push(file)
  {
    for entry in syntax.entries(bytes) {
      if @stops_at_authority and @authority is not none { break }
      if bytes[entry.span.start] == '$' {
        @read_directive(files, file, entry, edit scope)
      } else {
        @read_record(file, bytes, entry, edit scope)
      }
    }
  } catch Mistake(e) {
    fail refusal("{file}:{e.line_number}: {e.message}")
  }

  _ = @open_files.pop()
}

fn Reader.read_directive(edit self, files: Files, file: Str, entry: Entry, edit scope: Scope) {
  words = entry.words.map(word => word.of(files[file]))
  match (words[0].upper_ascii().utf8_lossy(), words.size) {
    ("$ORIGIN", 2) => scope.origin = read_name(entry, words[1], scope.origin)
    ("$TTL", 2) => @default_ttl = read_ttl(entry, words[1])
    ("$GENERATE", 5..=7) => @read_generated(file, entry, words, scope)
    ("$INCLUDE", 2 | 3) => {
      included = includes.resolve(files, file, words[1], @search)
        else fail mistake(entry, "{words[1].utf8_lossy()} isn't among the folder's files")
      if @open_files.has(included) { fail mistake(entry, "{included} includes itself") }

      // As in BIND, the file starts with this origin and owner, and can't change them for us.
      var inner = copy scope
      if words.get(2) is some(word) { inner.origin = read_name(entry, word, scope.origin) }
      @read_file(files, included, edit inner)
    }
    else => fail mistake(entry, "this {words[0].utf8_lossy()} line isn't understood")
  }
}

// Reads each record that the line stands for, as if it had been written out.
fn Reader.read_generated(edit self, file: Str, entry: Entry, words: [[u8]], scope: Scope) {
  // However the line is written, and even if it's refused, it can't fill the memory with records.
  claim @lines.size <= old @lines.size + 1_000_000

  range = generate.parse_range(words[1]) else fail mistake(entry, "the range isn't understood")
  count = range.count()
  if count > generate.max_records {
    limit = generate.max_records.with_commas()
    fail mistake(entry, "the range stands for more than {limit} records")
  }

  template = concat([joined(words[2..words.size - 1]), " ", syntax.unquoted(words[words.size - 1])])
  var inner = copy scope
  for done in 0..count {
    invariant @lines.size == old @lines.size + done

    counter = range.first + done * range.step
    text =
      generate.expand(template, counter) else fail mistake(entry, "a modifier isn't understood")
    {
      [written] = syntax.entries(text) else fail mistake(entry, "this isn't one record")
      @read_record(file, text, written, edit inner)
    } catch e {
      fail mistake(entry, e.message)
    }

    edit line = @lines[@lines.size - 1]
    if line.record.content is :authority(_) { fail mistake(entry, "an SOA can't be generated") }
    line = Line {
      ..line,
      number: entry.line_number,
      span: entry.span,
      owner_span: entry.words[2],
      fields_start: entry.words[3].start,
      ttl_span: entry.words[3].empty_start(),
      value_span: entry.words[words.size - 1],
      comments: entry.comments,
      is_generated: true,
    }
  }
}

fn Reader.read_record(edit self, file: Str, bytes: [u8], entry: Entry, edit scope: Scope) {
  claim @lines.size == old @lines.size + Int(succeeds)

  states_owner = entry.words[0].start == entry.span.start
  if states_owner {
    scope.owner = read_name(entry, entry.words[0].of(bytes), scope.origin)
  }

  owner = scope.owner else fail mistake(entry, "there's no owner above this line to inherit")

  fields = entry.words[if states_owner { 1 } else { 0 }..]
  (stated_ttl, ttl_span, type_name, values) = read_fields(entry, bytes, fields)
  words = values.map(value => value.of(bytes))

  // This comes before the origin is asked for, since a mistake here may be why there's none.
  if type_name == "SOA" { @read_authority(entry, owner, stated_ttl, words) }
  origin =
    scope.origin else fail mistake(entry, "the zone's name isn't known. Name it with --origin")
  content = read_content(entry, type_name, words, origin)

  if stated_ttl is not none { @last_ttl = stated_ttl }
  ttl = stated_ttl
    else @default_ttl
    else @last_ttl
    else fail mistake(entry, "there's no TTL above this line to inherit")

  @lines.push(Line {
    record: Record { owner, ttl, content },
    file,
    number: entry.line_number,
    span: entry.span,
    owner_span: if states_owner { entry.words[0] } else { entry.span.empty_start() },
    fields_start: fields[0].start,
    ttl_span,
    value_span: if content is :authority(_) { values[2] } else { fields[fields.size - 1] },
    comments: entry.comments,
    states_ttl: stated_ttl is not none,
    above: scope.above,
    origin,
    default_ttl: @default_ttl,
  })

  scope.above = @lines.size - 1
  @sources[file].push(@lines.size - 1)
}

fn Reader.read_authority(edit self, entry: Entry, owner: Name, ttl: u32?, words: [[u8]]) {
  if words.size != 7 { fail wrong_field_count(entry, "SOA") }
  if @authority is not none { fail mistake(entry, "this is the zone's second SOA record") }
  serial = parse_serial(words[2]) else fail mistake(entry, "the serial isn't from 0 to 4294967295")
  @authority = (copy owner, serial)

  // As in BIND, the SOA's last field is the default in a zone that hasn't given any TTL.
  if (ttl else @default_ttl else @last_ttl) is none { @default_ttl = read_ttl(entry, words[6]) }
}

fn parse_serial(word: [u8]) -> u32? { u32.of(try word.parse_digits(10)) }

// Returns the TTL if there's one, its place, the type and the words after it. The TTL and the class
// may come in either order.
fn read_fields(entry: Entry, bytes: [u8], fields: [Span]) -> (u32?, Span, Text, List<Span>) {
  var ttl: u32? = none, ttl_span: Span? = none
  for at, field in fields {
    word = field.of(bytes)
    if word[0].is_digit() and ttl is none {
      ttl = read_ttl(entry, word)
      ttl_span = field
    } else if not records.is_class(word) {
      type_name =
        records.parse_type(word) else fail mistake(entry, "{word.utf8_lossy()} isn't a record type")
      return (ttl, ttl_span else fields[0].empty_start(), type_name, copy fields[at + 1..])
    }
  }

  fail mistake(entry, "the record has no type")
}

fn read_content(entry: Entry, type_name: Str, words: [[u8]], origin: Name) -> Content {
  match (type_name, words.size) {
    ("A" | "AAAA", 1) => {
      if addr.parse(words[0]) is some(address) and (address is :v4(_)) == (type_name == "A") {
        return :address(address)
      }

      fail mistake(entry, "{words[0].utf8_lossy()} isn't an address for an {type_name} record")
    }
    ("PTR", 1) => :pointer(read_name(entry, words[0], origin))
    ("CNAME", 1) => :alias(read_name(entry, words[0], origin))
    ("SOA", 7) => :authority((joined(words[..2]) + [' '] + joined(words[3..])).utf8_lossy())
    ("A" | "AAAA" | "PTR" | "CNAME" | "SOA", _) => fail wrong_field_count(entry, type_name)
    else => :other(type_name, joined(words))
  }
}

fn joined(words: [[u8]]) -> List<u8> {
  var all = List<u8>()
  for word in words {
    if not all.is_empty() { all.push(' ') }
    all.extend(word)
  }

  all
}

fn read_name(entry: Entry, word: [u8], origin: read Name?) -> Name {
  names.parse(syntax.unquoted(word), origin) catch e {
    fail mistake(entry, "{word.utf8_lossy()} {e.message}")
  }
}

fn read_ttl(entry: Entry, word: [u8]) -> u32 {
  records.parse_ttl(word) else fail mistake(entry, "{word.utf8_lossy()} isn't a TTL")
}

fn wrong_field_count(entry: Entry, type_name: Str) -> Mistake {
  mistake(entry, "the {type_name} record has the wrong number of fields")
}

fn mistake(entry: Entry, take message: Text) -> Mistake {
  Mistake { line_number: entry.line_number, message }
}
