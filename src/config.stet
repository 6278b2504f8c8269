// Finds the zones in the name server's list, which is a named.conf and all that it includes.
import ./includes
import ./names { Name }
import ./statements { Part }
import ./zones { Refusal, refusal }

// A word of the list, with the file and line that it's on. A file's path has been tidied.
pub data Mention { place: Text, word: Text }

// The top of the list counts as a view.
pub type View = top | named(Text)

View is Shown {
  fn text(self) -> Text {
    if self is :named(name) { "view {name}" } else { "the top of the list" }
  }
}

// A zone of the class IN.
pub data Entry {
  place: Text,
  view: View,
  name: Name,
  type_name: Mention? = none,
  file: Mention? = none,
  in_view: Mention? = none,
}

pub type Kind = primary | secondary | hint | redirect | other

pub fn Entry.kind(self) -> Kind {
  match (@type_name?.word else "").lower_ascii() {
    "primary" | "master" => :primary
    "secondary" | "slave" => :secondary
    "hint" => :hint
    "redirect" => :redirect
    else => :other
  }
}

pub data Config { directory: Text, zones: List<Entry> }

// One file of the list.
pub data Source { name: Text, bytes: List<u8> }

// What a statement stands directly in. A zone is given by its position.
type Scope = top | options | view(name: Text, class: Text) | zone(Size) | other

// The statements that count there. Any other is passed over.
fn Scope.keywords(self) -> [Str] {
  match self {
    :top => ["include", "options", "view", "zone"]
    :options => ["include", "directory"]
    :view(_, _) => ["include", "zone"]
    :zone(_) => ["include", "type", "file", "in-view"]
    :other => ["include"]
  }
}

data Reader {
  directory: Mention? = none,
  zones: List<Entry> = [],
  open_includes: List<Mention> = [],  // Each has the name of the file that it led to.
}

// `open` is given each include's path and the directory so far. It returns none to leave one out.
pub fn read<E>(source: Source, open: fn(Mention, Str) -> Source? fails E) -> Config {
  var reader = Reader {}
  reader.read_file(source, :top, open)
  refuse_repeats(reader.zones)
  follow_in_view(edit reader.zones)
  Config { directory: reader.directory_so_far(), zones: take reader.zones }
}

fn Reader.directory_so_far(self) -> Text { @directory?.word else "." }

fn Reader.read_file<E>(
  edit self,
  source: Source,
  outer: Scope,
  open: fn(Mention, Str) -> Source? fails E,
) fails E | Refusal {
  found = statements.split(source.bytes) catch e {
    fail refusal("{source.name}:{e.line_number}: {e.message}")
  }

  var scopes: List<Scope> = [outer]
  for statement in found {
    place = "{source.name}:{statement.line_number}"
    scopes.truncate(statement.depth + 1)
    scope = scopes[statement.depth]
    if statement.parts is [:word(keyword), :word(path)]
        and keyword.equals_no_case_ascii("include") {
      included =
        open(Mention { place, word: includes.tidied(path) }, @directory_so_far()) else continue
      @enter(Mention { place, word: included.name })
      @read_file(included, scope, open)
      _ = @open_includes.pop()
    } else {
      scopes.push(@read_statement(place, statement.parts, scope))
    }
  }
}

fn Reader.enter(edit self, take include: Mention) {
  if @open_includes.find_where(other => other.word == include.word) is some(at) {
    way = @open_includes[at + 1..].map(other => ", by way of {other.place}").join("")
    fail refusal("{include.place}: {include.word} includes itself{way}")
  }

  @open_includes.push(include)
}

// Returns the scope of whatever is in the statement's braces.
fn Reader.read_statement(edit self, place: Str, parts: [Part], scope: Scope) -> Scope {
  // A statement that lacks its ; would otherwise hide the next. Its second part may be any name.
  for at, part in parts {
    if at >= 2 and scope is not :other and keyword_of(part, scope) is some(keyword) {
      fail refusal("{place}: a ; is missing before {keyword}")
    }
  }

  keyword = keyword_of(parts[0], scope) else return :other
  match (keyword, parts[1..], scope) {
    ("options", [:block], _) => return :options
    ("view", [:word(name), :block], _) => return :view(name, "IN")
    ("view", [:word(name), :word(class), :block], _) => return :view(name, class)
    ("zone", [:word(name), :block], :view(_, class)) => return @add_zone(place, name, class, scope)
    ("zone", [:word(name), :block], _) => return @add_zone(place, name, "IN", scope)
    ("zone", [:word(name), :word(class), :block], _) => return @add_zone(place, name, class, scope)
    ("directory", [:word(word)], _) => set_once(edit @directory, keyword, Mention { place, word })
    ("type", [:word(word)], :zone(at)) =>
      set_once(edit @zones[at].type_name, keyword, Mention { place, word })
    ("file", [:word(word)], :zone(at)) =>
      set_once(edit @zones[at].file, keyword, Mention { place, word: includes.tidied(word) })
    ("in-view", [:word(word)], :zone(at)) =>
      set_once(edit @zones[at].in_view, keyword, Mention { place, word })
    else => fail refusal("{place}: this {keyword} statement isn't understood")
  }

  :other
}

fn keyword_of(part: Part, scope: Scope) -> Text? {
  :word(word) = part else return none
  "{try scope.keywords().first_where(keyword => word.equals_no_case_ascii(keyword))}"
}

fn Reader.add_zone(edit self, place: Str, written: Str, class: Str, scope: Scope) -> Scope {
  if class.upper_ascii() is not "IN" | "CLASS1" { return :other }
  name = names.parse_full(written) else fail refusal("{place}: \"{written}\" isn't a zone's name")
  @zones.push(Entry {
    place,
    view: if scope is :view(view, _) { :named(view) } else { :top },
    name,
  })

  :zone(@zones.size - 1)
}

fn set_once(edit setting: Mention?, keyword: Str, take given: Mention) {
  if setting is some(first) {
    fail refusal("{given.place}: {keyword} is already given, at {first.place}")
  }

  setting = given
}

// As in BIND, the root may have hints and a redirection as well as a zone.
fn refuse_repeats(entries: [Entry]) {
  var places = Map<(View, Name, Kind), Text>(), reasons = Set<Text>()
  for entry in entries {
    kind = entry.kind()
    key = (
      copy entry.view,
      copy entry.name,
      if kind is :hint | :redirect { kind } else { Kind.other },
    )
    if places.get(key) is some(first) {
      reasons.add("{entry.place}: {entry.name} is already listed in this view, at {first}")
    } else {
      places[key] = entry.place
    }
  }

  if not reasons.is_empty() { fail Refusal { reasons: reasons.keys() } }
}

// Lists each zone that has `in-view` just as the other view does, which may itself be by `in-view`.
fn follow_in_view(edit entries: List<Entry>) {
  var borrowers = Map<(View, Name), List<Size>>()
  for at, entry in entries {
    if entry.type_name is none and entry.in_view is some(other) {
      borrowers.get_or_insert((View.named(other.word), copy entry.name), []).push(at)
    }
  }

  if borrowers.is_empty() { return }
  var pending = List.filled_by(entries.size, at => at)
  while pending.pop() is some(at) {
    lender = copy entries[at]
    if lender.kind() is not :primary | :secondary { continue }
    waiting = borrowers.swap_remove((copy lender.view, copy lender.name)) else continue
    for borrower in waiting {
      entries[borrower] = Entry { ..lender, view: entries[borrower].view }
    }

    pending.extend(waiting)
  }
}
