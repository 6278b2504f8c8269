// Tells which views of the server's list would gain or lose a reverse record that moves.
part of reverse

data ViewIndex {
  // Whether each zone that isn't read is a primary, by its view and its name's key.
  is_primary: Map<(View, List<u8>), Bool>,
  pointers: Set<(Size, read Name, read Name)>,  // Each reverse record's zone, owner and host.
}

fn index_views(zones: [Zone], unread: [Unread]) -> ViewIndex? {
  from zones

  first = try zones.first()
  if first.views.size <= 1 and zones.all(zone => zone.views == first.views) { return none }

  var pointers = Set<(Size, read Name, read Name)>()
  for number, zone in zones {
    for line in zone.lines {
      if line.record.content is :pointer(host) { pointers.put((number, line.record.owner, host)) }
    }
  }

  is_primary = Map.of(unread, zone => ((copy zone.view, copy zone.name.key), zone.is_primary))
  ViewIndex { is_primary, pointers }
}

// Returns a view that has the zone at `number`, and none of `holders`, which have a record's
// copies.
pub fn Directory.view_with_no_copy(self, number: Size, holders: [Size]) -> View? {
  require number < @zones.size, every holder in holders { holder < @zones.size }
  claim (result is none) == every view in @zones[number].views {
    any holder in holders { @zones[holder].views.has(view) }
  }

  for view in @zones[number].views {
    if not holders.any(holder => @zones[holder].views.has(view)) { return view }
  }

  none
}

// Returns a view of the zone at `holder` that has a primary zone for the address, and that wouldn't
// find the host's record there if it were only put at `home`.
pub fn Directory.view_left_without(
  self,
  holder: Size,
  host: Name,
  address: Addr,
  home: Home,
) -> View? {
  index = try @by_view
  is_direct = home.name == plain_name(address)
  for view in @zones[holder].views {
    has_home = @zones[home.zone].views.has(view)
    if has_home and is_direct { continue }
    is_left_without = match @answer_in_view(index, view, address) {
      :edited(own) => own != home and not index.pointers.has((own.zone, own.name, host))
      :skipped => not has_home
      :elsewhere => false
    }

    if is_left_without { return view }
  }

  none
}

// Where a lookup in one view leads. A secondary, like a zone that's delegated, is kept elsewhere.
type Answer = edited(Home) | skipped | elsewhere

// Looks the address up among the zones of one view. `home` chooses where a record is written, but
// this only tells whether a view would miss it, so the two may differ:
// - `home` takes all views as one, and fails if two files hold the zone, or if any view has a
//   closer one that isn't read. A view has each name once, and doesn't see the others' zones.
// - This tells a skipped primary, which could have had the record, from a zone that's elsewhere.
// - If the usual name leads elsewhere, this tries the view's classless zones without asking how a
//   lookup gets there. That can only block more records.
fn Directory.answer_in_view(self, index: ViewIndex, view: View, address: Addr) -> Answer {
  starts = [plain_name(address)] + @names_in_blocks(address)
  var name = starts.first_where(start => @step_in_view(index, view, start) is not :elsewhere)
    else return :elsewhere
  var seen = Set<Name>()
  while seen.add(name) {
    answer = @step_in_view(index, view, name)
    :edited(home) = answer else return answer
    name = @alias_in(home.zone, name) else return answer
  }

  :elsewhere
}

// Takes one step of that lookup, to the closest of the view's zones, and follows no CNAME record.
fn Directory.step_in_view(self, index: ViewIndex, view: View, name: Name) -> Answer {
  for size in reverse 0..name.key.size + 1 {
    key = name.key[..size]
    if @by_apex.get(key) is some(numbers)
        and numbers.first_where(number => @zones[number].views.has(view)) is some(zone) {
      is_handed_on = longest_prefix(@cuts[zone], name.key) is not none
      return if is_handed_on { :elsewhere } else { :edited(Home { zone, name }) }
    }

    if @unread_by_key.has(key) and index.is_primary.get((view, copy key)) is some(is_primary) {
      return if is_primary { :skipped } else { :elsewhere }
    }
  }

  :elsewhere
}
