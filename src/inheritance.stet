// A line that leaves out its owner, or its TTL, takes it from the line above. This works out which
// lines have to spell one out, once their neighbors have changed.

// The value that a line has to end up with, and whether the line already says it.
pub data Field<T> { value: T, is_stated: Bool }

// The value that a name server gives line `at`, if `stated` says which lines spell theirs out.
spec fn as_read<T: Copy>(above: T?, fields: [Field<T>], stated: [Bool], at: Int) -> T? {
  if not 0 <= at < min(fields.size, stated.size) { return above }
  if stated[at] { fields[at].value } else { as_read(above, fields, stated, at - 1) }
}

// Returns whether each line has to state its value. `above` is what the first one would inherit.
pub fn must_state<T: Equal + Copy>(above: T?, fields: [Field<T>]) -> List<Bool> {
  claim result.size == fields.size

  // Every line is read as the value that it should have.
  claim every at in 0..fields.size { as_read(above, fields, result, at) == fields[at].value }

  // A line is only made to state its value if it would otherwise be misread.
  claim every at in 0..fields.size {
    result[at]
      == (fields[at].is_stated or as_read(above, fields, result, at - 1) != fields[at].value)
  }

  List.filled_by(fields.size, at => {
    inherited = if at == 0 { above } else { some(fields[at - 1].value) }
    fields[at].is_stated or inherited != fields[at].value
  })
}

test "only the first line that's cut off from its value states it" {
  fields = [(1, false), (2, false), (2, false), (2, true), (1, false)].map(
    ((value, is_stated)) => Field { value, is_stated }
  )
  expect must_state(1, fields) == [false, true, false, true, true]
  expect must_state(none, fields) == [true, true, false, true, true]
}
