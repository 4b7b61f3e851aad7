// Parts of these sizes, which take turns.
fn timeline_of(sizes: [Size], starts_with_speech: Bool = false) -> Timeline {
  var made = Timeline()
  for i, size in sizes {
    made.extend(if (i % 2 == 0) == starts_with_speech { :phrase } else { :pause }, made.size + size)
  }

  made
}

// The head, the longest gap and the tail.
pub fn times(lulls: Lulls?) -> Text {
  found = lulls else return "unknown"
  "{found.head.length} {found.longest_gap()} {found.tail.length}"
}

test "the head, the longest gap and the tail are timed, unless there's no speech" {
  expect times(lulls_in(timeline_of([4320, 900, 4000, 900, 6320, 900, 10_320]), 8000))
    == "0.54 0.79 1.29"
  expect times(lulls_in(timeline_of([4000, 900, 8000]), 8000)) == "0.50 0.00 1.00"
  expect times(lulls_in(timeline_of([4000]), 8000)) == "unknown"
}

test "speech from end to end has no head or tail" {
  expect times(lulls_in(timeline_of([900], starts_with_speech: true), 8000)) == "0.00 0.00 0.00"
}
