// Parts of these sizes, which take turns. At 8,000 Hz, 40 ms is 320 samples.
fn timeline_of(sizes: [Size], starts_with_speech: Bool = false) -> Timeline {
  var made = Timeline()
  for i, size in sizes {
    made.extend(if (i % 2 == 0) == starts_with_speech { :phrase } else { :pause }, made.size + size)
  }

  made
}

// The head, the longest gap and the tail.
pub fn times(lulls: Lulls?) -> Text {
  found = lulls else return "unknown"
  "{found.head.length} {found.longest_gap()} {found.tail.length}"
}

test "a phrase of 40 ms isn't speech, and one that's a sample longer is" {
  expect times(lulls_in(timeline_of([4000, 320, 8000]), 8000)) == "unknown"
  expect times(lulls_in(timeline_of([4000, 321, 8000]), 8000)) == "0.50 0.00 1.00"
}

test "a click can't end the head, split a gap or start the tail" {
  sizes: List<Size> = [2000, 320, 2000, 900, 4000, 900, 3000, 320, 3000, 900, 8000, 320, 2000]
  expect times(lulls_in(timeline_of(sizes), 8000)) == "0.54 0.79 1.29"
}

test "speech from end to end has no head or tail" {
  expect times(lulls_in(timeline_of([900], starts_with_speech: true), 8000)) == "0.00 0.00 0.00"
}
