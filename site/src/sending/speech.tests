// The head, the longest gap and the tail.
pub fn times(lulls: Lulls?) -> Text {
  found = lulls else return "unknown"
  "{found.head.length} {found.longest_gap()} {found.tail.length}"
}

test "the head, the longest gap and the tail are timed, unless there's no speech" {
  speech = [Span(4320, 5220), Span(9220, 10_120), Span(16_440, 17_340)]
  expect times(lulls_in(speech, 27_660, 8000)) == "0.54 0.79 1.29"
  expect times(lulls_in([Span(4000, 4900)], 12_900, 8000)) == "0.50 0.00 1.00"
  expect times(lulls_in([], 4000, 8000)) == "unknown"
}

test "speech from end to end has no head or tail" {
  expect times(lulls_in([Span(0, 900)], 900, 8000)) == "0.00 0.00 0.00"
}
