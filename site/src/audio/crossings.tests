const wave: List<i16> = [5, 9, 4, -3, -8, -9, -2, 6, 9, 0, 7, 8, 9, 9]

test "each edge goes to the nearest crossing, and a tie goes to the earlier" {
  expect List.filled_by(15, edge => Int(nearest(wave, edge)))
    == [0, 0, 3, 3, 3, 3, 7, 7, 7, 9, 10, 10, 10, 14, 14]
}

test "a selection snaps at both ends, or vanishes" {
  expect snap(wave, Span(2, 6)) == Span(3, 7)
  expect snap(wave, Span(2, 4)) is none
}

test "a wave that never crosses zero snaps to the ends of the recording" {
  expect snap([4, 4, 4, 4, 4], Span(1, 4)) == Span(0, 5)
}
