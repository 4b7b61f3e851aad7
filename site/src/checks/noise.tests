test "room tone leaves out the margins of each pause, and a pause that's all margin" {
  expect room_tone([Span(0, 100), Span(200, 220), Span(300, 321)], [], 10)
    == [Span(10, 90), Span(310, 311)]
}

test "room tone goes around faults, even if they overlap or come out of order" {
  faults = [Span(60, 150), Span(20, 40), Span(25, 30), Span(0, 5)]
  expect room_tone([Span(0, 100), Span(140, 160)], faults, 0)
    == [Span(5, 20), Span(40, 60), Span(150, 160)]
}

test "only the given spans are measured" {
  recording = Recording(8000, [3, -4, 9000, 0, 5])
  expect measure(recording, [Span(0, 2), Span(4, 5)])
    == Measure { count: 3, sum: 4, energy: 50, low: -4, high: 5 }
}

test "a span that cuts through the room tone measures just the part that's in it" {
  (recording, tones) = (Recording(8000, [3, -4, 9000, 2, 5]), [Span(0, 2), Span(3, 5)])
  expect measure_in(recording, tones, Span(1, 4))
    == Measure { count: 2, sum: -2, energy: 20, low: -4, high: 2 }
  expect measure_in(recording, tones, Span(2, 3)) == Measure {}
}
