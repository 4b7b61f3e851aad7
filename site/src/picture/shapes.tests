import ../signals { buzz, zeros }

test "up close, each sample has a dot in the middle of its own slot" {
  recording = Recording(8000, [7, 0, 16_384, -32_768, 3277, 7])
  drawn = wave(recording, Span(1, 5), 1)
  expect drawn.line == "M150.00 0L450.00 -500L750.00 1000L1050.00 -100"
  expect drawn.dots == "M150.00 0h0M450.00 -500h0M750.00 1000h0M1050.00 -100h0"
  expect wave(recording, Span(4, 5), 4).line == "M600.00 -400"
}

test "one sample's spike still shows when a hundred thousand are in view" {
  var samples = List.filled(100_003, i16(0))
  samples[each(0, 83, 84, 50_000, 100_002)] = 16_384
  recording = Recording(8000, samples)
  expect wave(recording, recording.whole(), 1).outline
      .split(' ')
      .list()
      .count(word => word == "-500")
    == 1
}

test "the level lane is as deep as the level is low, and silence is at the bottom" {
  recording = Recording(8000, buzz(1000, 3277) + buzz(1000, 33) + zeros(1000))
  path = levels(recording, [recording.whole()], recording.whole())
  expect path.contains("L200.0 20.0L")
    and path.contains("L600.0 59.9L")
    and path.contains("L1000.0 100.0L")
}

test "a span's level leaves out its neighbors, and is cut to the view" {
  recording = Recording(8000, [33, 33, 33, 9000, 9000])
  expect levels(recording, [Span(0, 3)], Span(1, 5))
    == "M0.0 100L0.0 59.9L300.0 59.9L600.0 59.9V100Z"
}

test "any level down to -90 dBFS fills at least a twentieth of the lane" {
  recording = Recording(8000, buzz(100, i16(1 << each(0..15))))
  expect depth_of(recording.measure(recording.whole())) <= 0.95 * F64(level_depth)
}
