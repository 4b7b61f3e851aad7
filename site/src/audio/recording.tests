test "a square wave at half of full scale measures -6 dB" {
  recording = Recording(8000, [16_384, -16_384, 16_384, -16_384])
  level = recording.measure(recording.whole())
  expect level.rms_db()?.to_fixed(2) == "-6.02"
  expect level.peak_db()?.to_fixed(2) == "-6.02"
}

test "the peak is the largest sample of either sign, and the RMS level averages them all" {
  level = Recording(8000, [0, -32_768, 0, 0]).measure(Span(0, 4))
  expect level.peak_db() == 0.0
  expect level.rms_db()?.to_fixed(2) == "-6.02"
}

test "pure silence has no level" {
  level = Recording(8000, [0, 0, 9]).measure(Span(0, 2))
  expect level.rms_db() is none and level.peak_db() is none
}

test "a span over several blocks of the index counts only its own samples" {
  recording = Recording(8000, List.filled_by(1000, i => i16(i)))
  expect recording.measure(Span(100, 901))
    == Measure { count: 801, sum: 400_500, energy: 243_076_800, low: 100, high: 900 }
}

test "the peak is found in any block or after the last, and on either side of zero" {
  var samples = List.filled(300, i16(7))
  at = each(0, 127, 128, 255, 256, 298)
  samples[at] = each(i16(900), i16(-900), i16(-32_768))
  samples[299] = 900
  expect Recording(8000, samples).peak_at() == at
}
