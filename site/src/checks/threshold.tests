import ../signals { buzz }

fn threshold_of(samples: List<i16>) -> Text {
  speech_threshold_db(Recording(8000, samples)).to_fixed(1)
}

// Buzz of height 3, 30, 300 and 3000 is at -80.8, -60.8, -40.8 and -20.8 dBFS.
test "the threshold is a third of the way from the hiss to the loud speech" {
  expect threshold_of(buzz(500, 300) + buzz(500, 3000)) == "-34.1"
  expect threshold_of(buzz(500, 30) + buzz(500, 600) + buzz(100, 3000)) == "-47.4"
}

test "the threshold is never more than 26 dB below the usual speech" {
  expect threshold_of(buzz(500, 3) + buzz(500, 3000) + buzz(100, 6000)) == "-46.8"
}

test "speech stands 15 dB above the hiss, or 8 dB if it has a pitch" {
  // A steady value has no pitch. These are 14.9, 15.1, 7.9 and 8.1 dB above the first half.
  expect threshold_of(buzz(500, 100) + List.filled(4000, i16(556))) == "-38.0"
  expect threshold_of(buzz(500, 100) + List.filled(4000, i16(569))) == "-45.3"
  expect threshold_of(buzz(500, 100) + buzz(500, 248)) == "-38.0"
  expect threshold_of(buzz(500, 100) + buzz(500, 254)) == "-45.3"
}

test "the hiss and the loud speech are each a twentieth of the way in from the extremes" {
  expect threshold_of(buzz(60, 30) + buzz(440, 300) + buzz(460, 3000) + buzz(40, 30_000)) == "-46.8"
  expect threshold_of(buzz(40, 30) + buzz(460, 300) + buzz(460, 3000) + buzz(40, 30_000)) == "-34.1"
}

test "faint sounds aren't the usual speech, even if there's more of them" {
  expect threshold_of(buzz(300, 3) + buzz(600, 30) + buzz(300, 3000)) == "-46.8"
}
