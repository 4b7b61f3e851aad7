import ../signals { hiss, tone, zeros }

fn is_pitched(samples: List<i16>) -> Bool {
  recording = Recording(8000, samples)
  has_pitch(recording, recording.whole())
}

test "a tone has a pitch, however faint it is" {
  expect is_pitched(tone(30, peak: each(30_000.0, 5.0)))
}

test "hiss, a slow drift, silence and a lone sample have none" {
  expect not is_pitched(hiss(30, 500.0, seed: each(1..=20)))
  expect not is_pitched(List.filled_by(240, i => i16(i)))
  expect not is_pitched(zeros(30))
  expect not is_pitched([9000])
}
