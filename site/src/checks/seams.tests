import ../audio/measure { amplitude }
import ../signals { buzz, hiss, rounded, tone }
import ../takes { joined_takes }

fn seams_in(samples: List<i16>) -> List<Seam> {
  recording = Recording(8000, samples)
  find(recording, [recording.whole()])
}

test "a step in the hiss is found at its first new sample, going up or down" {
  [up, down] =
    seams_in(buzz(407, 30) + buzz(400, 90) + buzz(400, 30)) else panic("expected two seams")
  expect (up.span, down.span) == (Span(3256, 3257), Span(6456, 6457))
  expect (up.before_db.to_fixed(1), up.after_db.to_fixed(1)) == ("-60.8", "-51.2")
}

test "a step in random hiss is found to within 5 ms" {
  seed = each(1..=10)
  [seam] = seams_in(hiss(510, 20.0, seed: seed) + hiss(500, 60.0, seed: -seed))
    else panic("expected one seam")
  expect (seam.span.start - 4080).abs() <= 40
}

test "hiss that changes its tone but not its level is a seam" {
  dull = List.filled_by(4000, i => if i % 20 < 10 { i16(30) } else { -30 })
  expect seams_in(buzz(500, 30) + dull).map(seam => seam.band) == [Band.treble]
}

test "steady hiss, a small step and a fade aren't seams" {
  expect seams_in(hiss(10_000, 30.0)).is_empty()
  expect seams_in(buzz(500, 30) + buzz(500, 45)).is_empty()
  fade = List.filled_by(4000, i => rounded(F64(1 - i % 2 * 2) * 300.0 * (-F64(i) / 1000.0).exp()))
  expect seams_in(fade).is_empty()
}

test "a change under a phrase is placed somewhere around that phrase" {
  recording = Recording(8000, buzz(500, 30) + tone(1000) + buzz(500, 90))
  [seam] = find(recording, [Span(0, 4000), Span(12_000, 16_000)]) else panic("expected one seam")
  expect seam.span == Span(3600, 12_200)
}

test "a step of 4.03 dB is a seam, and one of 3.97 dB isn't" {
  expect seams_in(buzz(500, 100) + buzz(500, 159)).map(seam => seam.span) == [Span(4000, 4001)]
  expect seams_in(buzz(500, 100) + buzz(500, 158)).is_empty()
}

// These wobble by 6.0 and 8.0 dB, and then step up by 15 and 14 dB.
test "each side of a seam is steady to within half of its step" {
  expect seams_in((buzz(25, 100) + buzz(25, 200)).repeat(10) + buzz(500, 800)).size == 1
  expect seams_in((buzz(25, 100) + buzz(25, 250)).repeat(10) + buzz(500, 800)).is_empty()
}

// Hiss with about 7 dB less treble, at the same level.
fn dulled(samples: List<i16>) -> List<i16> {
  var smoothed = 0.0, dull = List<i16>()
  for sample in samples {
    smoothed = 0.8 * smoothed + 0.6 * F64(sample)
    dull.push(rounded(smoothed))
  }

  dull
}

type StepDb = Int where 6 <= it <= 30
type BeforeMs = Int where 150 <= it <= 400

test "a seam's note says what changed: the level, by how much, or else the tone" (
  step_db: StepDb?,
  is_upward: Bool,
  before: BeforeMs,
  seed: Int,
) {
  (low, high) = if step_db is some(step) {
    (hiss(800, amplitude(-70.0), seed: seed), hiss(800, amplitude(F64(step - 70)), seed: ~seed))
  } else {
    (dulled(hiss(800, 100.0, seed: seed)), hiss(800, 100.0, seed: ~seed))
  }

  (first, second) = if is_upward { (low, high) } else { (high, low) }

  // At 8,000 Hz a reading has so few samples that hiss is sometimes unsteady by chance.
  recording = Recording(16_000, first[..before * 16] + second)
  [seam] = find(recording, [recording.whole()]) else panic("expected one seam")
  if step_db is some(step) {
    change = if is_upward { "rises" } else { "falls" }
    expect [step - 1, step, step + 1].any(size => seam.describe() == "Hiss {change} by {size} dB")
  } else {
    expect seam.describe() == if is_upward { "Hiss turns brighter" } else { "Hiss turns duller" }
  }
}

test "hiss that only gets louder isn't said to turn brighter" {
  report = joined_takes(-65.0, each(2.1, 2.15, 6.8), -57.0).checked()
  expect report.findings.map(found => found.note) == ["Hiss rises by 8 dB"]
}
