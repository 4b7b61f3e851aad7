// The other checks' tests read a Report back with the helpers here.
import ../signals { buzz, tone, zeros }
import ../takes { faulty_take }

pub fn checked(samples: List<i16>, rate: recording.Rate = 8000) -> Report {
  Report(Recording(rate, samples))
}

// Each finding's kind, with its first and last sample.
pub fn listed(report: Report) -> List<Text> {
  report.findings.map(found => "{found.kind.name} {found.span.start}-{found.span.last()}")
}

// Hiss is random, so its level is only ever near the one that it was made at.
pub fn is_about(noise: Measure, level_db: F64, within_db: F64 = 0.5) -> Bool {
  noise.rms_db() is some(measured) and measured.is_near(level_db, within_db)
}

// Whether the findings are just splices, each near its time.
pub fn has_splices(report: Report, times: [F64], within: F64 = 0.01) -> Bool {
  rate = report.recording.rate
  if report.findings.size != times.size { return false }
  for i, found in report.findings {
    (start, end) = (F64(found.span.start) / F64(rate), F64(found.span.end) / F64(rate))
    if found.kind != :seam or not (start - within <= times[i] <= end + within) { return false }
  }

  true
}

test "each fault is listed once, in order of time" {
  expect listed(checked(faulty_take())) == [
    "clipping 6009-6011",
    "click 14000-14000",
    "seam 16000-16000",
    "flat_top 22008-22012",
    "silence 35200-36799",
  ]
}

test "the noise leaves out speech, the edges of pauses, clicks and digital silence" {
  report = checked(faulty_take())
  (quiet, loud) = (3200 + 3600 - 17, 3600 + 5600)
  expect report.noise.count == quiet + loud
  expect report.noise.energy == quiet * 30 * 30 + loud * 90 * 90
}

test "so does the noise of a span that runs from a phrase to digital silence" {
  report = checked(faulty_take())
  measured = report.noise_in(Span(8000, 36_000))
  (quiet, loud) = (3600 - 17, 3600 + 2800)
  expect measured.count == quiet + loud and measured.energy == quiet * 30 * 30 + loud * 90 * 90
  expect report.noise_in(report.recording.whole()) == report.noise
}

test "a click's ringing isn't counted as noise" {
  samples = buzz(300, 30) + [i16(14_000), -7700, 3500, -1400] + buzz(300, 30)
  expect checked(samples).noise.peak() == 30
}

test "a short burst at full scale in a pause isn't also a click, and isn't noise" {
  samples = buzz(300, 30) + [i16(32_767), 32_767] + buzz(300, 30)
  expect listed(checked(samples)) == ["clipping 2400-2401"]
  expect checked(samples).noise.peak() == 30
}

test "there's no noise to measure without a pause, or if the pauses are pure silence" {
  expect checked(tone(500)).noise.count == 0
  expect checked(tone(500) + zeros(500)).noise.count == 0
}

test "any samples can be checked" (rate: recording.Rate, first: i16, pieces: List<(i16, u8)>) {
  samples = [first] + pieces.flat_map(((sample, count)) => List.filled(count, sample))
  for found in checked(samples, rate: rate).findings { expect found.span.end <= samples.size }
}

test "a click that's near a clipped run, but isn't its corner, is still listed" {
  samples = buzz(300, 30) + [i16(32_767), 32_767] + buzz(25, 30) + [i16(-9000)] + buzz(300, 30)
  expect listed(checked(samples)) == ["clipping 2400-2401", "click 2602-2602"]
}
