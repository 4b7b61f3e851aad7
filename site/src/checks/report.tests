import math { pi }
import ../audio/units
import ../mixing { Take, ms }
import ../signals { buzz, dithered, rattle, tone, zeros }
import ../takes {
  bare_take, breathy_take, clipped_take, faulty_take, gated_take, good_take, joined_takes,
  plain_phrases, plain_rate, plain_take, room_of, with_soft_endings,
}

pub fn checked(samples: List<i16>, rate: recording.Rate = 8000) -> Report {
  Report(Recording(rate, samples))
}

// Each finding's kind, with its first and last sample.
pub fn listed(report: Report) -> List<Text> {
  report.findings.map(found => "{found.kind.name} {found.span.start}-{found.span.last()}")
}

// Hiss is random, so its level is only ever near the one that it was made at.
pub fn is_about(noise: Measure, level_db: F64, within_db: F64 = 0.5) -> Bool {
  noise.rms_db() is some(measured) and measured.is_near(level_db, within_db)
}

test "each fault is listed once, in order of time" {
  expect listed(checked(faulty_take())) == [
    "clipping 6009-6011",
    "click 14000-14000",
    "seam 16000-16000",
    "flat_top 22008-22012",
    "silence 35200-36799",
  ]
}

test "the noise leaves out speech, the edges of pauses, clicks and digital silence" {
  report = checked(faulty_take())
  (quiet, loud) = (3200 + 3600 - 17, 3600 + 5600)
  expect report.noise.count == quiet + loud
  expect report.noise.energy == quiet * 30 * 30 + loud * 90 * 90
}

test "so does the noise of a span that runs from a phrase to digital silence" {
  report = checked(faulty_take())
  measured = report.noise_in(Span(8000, 36_000))
  (quiet, loud) = (3600 - 17, 3600 + 2800)
  expect measured.count == quiet + loud and measured.energy == quiet * 30 * 30 + loud * 90 * 90
  expect report.noise_in(report.recording.whole()) == report.noise
}

test "a click's ringing isn't counted as noise" {
  samples = buzz(300, 30) + [i16(14_000), -7700, 3500, -1400] + buzz(300, 30)
  expect checked(samples).noise.peak() == 30
}

test "a short burst at full scale in a pause isn't also a click, and isn't noise" {
  samples = buzz(300, 30) + [i16(32_767), 32_767] + buzz(300, 30)
  expect listed(checked(samples)) == ["clipping 2400-2401"]
  expect checked(samples).noise.peak() == 30
}

test "there's no noise to measure without a pause, or if the pauses are pure silence" {
  expect checked(tone(500)).noise.count == 0
  expect checked(tone(500) + zeros(500)).noise.count == 0
}

test "any samples can be checked" (rate: recording.Rate, first: i16, pieces: List<(i16, u8)>) {
  samples = [first] + pieces.flat_map(((sample, count)) => List.filled(count, sample))
  for found in checked(samples, rate: rate).findings { expect found.span.end <= samples.size }
}

test "a take that's turned down keeps its phrases, and its noise falls by as much" {
  gain_db = each(0.0, -15.0, -20.0)
  report = plain_take().checked(gain_db: gain_db)
  expect report.timeline.spans_of(:phrase) == plain_phrases
  expect report.findings == []
  expect is_about(report.noise, -65.0 + gain_db)
}

test "loud hiss isn't speech" {
  report = plain_take(hiss_db: -45.0).checked()
  expect report.timeline.spans_of(:phrase) == plain_phrases
  expect report.findings == []
  expect is_about(report.noise, -45.0)
}

test "hiss alone is one pause" {
  report = room_of(-65.0, rate: plain_rate).checked()
  expect report.timeline.spans_of(:pause) == [report.recording.whole()]
  expect report.findings == []
  expect is_about(report.noise, -65.0)
}

// A recording may be nearly all speech, or nearly all pause.
table Pace | phrase_ms: Size | pause_ms: Size | phrases: Size {
  even     | 600             | 500            | 3
  hurried  | 9000            | 200            | 1
  sparse   | 200             | 2500           | 1
}

type SpeechDb = Int where -35 <= it <= -10
type ContrastDb = Int where 10 <= it <= 55
type TurnDownDb = Int where 0 <= it <= 20

test "a narration has the same phrases at any level, and its noise is that of its hiss" (
  pace: Pace,
  speech_db: SpeechDb,
  contrast_db: ContrastDb,
  down_db: TurnDownDb,
  seed: Int,
) {
  set_time_limit(120s)
  hiss_db = F64(max(speech_db - contrast_db, -85 + down_db))
  ending_db = F64(speech_db - min(12, contrast_db / 3))
  period = pace.phrase_ms + pace.pause_ms
  seconds = ms(pace.pause_ms + pace.phrases * period)
  var made = room_of(hiss_db, seconds: seconds, rate: plain_rate, seed: seed)
  var spoken = List<Span>()
  for i in 0..pace.phrases {
    (start, end) = (ms(pace.pause_ms + i * period), ms((i + 1) * period))
    ending = end - ms(pace.phrase_ms / 5)
    made.add_tone(start, ending, F64(speech_db))
    made.add_tone(ending, end, ending_db)
    spoken.push(made.span(start, end))
  }

  for gain_db in [0.0, -F64(down_db)] {
    report = made.checked(gain_db: gain_db)
    expect report.timeline.spans_of(:phrase) == spoken
    expect report.findings == []
    expect is_about(report.noise, hiss_db + gain_db)
  }
}

test "a take with silence for pauses has the same phrases at any level" {
  report = bare_take().checked(gain_db: each(0.0, -10.0, -20.0))
  expect report.timeline.spans_of(:phrase) == plain_phrases
}

test "hiss that has a splice or a dropout in it still isn't speech" {
  var made = Take(seconds: 3.0, rate: plain_rate)
  made.add_hiss(each(0.0, 1.0), 3.0, -65.0)
  made.add_hiss(2.0, 3.0, -55.0, seed: 2)
  expect made.checked().timeline.spans_of(:phrase) == []
}

test "a much noisier take keeps its pauses, and its splice is listed" {
  made = joined_takes(-55.0, 4.5, -42.0)
  report = made.checked()
  expect report.timeline.spans_of(:phrase) == plain_phrases
  expect report.findings.map(found => found.kind.name) == ["seam"]
  expect is_about(report.noise_in(made.span(6.0, 7.0)), -42.0)
}

test "a noisier take keeps its pauses and its splice, even if its one phrase is long" {
  var noisy = room_of(-42.0, seconds: 14.0, seed: 2)
  noisy.add_tone(1.0, 13.0, -20.0)
  report = checked(good_take(tone_db: -20.0).samples() + noisy.samples(), rate: 44_100)
  expect report.timeline.spans_of(:phrase).size == 4 and report.timeline.spans_of(:pause).size == 5
  expect units.level(report.noise.rms_db()) == "−46.7 dBFS"
  [found] = report.findings else panic("expected one finding")
  expect found.kind == :seam and (F64(found.span.start) / 44_100.0).is_near(7.0, 0.01)
}

test "a quiet lead-in doesn't stand for the noise of a noisy narration" {
  report = joined_takes(-90.0, 0.5, -50.0).checked()
  expect report.timeline.spans_of(:phrase) == plain_phrases
  expect is_about(report.noise, -50.6)
}

type NoisyDb = Int where -60 <= it <= -40
type StepDb = Int where 6 <= it <= 40
type JoinMs = Int where 2400 <= it <= 4600

test "two joined takes keep their phrases and their own noise, however unlike their hiss is" (
  noisy_db: NoisyDb,
  step_db: StepDb,
  is_noisy_first: Bool,
  join: JoinMs,
  seed: Int,
) {
  set_time_limit(120s)
  (noisy, quiet) = (F64(noisy_db), F64(max(noisy_db - step_db, -85)))
  (before_db, after_db) = if is_noisy_first { (noisy, quiet) } else { (quiet, noisy) }
  made = joined_takes(before_db, ms(join), after_db, seed: seed)
  report = made.checked()
  expect report.timeline.spans_of(:phrase) == plain_phrases
  expect is_about(report.noise_in(made.span(0.0, 1.0)), before_db)
  expect is_about(report.noise_in(made.span(6.0, 7.0)), after_db)
  expect report.findings.map(found => found.kind.name) == ["seam"]
  expect report.findings[0].span.overlaps(made.span(ms(join - 25), ms(join + 25)))
}

test "a breath stays in its pause, and is neither a splice nor noise" {
  gain_db = each(0.0, -15.0)
  report = breathy_take(seed: each(1..=5)).checked(gain_db: gain_db)
  pauses = report.timeline.spans_of(:pause)
  expect report.timeline.spans_of(:phrase) == plain_phrases and pauses.size == 4
  expect report.findings == []
  expect is_about(report.noise, -65.0 + gain_db)
  for pause in pauses { expect is_about(report.noise_in(pause), -65.0 + gain_db) }
}

test "a real splice is still found among breaths" {
  var made = bare_take()
  made.add_hiss(0.0, 4.25, -65.0, seed: each(1..=5))
  made.add_hiss(4.25, 7.0, -57.0, seed: 6)
  for start in [0.55, 2.55] { made.add_breath(start) }
  report = made.checked()
  expect report.findings.map(found => found.note) == ["Hiss rises by 8 dB"]
  expect made.span(4.24, 4.26).contains(report.findings[0].span)
  expect is_about(report.noise, -59.0, within_db: 1.0)
}

test "hiss that only gets louder isn't said to turn brighter" {
  report = joined_takes(-65.0, each(2.1, 2.15, 6.8), -57.0).checked()
  expect report.findings.map(found => found.note) == ["Hiss rises by 8 dB"]
}

type BreathMs = Int where 150 <= it <= 900
type BreathDb = Int where 8 <= it <= 30
type Percent = Int where 0 <= it <= 100

test "a breath of any length, loudness and place in its pause is never a splice or room tone" (
  length: BreathMs,
  over_hiss_db: BreathDb,
  place: Percent,
  seed: Int,
) {
  set_time_limit(120s)
  hiss_db = F64(-52 - over_hiss_db)
  start = 2000 + (1000 - length) * place / 100
  var made = plain_take(hiss_db: hiss_db, seed: seed)
  made.add_breath(ms(start), length: ms(length), level_db: -52.0)
  report = made.checked()
  expect report.timeline.spans_of(:phrase) == plain_phrases
  expect report.findings == []
  expect is_about(report.noise, hiss_db)

  // A tenth at each end is lost in the hiss, or as much as is fainter than the hiss. The room tone
  // around it is still used.
  breath = made.span(ms(start), ms(start + length))
  fainter = F64(10).pow(-F64(over_hiss_db) / 20.0).asin() / pi * F64(breath.size())
  lost = max(breath.size() / 10, fainter.to_int_clamped(0, breath.size()))
  audible = Span(breath.start + lost, breath.end - lost)
  expect not report.room_tone.any(stretch => stretch.overlaps(audible))
  expect report.noise.count >= (3600 - length - 200) * 16
}

test "a breath that's hidden by a hum, and shows only in the treble, isn't a splice" {
  var made = breathy_take()
  made.add_tone(0.0, 7.0, -50.0)
  report = made.checked()
  expect report.findings == []
  expect not report.room_tone.any(stretch => stretch.overlaps(made.span(2.6, 2.85)))
}

test "a patch of louder hiss that's as short as a breath is still two splices" {
  (from, to) = each((2.3, 2.65), (2.21, 2.81), (2.7, 4.3))
  var made = plain_take()
  made.add_hiss(from, to, each(-60.0, -52.0), seed: 2)
  patch = made.span(from, to)
  [up, down] = made.checked().findings else panic("expected two findings")
  expect (up.span.start - patch.start).abs() <= 160 and (down.span.start - patch.end).abs() <= 160
}

test "a splice is found beside a breath in its own pause" {
  var made = breathy_take()
  (from, to) = each((0.0, 4.25), (4.25, 7.0))
  made.add_hiss(from, to, -58.0, seed: 2)
  [found] = made.checked().findings else panic("expected one finding")
  expect made.span(4.24, 4.26).contains(found.span)
}

test "the end of a word that's too soft to be speech is neither a splice nor noise" {
  var made = plain_take()
  made.add_tone(2.0, each(2.06, 2.15, 2.4), -48.0)
  report = made.checked()
  expect report.findings == []
  expect is_about(report.noise_in(made.span(2.0, 3.0)), -65.0)
}

test "a gated take has no noise to measure, however long it is" {
  times = each(1, 40)
  report = checked(gated_take().samples().repeat(times), rate: 16_000)
  expect report.timeline.spans_of(:phrase).size == 3 * times
  expect report.findings.map(found => found.kind)
    == List.filled(3 * times + 1, finding.Kind.silence)
  expect report.noise.count == 0
}

type FringeMs = Int where 1 <= it <= 300
type ClosedMs = Int where 200 <= it <= 1000
type FaintDb = Int where -70 <= it <= -47

test "whatever a gate lets through around speech isn't noise" (
  word_end: FringeMs,
  closed: ClosedMs,
  word_start: FringeMs,
  faint_db: FaintDb,
  breath: BreathMs?,
  down_db: TurnDownDb,
) {
  set_time_limit(120s)
  second = 2000 + word_end + closed + word_start
  silence = Take(seconds: ms(second + 2000), rate: plain_rate)
  var made = with_soft_endings(silence, starts: [1.0, ms(second)])
  made.add_tone(2.0, ms(2000 + word_end), F64(faint_db))
  made.add_hiss(ms(second - word_start), ms(second), F64(faint_db))
  if breath is some(length) { made.add_breath(ms(950 - length), length: ms(length)) }
  report = made.checked(gain_db: -F64(down_db))
  expect report.timeline.spans_of(:phrase).size == 2
  expect not report.findings.any(found => found.kind == :seam)
  expect report.noise.count == 0
}

test "real room tone is still measured beside a long silence, or around a dropout" {
  padded = tone(500) + buzz(350, 30) + zeros(5000)
  expect checked(padded).room_tone == [Span(4400, 6800)]
  holed = tone(500) + buzz(150, 30) + zeros(100) + buzz(150, 30) + tone(500)
  expect checked(holed).room_tone == [Span(4400, 5200), Span(6000, 6800)]
}

test "a rattle that's too long for a breath is neither noise nor a splice" {
  samples = tone(500) + buzz(300, 30) + rattle(50) + buzz(300, 30) + tone(500)
  expect checked(samples).noise.peak() == 30
  expect listed(checked(samples)) == []
}

// How many milliseconds each stretch of room tone lasts, with a phrase on both sides of each pause.
fn room_tone_ms(pauses: List<List<i16>>) -> List<Int> {
  samples = tone(500) + pauses.flat_map(pause => pause + tone(500))
  checked(samples).room_tone.map(stretch => stretch.size() / 8)
}

test "a pause is gated only if its silence is longer than its room tone" {
  expect room_tone_ms([buzz(150, 30) + zeros(200) + buzz(150, 30)]) == [100, 100]
  expect room_tone_ms([buzz(150, 30) + zeros(201) + buzz(149, 30)]) == []
}

test "in a gated pause, a stretch counts once it lasts 300 ms" {
  expect room_tone_ms([buzz(349, 30) + zeros(1001) + buzz(350, 30)]) == [300]
}

test "a short pause keeps its room tone until more than half of the pauses are gated" {
  (short, gated) = (buzz(250, 30), zeros(400))
  expect room_tone_ms([short, gated]) == [150]
  expect room_tone_ms([short, gated, gated]) == []
}

test "a click that's near a clipped run, but isn't its corner, is still listed" {
  samples = buzz(300, 30) + [i16(32_767), 32_767] + buzz(25, 30) + [i16(-9000)] + buzz(300, 30)
  expect listed(checked(samples)) == ["clipping 2400-2401", "click 2602-2602"]
}

test "a breath that opens a gate isn't noise, even if the next pause's scraps are louder" {
  var made = with_soft_endings(Take(seconds: 4.23, rate: plain_rate), starts: [1.0, 2.23])
  made.add_breath(0.628, length: 0.322)
  made.add_tone(2.0, 2.001, -47.0)
  made.add_hiss(2.201, 2.23, -47.0)
  expect made.checked().noise.count == 0
}

test "steady hiss between two silences is still room tone" {
  var made = bare_take()
  made.add_hiss(2.3, 2.7, -65.0, seed: each(1..=10))
  report = made.checked()
  expect report.breathing == [] and is_about(report.noise, -65.0)
}

type SpikeHeight = Int where 4000 <= it <= 20_000

test "a spike of one sample is listed at just that sample, wherever it is" (
  height: SpikeHeight,
  is_upward: Bool,
  is_in_a_word: Bool,
  from_start: u8,
  to_end: u8,
) {
  size = 200 + Int(from_start) + to_end
  at = each(Int(from_start), size - 1 - to_end)
  var samples = if is_in_a_word { tone(100) } else { buzz(100, 30) }
  samples.truncate(size)
  samples[at] += i16(if is_upward { height } else { -height })
  expect listed(checked(samples)) == ["click {at}-{at}"]
}

test "a top that wobbles by 2 for 7 samples is one flat top, with its exact ends" {
  sign = each(i16(1), i16(-1))
  peak: List<i16> = [
    0, 4000, 8000, 10_000, 10_001, 9999, 10_000, 10_001, 10_000, 9999, 8000, 4000, 0,
  ]
  samples = peak.map(sample => sign * sample)
  expect listed(checked(samples, rate: 44_100)) == ["flat_top 3-9"]
  expect listed(checked(samples[..4] + [sign * 10_002] + samples[5..], rate: 44_100)) == []
  expect listed(checked(samples[..6] + samples[7..], rate: 44_100)) == []
}

test "a top of equal samples keeps its ends, though its shoulders are within 2 of it" {
  samples: List<i16> = [0, 8000, 9999, 10_000, 10_000, 10_000, 10_000, 10_000, 9999, 8000, 0]
  expect listed(checked(samples, rate: 44_100)) == ["flat_top 3-7"]
}

test "an overloaded phrase that's turned down and saved with dither has all its flat tops" {
  report = checked(dithered(clipped_take(tone_db: -20.0).samples(), 3.0), rate: 44_100)
  expect report.findings.count(found => found.kind == :flat_top) == 400
  expect report.findings.size == 400
  expect units.level(report.noise.rms_db()) == "−68.0 dBFS"
}

type OverloadPeak = Int where 40_000 <= it <= 100_000

test "every clipped peak is still one finding once it's turned down and dithered" (
  peak: OverloadPeak,
  down_db: TurnDownDb,
  seed: Int,
) {
  clipped = buzz(100, 30) + tone(100, peak: F64(peak)) + buzz(100, 30)
  runs = checked(clipped).findings
  tops = checked(dithered(clipped, F64(down_db + 1), seed: seed)).findings
  expect runs.size == 40 and tops.size == 40
  for i, top in tops {
    expect top.kind == :flat_top and top.span.overlaps(runs[i].span)
    expect (top.span.size() - runs[i].span.size()).abs() <= 2
  }
}
