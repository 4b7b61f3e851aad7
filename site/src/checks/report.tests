import math { pi }
import ../audio/units
import ../chapters { clipped_take, good_take, room_of }
import ../signals { buzz, dithered, faulty_take, rattle, tone, zeros }
import ../takes {
  Mix, bare_take, breathy_take, during, gated_take, is_about, joined_takes, plain_phrases,
  plain_take,
}

fn listed(samples: List<i16>, rate: recording.Rate = 8000) -> List<Text> {
  Report(Recording(rate, samples)).findings
    .map(found => "{found.kind.name} {found.span.start}-{found.span.last()}")
}

test "each fault is listed once, in order of time" {
  expect listed(faulty_take()) == [
    "clipping 6009-6011",
    "click 14000-14000",
    "seam 16000-16000",
    "flat_top 22008-22012",
    "silence 35200-36799",
  ]
}

test "the noise leaves out speech, the edges of pauses, clicks and digital silence" {
  report = Report(Recording(8000, faulty_take()))
  (quiet, loud) = (3200 + 3600 - 17, 3600 + 5600)
  expect report.noise.count == quiet + loud
  expect report.noise.energy == quiet * 30 * 30 + loud * 90 * 90
}

test "so does the noise of a span that runs from a phrase to digital silence" {
  report = Report(Recording(8000, faulty_take()))
  measured = report.noise_in(Span(8000, 36_000))
  (quiet, loud) = (3600 - 17, 3600 + 2800)
  expect measured.count == quiet + loud and measured.energy == quiet * 30 * 30 + loud * 90 * 90
  expect report.noise_in(report.recording.whole()) == report.noise
}

test "a click's ringing isn't counted as noise" {
  samples = buzz(300, 30) + [i16(14_000), -7700, 3500, -1400] + buzz(300, 30)
  expect Report(Recording(8000, samples)).noise.peak() == 30
}

test "a short burst at full scale in a pause isn't also a click, and isn't noise" {
  samples = buzz(300, 30) + [i16(32_767), 32_767] + buzz(300, 30)
  expect listed(samples) == ["clipping 2400-2401"]
  expect Report(Recording(8000, samples)).noise.peak() == 30
}

test "there's no noise to measure without a pause, or if the pauses are pure silence" {
  expect Report(Recording(8000, tone(500))).noise.count == 0
  expect Report(Recording(8000, tone(500) + zeros(500))).noise.count == 0
}

test "any samples can be checked" (rate: recording.Rate, first: i16, pieces: List<(i16, u8)>) {
  samples = [first] + pieces.flat_map(((sample, count)) => List.filled(count, sample))
  for found in Report(Recording(rate, samples)).findings { expect found.span.end <= samples.size }
}

test "a take that's turned down keeps its phrases, and its noise falls by as much" {
  gain_db = each(0.0, -15.0, -20.0)
  report = plain_take().checked(gain_db: gain_db)
  expect report.timeline.spans_of(:phrase) == plain_phrases
  expect report.findings == []
  expect is_about(report.noise, -65.0 + gain_db)
}

test "loud hiss isn't speech" {
  report = plain_take(hiss_db: -45.0).checked()
  expect report.timeline.spans_of(:phrase) == plain_phrases
  expect report.findings == []
  expect is_about(report.noise, -45.0)
}

test "hiss alone is one pause" {
  var mix = Mix(7000)
  mix.add_hiss(mix.whole(), -65.0)
  report = mix.checked()
  expect report.timeline.spans_of(:pause) == [mix.whole()]
  expect report.findings == []
  expect is_about(report.noise, -65.0)
}

// A recording may be nearly all speech, or nearly all pause.
table Pace | phrase_ms: Size | pause_ms: Size | phrases: Size {
  even     | 600             | 500            | 3
  hurried  | 9000            | 200            | 1
  sparse   | 200             | 2500           | 1
}

type SpeechDb = Int where -35 <= it <= -10
type ContrastDb = Int where 10 <= it <= 55
type TurnDownDb = Int where 0 <= it <= 20

test "a narration has the same phrases at any level, and its noise is that of its hiss" (
  pace: Pace,
  speech_db: SpeechDb,
  contrast_db: ContrastDb,
  down_db: TurnDownDb,
  seed: Int,
) {
  set_time_limit(120s)
  hiss_db = F64(max(speech_db - contrast_db, -85 + down_db))
  ending_db = F64(speech_db - min(12, contrast_db / 3))
  period = pace.phrase_ms + pace.pause_ms
  spoken = List.filled_by(pace.phrases, i => during(pace.pause_ms + i * period, pace.phrase_ms))
  var mix = Mix(pace.pause_ms + pace.phrases * period)
  mix.add_hiss(mix.whole(), hiss_db, seed: seed)
  for phrase in spoken {
    ending = phrase.end - phrase.size() / 5
    mix.add_tone(Span(phrase.start, ending), F64(speech_db))
    mix.add_tone(Span(ending, phrase.end), ending_db)
  }

  for gain_db in [0.0, -F64(down_db)] {
    report = mix.checked(gain_db: gain_db)
    expect report.timeline.spans_of(:phrase) == spoken
    expect report.findings == []
    expect is_about(report.noise, hiss_db + gain_db)
  }
}

test "a take with silence for pauses has the same phrases at any level" {
  report = bare_take().checked(gain_db: each(0.0, -10.0, -20.0))
  expect report.timeline.spans_of(:phrase) == plain_phrases
}

test "hiss that has a splice or a dropout in it still isn't speech" {
  var mix = Mix(3000)
  mix.add_hiss(each(mix.whole(), during(1000, 2000)), -65.0)
  mix.add_hiss(during(2000, 1000), -55.0, seed: 2)
  expect mix.checked().timeline.spans_of(:phrase) == []
}

test "a much noisier take keeps its pauses, and its splice is listed" {
  report = joined_takes(-55.0, 4500, -42.0).checked()
  expect report.timeline.spans_of(:phrase) == plain_phrases
  expect report.findings.map(found => found.kind.name) == ["seam"]
  expect is_about(report.noise_in(during(6000, 1000)), -42.0)
}

test "a noisier take keeps its pauses and its splice, even if its one phrase is long" {
  var noisy = room_of(-42.0, seconds: 14.0, seed: 2)
  noisy.add_tone(1.0, 13.0, -20.0)
  report = Report(Recording(44_100, good_take(tone_db: -20.0).samples() + noisy.samples()))
  expect report.timeline.spans_of(:phrase).size == 4 and report.timeline.spans_of(:pause).size == 5
  expect units.level(report.noise.rms_db()) == "−46.7 dBFS"
  [found] = report.findings else panic("expected one finding")
  expect found.kind == :seam and (F64(found.span.start) / 44_100.0).is_near(7.0, 0.01)
}

test "a quiet lead-in doesn't stand for the noise of a noisy narration" {
  report = joined_takes(-90.0, 500, -50.0).checked()
  expect report.timeline.spans_of(:phrase) == plain_phrases
  expect is_about(report.noise, -50.6)
}

type NoisyDb = Int where -60 <= it <= -40
type StepDb = Int where 6 <= it <= 40
type JoinMs = Int where 2400 <= it <= 4600

test "two joined takes keep their phrases and their own noise, however unlike their hiss is" (
  noisy_db: NoisyDb,
  step_db: StepDb,
  is_noisy_first: Bool,
  join: JoinMs,
  seed: Int,
) {
  set_time_limit(120s)
  (noisy, quiet) = (F64(noisy_db), F64(max(noisy_db - step_db, -85)))
  (before_db, after_db) = if is_noisy_first { (noisy, quiet) } else { (quiet, noisy) }
  report = joined_takes(before_db, join, after_db, seed: seed).checked()
  expect report.timeline.spans_of(:phrase) == plain_phrases
  expect is_about(report.noise_in(during(0, 1000)), before_db)
  expect is_about(report.noise_in(during(6000, 1000)), after_db)
  expect report.findings.map(found => found.kind.name) == ["seam"]
  expect report.findings[0].span.overlaps(during(join - 25, 50))
}

test "a breath stays in its pause, and is neither a splice nor noise" {
  gain_db = each(0.0, -15.0)
  report = breathy_take(seed: each(1..=5)).checked(gain_db: gain_db)
  pauses = report.timeline.spans_of(:pause)
  expect report.timeline.spans_of(:phrase) == plain_phrases and pauses.size == 4
  expect report.findings == []
  expect is_about(report.noise, -65.0 + gain_db)
  for pause in pauses { expect is_about(report.noise_in(pause), -65.0 + gain_db) }
}

test "a real splice is still found among breaths" {
  var mix = bare_take()
  mix.add_hiss(during(0, 4250), -65.0, seed: each(1..=5))
  mix.add_hiss(during(4250, 2750), -57.0, seed: 6)
  for start in [550, 2550] { mix.add_breath(during(start, 350), -52.0) }
  report = mix.checked()
  expect report.findings.map(found => found.note) == ["Hiss rises by 8 dB"]
  expect during(4240, 20).contains(report.findings[0].span)
  expect report.noise.rms_db() is some(level_db) and level_db.is_near(-59.0, 1.0)
}

test "hiss that only gets louder isn't said to turn brighter" {
  report = joined_takes(-65.0, each(2100, 2150, 6800), -57.0).checked()
  expect report.findings.map(found => found.note) == ["Hiss rises by 8 dB"]
}

type BreathMs = Int where 150 <= it <= 900
type BreathDb = Int where 8 <= it <= 30
type Percent = Int where 0 <= it <= 100

test "a breath of any length, loudness and place in its pause is never a splice or room tone" (
  length: BreathMs,
  over_hiss_db: BreathDb,
  place: Percent,
  seed: Int,
) {
  set_time_limit(120s)
  hiss_db = F64(-52 - over_hiss_db)
  breath = during(2000 + (1000 - length) * place / 100, length)
  var mix = plain_take(hiss_db: hiss_db, seed: seed)
  mix.add_breath(breath, -52.0)
  report = mix.checked()
  expect report.timeline.spans_of(:phrase) == plain_phrases
  expect report.findings == []
  expect is_about(report.noise, hiss_db)

  // A tenth at each end is lost in the hiss, or as much as is fainter than the hiss. The room tone
  // around it is still used.
  fainter = F64(10).pow(-F64(over_hiss_db) / 20.0).asin() / pi * F64(breath.size())
  lost = max(breath.size() / 10, fainter.to_int_clamped(0, breath.size()))
  audible = Span(breath.start + lost, breath.end - lost)
  expect not report.room_tone.any(stretch => stretch.overlaps(audible))
  expect report.noise.count >= (3600 - length - 200) * 16
}

test "a breath that's hidden by a hum, and shows only in the treble, isn't a splice" {
  var mix = breathy_take()
  mix.add_tone(mix.whole(), -50.0)
  report = mix.checked()
  expect report.findings == []
  expect not report.room_tone.any(stretch => stretch.overlaps(during(2600, 250)))
}

test "a patch of louder hiss that's as short as a breath is still two splices" {
  patch = each(during(2300, 350), during(2210, 600), during(2700, 1600))
  var mix = plain_take()
  mix.add_hiss(patch, each(-60.0, -52.0), seed: 2)
  [up, down] = mix.checked().findings else panic("expected two findings")
  expect (up.span.start - patch.start).abs() <= 160 and (down.span.start - patch.end).abs() <= 160
}

test "a splice is found beside a breath in its own pause" {
  var mix = breathy_take()
  mix.add_hiss(each(during(0, 4250), during(4250, 2750)), -58.0, seed: 2)
  [found] = mix.checked().findings else panic("expected one finding")
  expect during(4240, 20).contains(found.span)
}

test "the end of a word that's too soft to be speech is neither a splice nor noise" {
  var mix = plain_take()
  mix.add_tone(during(2000, each(60, 150, 400)), -48.0)
  report = mix.checked()
  expect report.findings == []
  expect is_about(report.noise_in(during(2000, 1000)), -65.0)
}

test "a gated take has no noise to measure, however long it is" {
  times = each(1, 40)
  report = Report(Recording(16_000, gated_take().samples().repeat(times)))
  expect report.timeline.spans_of(:phrase).size == 3 * times
  expect report.findings.map(found => found.kind)
    == List.filled(3 * times + 1, finding.Kind.silence)
  expect report.noise.count == 0
}

type FringeMs = Int where 1 <= it <= 300
type ClosedMs = Int where 200 <= it <= 1000
type FaintDb = Int where -70 <= it <= -47

test "whatever a gate lets through around speech isn't noise" (
  word_end: FringeMs,
  closed: ClosedMs,
  word_start: FringeMs,
  faint_db: FaintDb,
  breath: BreathMs?,
  down_db: TurnDownDb,
) {
  set_time_limit(120s)
  second = 2000 + word_end + closed + word_start
  var mix = Mix(second + 2000)
  mix.add_phrase(1000)
  mix.add_tone(during(2000, word_end), F64(faint_db))
  mix.add_hiss(during(second - word_start, word_start), F64(faint_db))
  mix.add_phrase(second)
  if breath is some(length) { mix.add_breath(during(950 - length, length), -52.0) }
  report = mix.checked(gain_db: -F64(down_db))
  expect report.timeline.spans_of(:phrase).size == 2
  expect not report.findings.any(found => found.kind == :seam)
  expect report.noise.count == 0
}

test "real room tone is still measured beside a long silence, or around a dropout" {
  padded = tone(500) + buzz(350, 30) + zeros(5000)
  expect Report(Recording(8000, padded)).room_tone == [Span(4400, 6800)]
  holed = tone(500) + buzz(150, 30) + zeros(100) + buzz(150, 30) + tone(500)
  expect Report(Recording(8000, holed)).room_tone == [Span(4400, 5200), Span(6000, 6800)]
}

test "a rattle that's too long for a breath is neither noise nor a splice" {
  samples = tone(500) + buzz(300, 30) + rattle(50) + buzz(300, 30) + tone(500)
  expect Report(Recording(8000, samples)).noise.peak() == 30
  expect listed(samples) == []
}

// How many milliseconds each stretch of room tone lasts, with a phrase on both sides of each pause.
fn room_tone_ms(pauses: List<List<i16>>) -> List<Int> {
  samples = tone(500) + pauses.flat_map(pause => pause + tone(500))
  Report(Recording(8000, samples)).room_tone.map(stretch => stretch.size() / 8)
}

test "a pause is gated only if its silence is longer than its room tone" {
  expect room_tone_ms([buzz(150, 30) + zeros(200) + buzz(150, 30)]) == [100, 100]
  expect room_tone_ms([buzz(150, 30) + zeros(201) + buzz(149, 30)]) == []
}

test "in a gated pause, a stretch counts once it lasts 300 ms" {
  expect room_tone_ms([buzz(349, 30) + zeros(1001) + buzz(350, 30)]) == [300]
}

test "a short pause keeps its room tone until more than half of the pauses are gated" {
  (short, gated) = (buzz(250, 30), zeros(400))
  expect room_tone_ms([short, gated]) == [150]
  expect room_tone_ms([short, gated, gated]) == []
}

test "a click that's near a clipped run, but isn't its corner, is still listed" {
  samples = buzz(300, 30) + [i16(32_767), 32_767] + buzz(25, 30) + [i16(-9000)] + buzz(300, 30)
  expect listed(samples) == ["clipping 2400-2401", "click 2602-2602"]
}

test "a breath that opens a gate isn't noise, even if the next pause's scraps are louder" {
  var mix = Mix(4230)
  mix.add_breath(during(628, 322), -52.0)
  mix.add_phrase(1000)
  mix.add_tone(during(2000, 1), -47.0)
  mix.add_hiss(during(2201, 29), -47.0)
  mix.add_phrase(2230)
  expect mix.checked().noise.count == 0
}

test "steady hiss between two silences is still room tone" {
  var mix = bare_take()
  mix.add_hiss(during(2300, 400), -65.0, seed: each(1..=10))
  report = mix.checked()
  expect report.breathing == [] and is_about(report.noise, -65.0)
}

type SpikeHeight = Int where 4000 <= it <= 20_000

test "a spike of one sample is listed at just that sample, wherever it is" (
  height: SpikeHeight,
  is_upward: Bool,
  is_in_a_word: Bool,
  from_start: u8,
  to_end: u8,
) {
  size = 200 + Int(from_start) + to_end
  at = each(Int(from_start), size - 1 - to_end)
  var samples = if is_in_a_word { tone(100) } else { buzz(100, 30) }
  samples.truncate(size)
  samples[at] += i16(if is_upward { height } else { -height })
  expect listed(samples) == ["click {at}-{at}"]
}

test "a top that wobbles by 2 for 7 samples is one flat top, with its exact ends" {
  sign = each(i16(1), i16(-1))
  peak: List<i16> = [
    0, 4000, 8000, 10_000, 10_001, 9999, 10_000, 10_001, 10_000, 9999, 8000, 4000, 0,
  ]
  samples = peak.map(sample => sign * sample)
  expect listed(samples, rate: 44_100) == ["flat_top 3-9"]
  expect listed(samples[..4] + [sign * 10_002] + samples[5..], rate: 44_100) == []
  expect listed(samples[..6] + samples[7..], rate: 44_100) == []
}

test "a top of equal samples keeps its ends, though its shoulders are within 2 of it" {
  samples: List<i16> = [0, 8000, 9999, 10_000, 10_000, 10_000, 10_000, 10_000, 9999, 8000, 0]
  expect listed(samples, rate: 44_100) == ["flat_top 3-7"]
}

test "an overloaded phrase that's turned down and saved with dither has all its flat tops" {
  report = Report(Recording(44_100, dithered(clipped_take(tone_db: -20.0).samples(), 3.0)))
  expect report.findings.count(found => found.kind == :flat_top) == 400
  expect report.findings.size == 400
  expect units.level(report.noise.rms_db()) == "−68.0 dBFS"
}

type OverloadPeak = Int where 40_000 <= it <= 100_000

test "every clipped peak is still one finding once it's turned down and dithered" (
  peak: OverloadPeak,
  down_db: TurnDownDb,
  seed: Int,
) {
  clipped = buzz(100, 30) + tone(100, peak: F64(peak)) + buzz(100, 30)
  runs = Report(Recording(8000, clipped)).findings
  tops = Report(Recording(8000, dithered(clipped, F64(down_db + 1), seed: seed))).findings
  expect runs.size == 40 and tops.size == 40
  for i, top in tops {
    expect top.kind == :flat_top and top.span.overlaps(runs[i].span)
    expect (top.span.size() - runs[i].span.size()).abs() <= 2
  }
}
