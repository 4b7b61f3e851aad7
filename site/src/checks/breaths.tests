import math { pi }
import ../mixing { Color, Take, ms }
import ../sending/figures { Figures }
import ../sending/verdict { judged }
import ../signals { buzz, tone, zeros }
import ../takes { bare_take, breathy_take, plain_phrases, plain_take, room_of, with_speech }
import ./report { has_splices, is_about }

// Both bands may find the same breath.
fn found_in(recording: Recording, pauses: [Span], faultless: [Span]) -> List<Span> {
  var found = List<Span>()
  for breath in find(recording, pauses, faultless) {
    if not found.has(breath) { found.push(breath) }
  }

  found
}

pub fn breaths_in(pause: List<i16>) -> List<Span> {
  recording = Recording(8000, pause)
  found_in(recording, [recording.whole()], [recording.whole()])
}

// The breaths in one pause, which has this sound at sample 4000.
pub fn breaths_around(sound: List<i16>) -> List<Span> {
  breaths_in(buzz(500, 100) + sound + buzz(500, 100))
}

test "a swell of 4.03 dB is a breath, with 25 ms on each side, and one of 3.97 dB isn't" {
  expect breaths_around(buzz(100, 159)) == [Span(3800, 5000)]
  expect breaths_around(buzz(100, 158)) == []
}

test "a swell has to average 4 dB over 100 ms" {
  expect breaths_around(buzz(75, 159)) == []
  expect breaths_around(buzz(50, 253)) == [Span(3800, 4600)]
}

test "a breath lasts up to a second" {
  expect breaths_around(buzz(1000, 300)) == [Span(3800, 12_200)]
  expect breaths_around(buzz(1025, 300)) == []
}

test "a dropout in a breath doesn't count toward its second" {
  swell = buzz(100, 300)
  recording = Recording(8000, buzz(500, 100) + swell + zeros(2000) + swell + buzz(500, 100))
  expect found_in(recording, [recording.whole()], [Span(0, 4800), Span(20_800, 25_600)])
    == [Span(3800, 21_800)]
}

test "a swell at the start of a pause is compared with the hiss before the phrase" {
  recording = Recording(8000, buzz(500, 100) + tone(500) + buzz(100, 159) + buzz(400, 100))
  pauses = [Span(0, 4000), Span(8000, 12_000)]
  expect found_in(recording, pauses, pauses) == [Span(8000, 9000)]
}

test "a breath stays in its pause, and is neither a splice nor noise" {
  gain_db = each(0.0, -15.0)
  report = breathy_take(seed: each(1..=5)).checked(gain_db: gain_db)
  pauses = report.timeline.spans_of(:pause)
  expect report.timeline.spans_of(:phrase) == plain_phrases and pauses.size == 4
  expect report.findings == []
  expect is_about(report.noise, -65.0 + gain_db)
  for pause in pauses { expect is_about(report.noise_in(pause), -65.0 + gain_db) }
}

test "a real splice is still found among breaths" {
  var made = bare_take()
  made.add_hiss(0.0, 4.25, -65.0, seed: each(1..=5))
  made.add_hiss(4.25, 7.0, -57.0, seed: 6)
  for start in [0.55, 2.55] { made.add_breath(start) }
  report = made.checked()
  expect report.findings.map(found => found.note) == ["Hiss rises by 8 dB"]
  expect made.span(4.24, 4.26).contains(report.findings[0].span)
  expect is_about(report.noise, -59.0, within_db: 1.0)
}

type AnyBreathMs = Int where 150 <= it <= 900
type BreathDb = Int where 8 <= it <= 30
type Percent = Int where 0 <= it <= 100

test "a breath of any length, loudness and place in its pause is never a splice or room tone" (
  length: AnyBreathMs,
  over_hiss_db: BreathDb,
  place: Percent,
  seed: Int,
) {
  set_time_limit(120s)
  hiss_db = F64(-52 - over_hiss_db)
  start = 2000 + (1000 - length) * place / 100
  var made = plain_take(hiss_db: hiss_db, seed: seed)
  made.add_breath(ms(start), length: ms(length), level_db: -52.0)
  report = made.checked()
  expect report.timeline.spans_of(:phrase) == plain_phrases
  expect report.findings == []
  expect is_about(report.noise, hiss_db)

  // A tenth at each end is lost in the hiss, or as much as is fainter than the hiss. The room tone
  // around it is still used.
  breath = made.span(ms(start), ms(start + length))
  fainter = F64(10).pow(-F64(over_hiss_db) / 20.0).asin() / pi * F64(breath.size())
  lost = max(breath.size() / 10, fainter.to_int_clamped(0, breath.size()))
  audible = Span(breath.start + lost, breath.end - lost)
  expect not report.room_tone.any(stretch => stretch.overlaps(audible))
  expect report.noise.count >= (3600 - length - 200) * 16
}

test "a breath that's hidden by a hum, and shows only in the treble, isn't a splice" {
  var made = breathy_take()
  made.add_tone(0.0, 7.0, -50.0)
  report = made.checked()
  expect report.findings == []
  expect not report.room_tone.any(stretch => stretch.overlaps(made.span(2.6, 2.85)))
}

test "a splice is found beside a breath in its own pause" {
  var made = breathy_take()
  (from, to) = each((0.0, 4.25), (4.25, 7.0))
  made.add_hiss(from, to, -58.0, seed: 2)
  [found] = made.checked().findings else panic("expected one finding")
  expect made.span(4.24, 4.26).contains(found.span)
}

test "the end of a word that's too soft to be speech is neither a splice nor noise" {
  var made = plain_take()
  made.add_tone(2.0, each(2.06, 2.15, 2.4), -48.0)
  report = made.checked()
  expect report.findings == []
  expect is_about(report.noise_in(made.span(2.0, 3.0)), -65.0)
}

test "a dull room has no findings, and nor does a breath in it, which isn't noise" {
  set_time_limit(120s)
  (seed, breath) = (each(1..=20), each(none, some(Color.white), some(Color.dull(300.0))))
  var made = with_speech(room_of(-68.0, color: :dull(300.0), seed: seed))
  if breath is some(color) {
    made.add_breath(2.25, length: 0.5, level_db: -50.0, color: color, seed: ~seed)
  }

  report = made.checked()
  expect report.findings == [] and is_about(report.noise, -68.0)
}

// White hiss at -68 dBFS, with a dull breath in each of the first three pauses, `after` seconds
// into it.
fn breathy_room(
  seed: Int,
  low_pass: F64 = 300.0,
  level_db: F64 = -52.0,
  after: F64 = 0.25,
  length: F64 = 0.5,
) -> Take {
  var room = room_of(-68.0, seed: seed)
  for pause in 0..=4 by 2 {
    room.add_breath(
      F64(pause) + after,
      length: length,
      level_db: level_db,
      color: :dull(low_pass),
      seed: ~(seed * 10 + pause),
    )
  }

  room
}

fn expect_clean(room: Take) {
  report = with_speech(room).checked()
  expect report.findings == [] and is_about(report.noise, -68.0)
  expect judged(Figures.of(report)).is_ready()
}

test "breaths that are duller than their room are neither splices nor noise" {
  set_time_limit(120s)
  (seed, (low_pass, level_db)) = (each(1..=20), each((300.0, -52.0), (2000.0, -60.0)))
  expect_clean(breathy_room(seed, low_pass: low_pass, level_db: level_db))
}

test "nor is one such breath by itself" {
  set_time_limit(120s)
  seed = each(1..=20)
  var room = room_of(-68.0, seed: seed)
  room.add_breath(2.25, length: 0.5, color: :dull(300.0), seed: ~seed)
  expect_clean(room)
}

test "nor are dull breaths that end 50 ms before a word" {
  set_time_limit(120s)
  seed = each(1..=20)
  expect_clean(breathy_room(seed, after: 0.55, length: 0.4))
}

test "nor are dull breaths at any level from -60 to -50 dBFS" {
  set_time_limit(120s)
  (low_pass, step) = (each(300, 1000, 2000), each(0..=20))
  (seed, level_db) = (low_pass + step, F64(step) / 2.0 - 60.0)
  expect_clean(breathy_room(seed, low_pass: F64(low_pass), level_db: level_db))
}

test "a real splice is the only finding among dull breaths" {
  set_time_limit(120s)
  seed = each(1..=20)
  var room = breathy_room(seed)
  room.turn_up(6.5, 7.0, 8.0)
  expect has_splices(with_speech(room).checked(), [6.5], within: 0.025)
}

table Room | color: Color {
  white    | :white
  pink     | :pink
  dull     | :dull(600.0)
}

pub type LowPass = Int where 150 <= it <= 3000
type BreathMs = Int where 300 <= it <= 800
type CrestPercent = Int where 25 <= it <= 75
type ClearMs = Int where 0 <= it <= 200

// Each breath is 1 dB louder than the last, so some stand only just above the room in its treble.
test "in any room, breaths of any dullness, level, shape and place are neither splices nor noise" (
  room: Room,
  low_pass: LowPass?,
  length_ms: BreathMs,
  crest: CrestPercent,
  before_ms: ClearMs,
  after_ms: ClearMs,
  seed: Int,
) {
  set_time_limit(120s)
  (rate, breaths) = (each(recording.Rate(16_000), recording.Rate(44_100)), 13)
  (before, length) = (ms(before_ms), ms(length_ms))

  // A word has to start and end on a zero of its tone, or else it clicks.
  pause_ms = (before_ms + length_ms + after_ms).ceil_div(10) * 10
  pause = ms(pause_ms)
  seconds = F64(2 + breaths * (pause_ms + 600) / 1000)
  var made = room_of(-72.0, color: room.color, seconds: seconds, rate: rate, seed: seed)
  for i in 0..breaths {
    // It comes between two words of 150 ms, and the next pause has just the room's hiss.
    start = 1.0 + F64(i) * (pause + 0.6)
    made.add_tone(start - 0.15, start, -18.0, pitch: 500.0)
    made.add_tone(start + pause, start + pause + 0.15, -18.0, pitch: 500.0)
    made.add_breath(
      start + before,
      length: length,
      level_db: F64(i - 64),
      color: if low_pass is some(hertz) { :dull(F64(hertz)) } else { :white },
      seed: ~seed ^ i,
      crest: F64(crest) / 100.0,
    )
  }

  report = made.checked()
  expect report.timeline.spans_of(:phrase).size == 2 * breaths
  expect report.findings == [] and is_about(report.noise, -72.0, within_db: 0.7)
}
