import random
import ../mixing { Take, ms }
import ../takes { plain_take, room_of, with_speech }
import ./breaths { LowPass, breaths_around, breaths_in }
import ./report { has_splices, is_about }

// Unlike buzz, this has no pitch. Its level is just as exact.
fn level_hiss(milliseconds: Size, height: i16) -> List<i16> {
  var rng = random.new(1)
  List.filled_by(milliseconds * 8, _ => if rng.below(2) == 0 { height } else { -height })
}

test "sudden, level hiss is a breath until it lasts 200 ms" {
  expect breaths_around(level_hiss(175, 400)) == [Span(3800, 5600)]
  expect breaths_around(level_hiss(200, 400)) == []
}

// A pause with a patch in it, and one reading of `edge` at each end of that. Every reading has the
// same hiss, so its treble is as exact as its level.
fn patched(edge: i16, top: i16) -> List<i16> {
  side = List.filled(20, i16(100)) + [edge]
  (side + List.filled(12, top) + side.reversed()).flat_map(height => level_hiss(25, height))
}

// The patch is 5.0 dB up. Its ends are 4.1 dB up, and then 3.9.
test "a faint patch has four fifths of its height at its very ends, or else it's a breath" {
  expect breaths_in(patched(160, 178)) == []
  expect breaths_in(patched(157, 178)) == [Span(3800, 7000)]
}

// The patch is 4.2 dB up. It jumps there by 3.4 dB, and then by 2.8.
test "a faint patch jumps by 3 dB at once, or else it's a breath" {
  expect breaths_in(patched(110, 162)) == []
  expect breaths_in(patched(118, 162)) == [Span(4000, 6800)]
}

test "a patch of louder hiss that's as short as a breath is still two splices" {
  (from, to) = each((2.3, 2.65), (2.21, 2.81), (2.7, 4.3))
  var made = plain_take()
  made.add_hiss(from, to, each(-60.0, -52.0), seed: 2)
  patch = made.span(from, to)
  [up, down] = made.checked().findings else panic("expected two findings")
  expect (up.span.start - patch.start).abs() <= 160 and (down.span.start - patch.end).abs() <= 160
}

test "in a dull room, a patch of far louder hiss is two splices, and is noise" {
  set_time_limit(120s)
  var room = room_of(-68.0, color: :dull(300.0), seed: each(1..=20))
  room.turn_up(2.25, 2.75, 18.0)
  report = with_speech(room).checked()
  expect has_splices(report, [2.25, 2.75]) and report.findings.all(found => found.span.size() == 1)
  expect is_about(report.noise, -58.2, within_db: 1.0)
}

// The last phrase starts at 4.8 s, which shortens the pause before it.
fn with_an_early_phrase(room: Take) -> Take {
  with_speech(with_speech(room), starts: [4.8], length: 0.2)
}

test "so is a noisy pickup that fills a whole pause" {
  set_time_limit(120s)
  var room = room_of(-68.0, color: :dull(300.0), seed: each(1..=20))
  room.turn_up(3.5, 5.5, 18.0)
  report = with_an_early_phrase(room).checked()
  expect has_splices(report, [3.5, 5.5]) and is_about(report.noise, -56.8, within_db: 1.0)
  for i, phrase in report.timeline.spans_of(:phrase)[1..] {
    expect report.findings[i].span.contains(phrase)
  }
}

test "a patch is found though the hiss before it is high by chance, or it seems to have a pitch" {
  (rate, low_pass, seed, start, end) = each(
    (recording.Rate(16_000), 664.0, 32_768, 2.1495, 2.8005),
    (recording.Rate(44_100), 150.0, 32_766, 2.343, 2.643),
  )
  var room = room_of(-76.0, color: :dull(low_pass), rate: rate, seed: seed)
  room.turn_up(start, end, 12.0)
  expect has_splices(with_speech(room, pitch: 500.0).checked(), [start, end], within: 0.025)
}

type StepDb = Int where 12 <= it <= 24
type LengthMs = Int where 300 <= it <= 700
type PlaceMs = Int where 0 <= it <= 50

test "however dull a room is, hard-edged hiss in it is spliced in, and a swell is a breath" (
  low_pass: LowPass,
  step_db: StepDb,
  length_ms: LengthMs,
  place_ms: PlaceMs,
  seed: Int,
) {
  set_time_limit(120s)
  (rate, hertz) = (each(recording.Rate(16_000), recording.Rate(44_100)), F64(low_pass))
  (length, loud_db) = (ms(length_ms), F64(step_db - 76))
  start = 2.475 + ms(place_ms) - length / 2.0
  room = room_of(-76.0, color: :dull(hertz), rate: rate, seed: seed)

  // Over such faint, smooth hiss, a peak of a lower tone can be a flat top by chance.
  pitch = 500.0
  var patched = room
  patched.turn_up(start, start + length, F64(step_db))
  report = with_speech(patched, pitch: pitch).checked()
  expect has_splices(report, [start, start + length], within: 0.025)

  // The pauses have 3.6 s of room tone, and the patch is part of it.
  share = length / 3.6
  noise_db = -76.0 + 10.0 * (1.0 - share + share * F64(10).pow(F64(step_db) / 10.0)).log10()
  expect is_about(report.noise, noise_db, within_db: 1.5)

  var breathy = with_speech(room, pitch: pitch)
  breathy.add_breath(start, length: length, level_db: loud_db, color: :dull(hertz), seed: ~seed)
  breathed = breathy.checked()
  expect breathed.findings == [] and is_about(breathed.noise, -76.0, within_db: 0.7)
}

test "a dull breath's noise is two splices, and is noise, if it has hard edges" {
  set_time_limit(120s)
  seed = each(1..=20)
  var room = room_of(-68.0, seed: seed)
  room.add_hiss(2.25, 2.75, -52.0, color: :dull(300.0), seed: ~seed)
  report = with_speech(room).checked()
  expect has_splices(report, [2.25, 2.75], within: 0.025)
    and is_about(report.noise, -59.9, within_db: 1.0)
}

test "a short breath of rumble isn't a patch, though its level looks square by chance" {
  room = room_of(-72.0, color: :pink, seed: 5)
  var made = with_speech(room, starts: [2.65, 3.1], length: 0.15, pitch: 500.0)
  made.add_breath(2.8, length: 0.3, level_db: -62.0, color: :dull(150.0), seed: ~5 ^ 2, crest: 0.25)
  report = made.checked()
  expect report.findings == [] and is_about(report.noise, -72.0)
}

test "a dull breath on a noisy pickup is no splice and isn't noise, and the pickup keeps its two" {
  set_time_limit(120s)
  seed = each(1..=20)
  var room = room_of(-68.0, seed: seed)
  room.turn_up(3.5, 5.5, 8.0)
  room.add_breath(4.2, length: 0.4, level_db: -51.0, color: :dull(200.0), seed: ~seed)
  report = with_an_early_phrase(room).checked()
  expect has_splices(report, [3.5, 5.5])
  expect is_about(report.noise_in(room.span(4.0, 4.8)), -60.0, within_db: 0.7)
}

test "a dull breath that runs into a patch is no splice and isn't noise" {
  set_time_limit(120s)
  seed = each(1..=20)
  var room = room_of(-68.0, seed: seed)
  room.turn_up(2.45, 2.85, 11.0)
  room.add_breath(2.15, length: 0.4, color: :dull(250.0), seed: ~seed)
  report = with_speech(room).checked()
  expect report.findings == [] and is_about(report.noise, -68.0)
}

// Four seconds, whose middle pause runs from 1 to 3 s.
fn long_pause(seed: Int) -> Take {
  room = room_of(-72.0, seconds: 4.0, seed: seed)
  with_speech(room, starts: [0.5, 3.0], length: 0.5, pitch: 500.0)
}

test "nor is one that only just runs off a patch" {
  var room = long_pause(0)
  room.turn_up(1.7, 2.3, 6.0)
  room.add_breath(1.612, length: 0.4, color: :dull(150.0), seed: -1)
  expect has_splices(room.checked(), [1.7, 2.3])
}

type RumbleHz = Int where 150 <= it <= 600
type PatchDb = Int where 6 <= it <= 10
type OffsetMs = Int where -300 <= it <= 300

test "wherever a dull breath is on a patch, it isn't room tone, and any splice is the patch's" (
  low_pass: RumbleHz,
  patch_db: PatchDb,
  offset_ms: OffsetMs,
  seed: Int,
) {
  set_time_limit(120s)
  var room = long_pause(seed)
  room.turn_up(1.7, 2.3, F64(patch_db))
  crest = 2.0 + ms(offset_ms)
  room.add_breath(crest - 0.2, length: 0.4, color: :dull(F64(low_pass)), seed: ~seed)
  report = room.checked()
  loudest = room.span(crest - 0.1, crest + 0.1)
  expect not report.room_tone.any(tone => tone.overlaps(loudest))
  for found in report.findings {
    expect [1.7, 2.3].any(edge => found.span.is_near(Span(0, 1).moved(room.sample_at(edge)), 1102))
  }
}
