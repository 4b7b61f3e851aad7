import random
import ../signals { buzz, tone, zeros }

// Both bands may find the same breath.
fn found_in(recording: Recording, pauses: [Span], faultless: [Span]) -> List<Span> {
  var found = List<Span>()
  for breath in find(recording, pauses, faultless) {
    if not found.has(breath) { found.push(breath) }
  }

  found
}

// The breaths in one pause, which has this sound at sample 4000.
fn breaths_around(sound: List<i16>) -> List<Span> {
  recording = Recording(8000, buzz(500, 100) + sound + buzz(500, 100))
  found_in(recording, [recording.whole()], [recording.whole()])
}

// Unlike buzz, this has no pitch. Its level is just as exact.
fn level_hiss(milliseconds: Size, height: i16) -> List<i16> {
  var rng = random.new(1)
  List.filled_by(milliseconds * 8, _ => if rng.below(2) == 0 { height } else { -height })
}

test "a swell of 4.03 dB is a breath, with 25 ms on each side, and one of 3.97 dB isn't" {
  expect breaths_around(buzz(100, 159)) == [Span(3800, 5000)]
  expect breaths_around(buzz(100, 158)) == []
}

test "a swell has to average 4 dB over 100 ms" {
  expect breaths_around(buzz(75, 159)) == []
  expect breaths_around(buzz(50, 253)) == [Span(3800, 4600)]
}

test "a breath lasts up to a second" {
  expect breaths_around(buzz(1000, 300)) == [Span(3800, 12_200)]
  expect breaths_around(buzz(1025, 300)) == []
}

test "sudden, level hiss is a breath until it lasts 200 ms" {
  expect breaths_around(level_hiss(175, 400)) == [Span(3800, 5600)]
  expect breaths_around(level_hiss(200, 400)) == []
}

test "a dropout in a breath doesn't count toward its second" {
  swell = buzz(100, 300)
  recording = Recording(8000, buzz(500, 100) + swell + zeros(2000) + swell + buzz(500, 100))
  expect found_in(recording, [recording.whole()], [Span(0, 4800), Span(20_800, 25_600)])
    == [Span(3800, 21_800)]
}

test "a swell at the start of a pause is compared with the hiss before the phrase" {
  recording = Recording(8000, buzz(500, 100) + tone(500) + buzz(100, 159) + buzz(400, 100))
  pauses = [Span(0, 4000), Span(8000, 12_000)]
  expect found_in(recording, pauses, pauses) == [Span(8000, 9000)]
}
