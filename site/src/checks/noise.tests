import ../mixing { Take, TurnDownDb, ms }
import ../signals { buzz, rattle, tone, zeros }
import ../takes { bare_take, gated_take, plain_rate, with_soft_endings }
import ./finding
import ./report { checked, is_about, listed }

test "only the given spans are measured" {
  recording = Recording(8000, [3, -4, 9000, 0, 5])
  expect measure(recording, [Span(0, 2), Span(4, 5)])
    == Measure { count: 3, sum: 4, energy: 50, low: -4, high: 5 }
}

test "a span that cuts through the room tone measures just the part that's in it" {
  (recording, tones) = (Recording(8000, [3, -4, 9000, 2, 5]), [Span(0, 2), Span(3, 5)])
  expect measure_in(recording, tones, Span(1, 4))
    == Measure { count: 2, sum: -2, energy: 20, low: -4, high: 2 }
  expect measure_in(recording, tones, Span(2, 3)) == Measure {}
}

test "a gated take has no noise to measure, however long it is" {
  times = each(1, 40)
  report = checked(gated_take().samples().repeat(times), rate: 16_000)
  expect report.timeline.spans_of(:phrase).size == 3 * times
  expect report.findings.map(found => found.kind)
    == List.filled(3 * times + 1, finding.Kind.silence)
  expect report.noise.count == 0
}

type FringeMs = Int where 1 <= it <= 300
type ClosedMs = Int where 200 <= it <= 1000
type BreathMs = Int where 150 <= it <= 900
type FaintDb = Int where -70 <= it <= -47

test "whatever a gate lets through around speech isn't noise" (
  word_end: FringeMs,
  closed: ClosedMs,
  word_start: FringeMs,
  faint_db: FaintDb,
  breath: BreathMs?,
  down_db: TurnDownDb,
) {
  set_time_limit(120s)
  second = 2000 + word_end + closed + word_start
  silence = Take(seconds: ms(second + 2000), rate: plain_rate)
  var made = with_soft_endings(silence, starts: [1.0, ms(second)])
  made.add_tone(2.0, ms(2000 + word_end), F64(faint_db))
  made.add_hiss(ms(second - word_start), ms(second), F64(faint_db))
  if breath is some(length) { made.add_breath(ms(950 - length), length: ms(length)) }
  report = made.checked(gain_db: -F64(down_db))
  expect report.timeline.spans_of(:phrase).size == 2
  expect not report.findings.any(found => found.kind == :seam)
  expect report.noise.count == 0
}

test "real room tone is still measured beside a long silence, or around a dropout" {
  padded = tone(500) + buzz(350, 30) + zeros(5000)
  expect checked(padded).room_tone == [Span(4400, 6800)]
  holed = tone(500) + buzz(150, 30) + zeros(100) + buzz(150, 30) + tone(500)
  expect checked(holed).room_tone == [Span(4400, 5200), Span(6000, 6800)]
}

test "a rattle that's too long for a breath is neither noise nor a splice" {
  samples = tone(500) + buzz(300, 30) + rattle(50) + buzz(300, 30) + tone(500)
  expect checked(samples).noise.peak() == 30
  expect listed(checked(samples)) == []
}

// How many milliseconds each stretch of room tone lasts, with a phrase on both sides of each pause.
fn room_tone_ms(pauses: List<List<i16>>) -> List<Int> {
  samples = tone(500) + pauses.flat_map(pause => pause + tone(500))
  checked(samples).room_tone.map(stretch => stretch.size() / 8)
}

test "a pause is gated only if its silence is longer than its room tone" {
  expect room_tone_ms([buzz(150, 30) + zeros(200) + buzz(150, 30)]) == [100, 100]
  expect room_tone_ms([buzz(150, 30) + zeros(201) + buzz(149, 30)]) == []
}

test "in a gated pause, a stretch counts once it lasts 300 ms" {
  expect room_tone_ms([buzz(349, 30) + zeros(1001) + buzz(350, 30)]) == [300]
}

test "a short pause keeps its room tone until more than half of the pauses are gated" {
  (short, gated) = (buzz(250, 30), zeros(400))
  expect room_tone_ms([short, gated]) == [150]
  expect room_tone_ms([short, gated, gated]) == []
}

test "a breath that opens a gate isn't noise, even if the next pause's scraps are louder" {
  var made = with_soft_endings(Take(seconds: 4.23, rate: plain_rate), starts: [1.0, 2.23])
  made.add_breath(0.628, length: 0.322)
  made.add_tone(2.0, 2.001, -47.0)
  made.add_hiss(2.201, 2.23, -47.0)
  expect made.checked().noise.count == 0
}

test "steady hiss between two silences is still room tone" {
  var made = bare_take()
  made.add_hiss(2.3, 2.7, -65.0, seed: each(1..=10))
  report = made.checked()
  expect report.breathing == [] and is_about(report.noise, -65.0)
}
