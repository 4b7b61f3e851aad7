import ../audio/units
import ../mixing { ms }
import ../signals { buzz, hiss, tone }
import ../takes { good_take, joined_takes, plain_phrases, room_of }
import ./report { checked, is_about }

// Hiss of RMS 330 is at -39.9 dBFS, and the tone is at -15.1.
fn found_in(samples: List<i16>) -> Text {
  loudest_hiss_db(Recording(8000, samples), -100.0, 0.0)?.to_fixed(0) else "none"
}

fn spoken_over(room: List<i16>, phrase: List<i16> = tone(500)) -> List<i16> { room + phrase + room }

test "the loudest take's hiss is found, wherever that take is" {
  (quiet, noisy) = (spoken_over(hiss(400, 33.0)), spoken_over(hiss(400, 330.0)))
  expect found_in(quiet) == "-60"
  expect found_in(each(quiet + noisy, noisy + quiet, quiet + noisy + quiet)) == "-40"
}

test "hiss is steady for 300 ms" {
  expect found_in(spoken_over(hiss(300, 330.0))) == "-40"
  expect found_in(spoken_over(hiss(200, 330.0))) == "none"
}

test "a phrase lasts up to 29.6 s, so that the hiss is back within 30 s" {
  expect found_in(spoken_over(hiss(400, 330.0), phrase: tone(29_600))) == "-40"
  expect found_in(spoken_over(hiss(400, 330.0), phrase: tone(29_700))) == "none"
}

test "a phrase of 29.5 s is short enough wherever it starts" {
  room = hiss(500 + each(1, 30, 60, 99), 330.0)
  expect found_in(spoken_over(room, phrase: tone(29_500))) == "-40"
}

test "speech stands 15 dB above the hiss" {
  expect found_in(spoken_over(hiss(400, 330.0), phrase: buzz(500, 2000))) == "-40"
  expect found_in(spoken_over(hiss(400, 330.0), phrase: buzz(500, 1750))) == "none"
}

test "a long hush, the breaths around a phrase and a soft voice aren't hiss" {
  (room, air, soft) = (hiss(400, 33.0), hiss(400, 330.0), tone(400, peak: 460.0))
  expect found_in(room + tone(500) + hiss(3000, 330.0) + tone(500) + room) == "-60"
  expect found_in(room + air + tone(500) + hiss(100, 33.0) + air + room) == "-60"
  expect found_in(room + spoken_over(soft) + room) == "-60"
}

test "a much noisier take keeps its pauses, and its splice is listed" {
  made = joined_takes(-55.0, 4.5, -42.0)
  report = made.checked()
  expect report.timeline.spans_of(:phrase) == plain_phrases
  expect report.findings.map(found => found.kind.name) == ["seam"]
  expect is_about(report.noise_in(made.span(6.0, 7.0)), -42.0)
}

test "a noisier take keeps its pauses and its splice, even if its one phrase is long" {
  var noisy = room_of(-42.0, seconds: 14.0, seed: 2)
  noisy.add_tone(1.0, 13.0, -20.0)
  report = checked(good_take(tone_db: -20.0).samples() + noisy.samples(), rate: 44_100)
  expect report.timeline.spans_of(:phrase).size == 4 and report.timeline.spans_of(:pause).size == 5
  expect units.level(report.noise.rms_db()) == "−46.7 dBFS"
  [found] = report.findings else panic("expected one finding")
  expect found.kind == :seam and (F64(found.span.start) / 44_100.0).is_near(7.0, 0.01)
}

test "a quiet lead-in doesn't stand for the noise of a noisy narration" {
  report = joined_takes(-90.0, 0.5, -50.0).checked()
  expect report.timeline.spans_of(:phrase) == plain_phrases
  expect is_about(report.noise, -50.6)
}

type NoisyDb = Int where -60 <= it <= -40
type StepDb = Int where 6 <= it <= 40
type JoinMs = Int where 2400 <= it <= 4600

test "two joined takes keep their phrases and their own noise, however unlike their hiss is" (
  noisy_db: NoisyDb,
  step_db: StepDb,
  is_noisy_first: Bool,
  join: JoinMs,
  seed: Int,
) {
  set_time_limit(120s)
  (noisy, quiet) = (F64(noisy_db), F64(max(noisy_db - step_db, -85)))
  (before_db, after_db) = if is_noisy_first { (noisy, quiet) } else { (quiet, noisy) }
  made = joined_takes(before_db, ms(join), after_db, seed: seed)
  report = made.checked()
  expect report.timeline.spans_of(:phrase) == plain_phrases
  expect is_about(report.noise_in(made.span(0.0, 1.0)), before_db)
  expect is_about(report.noise_in(made.span(6.0, 7.0)), after_db)
  expect report.findings.map(found => found.kind.name) == ["seam"]
  expect report.findings[0].span.overlaps(made.span(ms(join - 25), ms(join + 25)))
}
