import ../signals { buzz, hiss, tone }

// Hiss of RMS 330 is at -39.9 dBFS, and the tone is at -15.1.
fn found_in(samples: List<i16>) -> Text {
  loudest_hiss_db(Recording(8000, samples), -100.0, 0.0)?.to_fixed(0) else "none"
}

fn spoken_over(room: List<i16>, phrase: List<i16> = tone(500)) -> List<i16> { room + phrase + room }

test "the loudest take's hiss is found, wherever that take is" {
  (quiet, noisy) = (spoken_over(hiss(400, 33.0)), spoken_over(hiss(400, 330.0)))
  expect found_in(quiet) == "-60"
  expect found_in(each(quiet + noisy, noisy + quiet, quiet + noisy + quiet)) == "-40"
}

test "hiss is steady for 300 ms" {
  expect found_in(spoken_over(hiss(300, 330.0))) == "-40"
  expect found_in(spoken_over(hiss(200, 330.0))) == "none"
}

test "a phrase lasts up to 29.6 s, so that the hiss is back within 30 s" {
  expect found_in(spoken_over(hiss(400, 330.0), phrase: tone(29_600))) == "-40"
  expect found_in(spoken_over(hiss(400, 330.0), phrase: tone(29_700))) == "none"
}

test "a phrase of 29.5 s is short enough wherever it starts" {
  room = hiss(500 + each(1, 30, 60, 99), 330.0)
  expect found_in(spoken_over(room, phrase: tone(29_500))) == "-40"
}

test "speech stands 15 dB above the hiss" {
  expect found_in(spoken_over(hiss(400, 330.0), phrase: buzz(500, 2000))) == "-40"
  expect found_in(spoken_over(hiss(400, 330.0), phrase: buzz(500, 1750))) == "none"
}

test "a long hush, the breaths around a phrase and a soft voice aren't hiss" {
  (room, air, soft) = (hiss(400, 33.0), hiss(400, 330.0), tone(400, peak: 460.0))
  expect found_in(room + tone(500) + hiss(3000, 330.0) + tone(500) + room) == "-60"
  expect found_in(room + air + tone(500) + hiss(100, 33.0) + air + room) == "-60"
  expect found_in(room + spoken_over(soft) + room) == "-60"
}
