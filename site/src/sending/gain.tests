import ../takes { clipped_take, good_take }
import ./figures { Figures }
import ./verdict { fine, judged }
import ./wording

fn said(figures: Figures) -> Text { wording.gain_advice(judged(figures)) else "nothing" }

test "a soft take is turned up, and a loud one down, just as far as the limit" {
  (tone_db, rms, advised) = each((-20.0, "−23.7", "+0.7"), (-12.0, "−15.7", "−2.3"))
  verdict = judged(Figures.of(good_take(tone_db: tone_db).checked()))
  expect verdict.not_passing() == [:rms] and wording.figure(verdict, :rms) == "{rms} dBFS"
  expect said(verdict.figures).starts_with("Apply a gain of {advised} dB ")
}

test "no gain helps a take that's too close to its hiss" {
  figures = Figures.of(good_take(tone_db: -26.0).checked())
  expect figures.rms == some(-29.7)
  expect said(figures) == "No gain helps: the noise can’t pass while the RMS does."
}

test "a clipped take is turned down until its RMS passes too" {
  expect advice(judged(Figures.of(clipped_take().checked()))) == some(:apply(-7.7))
}

test "the peak or the noise alone can call for a gain, or rule one out" {
  expect advice(judged(Figures { ..fine, peak: 0.0 })) == some(:apply(-3.0))
  expect advice(judged(Figures { ..fine, noise: :known(-59.9) })) == some(:apply(-0.1))
  expect said(Figures { ..fine, rms: -20.1, peak: 0.0 })
    == "No gain helps: the peak can’t pass while the RMS does."
  expect said(Figures { ..fine, rms: -30.0, noise: :known(-65.0) })
    == "No gain helps: the peak and the noise can’t pass while the RMS does."
}

test "unknown noise is left out, and isn't promised to pass" {
  expect said(Figures { ..fine, noise: :unknown(:no_room_tone) }) == "nothing"
  expect said(Figures { ..fine, rms: -24.0, noise: :unknown(:no_room_tone) })
    == "Apply a gain of +1.0 dB to bring the RMS and peak within their limits."
}
