import ../audio/recording { Recording }
import ../chapters { gappy_take, good_take, hiss_alone }
import ../signals { zeros }
import ./speech { times }

test "the good take's figures are those worked out by hand" {
  found = Figures.of(good_take().checked())
  expect found.rms == some(-21.7) and found.peak == some(-14.9) and found.noise == some(-65.0)
  expect times(found.lulls) == "1.00 1.00 1.00" and found.offset is none
}

test "clicks that are phrases of their own don't shorten the head or the gap" {
  report = gappy_take().checked()
  expect report.timeline.spans_of(:phrase).size == 5
  expect times(Figures.of(report).lulls) == "1.00 4.00 1.00"
}

test "hiss alone has no times, and zeros alone have no figures at all" {
  found = Figures.of(hiss_alone().checked())
  expect found.rms == some(-65.0) and found.lulls is none
  expect Figures.of(Report(Recording(8000, zeros(500))))
    == Figures { rms: none, peak: none, noise: none, lulls: none, offset: none }
}
