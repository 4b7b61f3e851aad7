import ../audio/recording { Recording }
import ../audio/span { Span }
import ../mixing { Take, Tick, ms }
import ../signals { buzz, shifted, tone, zeros }
import ../takes {
  flat_tick, gappy_take, good_take, humming_take, pickup_take, ringing_click, room_of, slow_take,
  with_speech,
}
import ./speech { times }
import ./verdict { judged }

test "the good take's figures are those worked out by hand" {
  found = Figures.of(good_take().checked())
  expect found.rms == some(-21.7) and found.peak == some(-14.9) and found.noise == :known(-65.0)
  expect times(found.lulls) == "1.00 1.00 1.00" and found.offset is none
}

test "clicks that are phrases of their own don't shorten the head or the gap" {
  report = gappy_take().checked()
  expect report.timeline.spans_of(:phrase).size == 5
  expect times(Figures.of(report).lulls) == "1.00 4.00 1.00"
}

test "a click that rings for 50 ms is listed, and doesn't split its gap" {
  var made = slow_take()
  made.add_tick(6.005, ringing_click)
  report = made.checked()
  expect report.timeline.spans_of(:phrase).size == 4
  expect times(Figures.of(report).lulls) == "1.00 4.00 1.00"
  expect report.findings.map(found => (found.kind.name, found.span.start / 441)) == [("click", 600)]
}

test "a word of 150 ms does split its gap" {
  var made = slow_take()
  made.add_tone(6.0, 6.15, -17.0)
  report = made.checked()
  expect times(Figures.of(report).lulls) == "1.00 2.00 1.00" and report.findings == []
  expect judged(Figures.of(report)).is_ready()
}

test "a tick just before the first word doesn't end the head" {
  var made = room_of(-65.0, seconds: 1.0, seed: 2)
  made.add_tick(0.965, flat_tick)
  samples = made.samples() + good_take().samples()[37_485..]
  found = Figures.of(Report(Recording(44_100, samples)))
  expect times(found.lulls) == "1.15 1.00 1.00" and judged(found).not_passing() == [:head]
}

test "two ticks that make one phrase don't split a gap" {
  var made = slow_take()
  for time in [5.905, 6.005] { made.add_tick(time, flat_tick) }
  found = Figures.of(made.checked())
  expect times(found.lulls) == "1.00 4.00 1.00" and judged(found).not_passing() == [:gap]
}

// The head, the two gaps and the tail of `timed_take`, in milliseconds.
table Place | start: Size | end: Size {
  head      | 0           | 700
  short_gap | 1200        | 1700
  long_gap  | 2200        | 3200
  tail      | 3700        | 4000
}

fn timed_take(speech_db: Int, seed: Int) -> Take {
  room = room_of(F64(speech_db - 48), seconds: 4.0, rate: 16_000, seed: seed)
  with_speech(room, starts: [0.7, 1.7, 3.2], length: 0.5, level_db: F64(speech_db))
}

type SpeechDb = Int where -35 <= it <= -15
type Height = Int where 500 <= it <= 30_000
type DecayMs = Int where 1 <= it <= 40
type Pitch = Int where 100 <= it <= 4000
type Percent = Int where 0 <= it <= 100
type ApartMs = Int where 50 <= it <= 300

test "a click that's clear of the words changes no time, however high it is or long it rings" (
  speech_db: SpeechDb,
  height: Height,
  decay: DecayMs,
  pitch: Pitch?,
  starts_with_a_spike: Bool,
  place: Place,
  along: Percent,
  seed: Int,
) {
  set_time_limit(120s)
  var made = timed_take(speech_db, seed)
  length = min(240, 8 * decay)
  time = ms(place.start + 30) + F64((place.end - place.start - 60 - length) * along) / 100_000.0
  made.add_tick(time, Tick {
    height: F64(height),
    decay: ms(decay),
    pitch: pitch.map(hertz => F64(hertz)),
    length: ms(length),
  })

  if starts_with_a_spike { made.add_spike(time, F64(height)) }
  expect_the_same_times(made)
}

test "nor does any row of ticks" (speech_db: SpeechDb, height: Height, apart: ApartMs, seed: Int) {
  set_time_limit(120s)
  var made = timed_take(speech_db, seed)
  for place in Place.all {
    var at = place.start + 20
    while at + 40 <= place.end {
      made.add_tick(ms(at), Tick { ..flat_tick, height: F64(height) })
      at += apart
    }
  }

  expect_the_same_times(made)
}

fn expect_the_same_times(made: Take) {
  lulls = Figures.of(made.checked()).lulls else panic("expected speech")
  expect ([lulls.head] + lulls.gaps + [lulls.tail]).map(lull => (Int(lull.start), Int(lull.end)))
    == Place.all.map(place => (16 * place.start, 16 * place.end))
}

test "a take that's cut one sample into a frame, in a word, has no tail" {
  report = Report(Recording(44_100, good_take().samples()[..242_551]))
  expect report.timeline.spans_of(:phrase).size == 3
  expect times(Figures.of(report).lulls) == "1.00 1.00 0.00"
}

test "hiss alone has no times, and zeros alone have no figures at all" {
  found = Figures.of(room_of(-65.0).checked())
  expect found.rms == some(-65.0) and found.lulls is none
  expect Figures.of(Report(Recording(8000, zeros(500))))
    == Figures { rms: none, peak: none, noise: :unknown(:no_room_tone), lulls: none, offset: none }
}

fn stretch(from_ms: Size, to_ms: Size, rate: Size = 44_100) -> NoiseSource {
  :stretch(Span(from_ms * rate / 1000, to_ms * rate / 1000))
}

test "a stretch gives the noise of its own room tone, and changes no other figure" {
  report = pickup_take().checked()
  usual = Figures.of(report)
  expect usual.noise == :known(-58.3)

  // The third is mostly speech, and the fourth is nothing else.
  cases: List<(NoiseSource, Noise)> = [
    (stretch(2200, 2800), :known(-65.0)),
    (stretch(4200, 4800), :known(-53.0)),
    (stretch(1200, 2800), :known(-65.0)),
    (stretch(1200, 1800), :unknown(:no_room_tone)),
  ]
  for (source, expected) in cases {
    found = Figures.of(report, source: source)
    expect found
      == Figures { ..usual, noise: expected, noise_source: source, room_tone: found.room_tone }
  }
}

test "a stretch that just reaches into a pause has too little room tone to give the noise" {
  report = humming_take().checked()
  found = Figures.of(report, source: stretch(1200, each(2053, 2300)))
  expect found.noise == :unknown(:too_little_room_tone) and judged(found).not_passing() == [:noise]
}

test "350 ms of room tone is enough, and so is a recording's last half second" {
  samples = humming_take().samples()
  (size, source) = each((samples.size, stretch(1200, 2400)), (286_650, stretch(6000, 6500)))
  found = Figures.of(Report(Recording(44_100, samples[..size])), source: source)
  expect found.noise is :known(level) and -56.1 <= level <= -55.7
}

test "exactly 300 ms in all is enough for a stretch, and the whole recording can have less" {
  // Each pause has 150 ms of room tone, and the second one's ends at sample 11,600.
  report = Report(Recording(8000, (tone(500) + buzz(250, 30)).repeat(2) + tone(500)))
  expect Figures.of(report, source: :stretch(Span(0, 11_600))).noise == :known(-60.8)
  expect Figures.of(report, source: :stretch(Span(0, 11_599))).noise
    == :unknown(:too_little_room_tone)
  expect Figures.of(Report(Recording(8000, tone(500) + buzz(250, 30)))).noise == :known(-60.8)
}

test "digital silence in a stretch can't flatter the noise" {
  report = Report(Recording(8000, buzz(1000, 30) + zeros(600) + buzz(1000, 30) + tone(1000)))
  expect Figures.of(report, source: stretch(700, 1600, rate: 8000)).noise == :known(-60.8)
  expect Figures.of(report, source: stretch(900, 1600, rate: 8000)).noise
    == :unknown(:too_little_room_tone)
  expect Figures.of(report, source: stretch(1000, 1600, rate: 8000)).noise
    == :unknown(:no_room_tone)
}

test "a DC offset still counts, though the stretch is too short to show one" {
  report = Report(Recording(8000, shifted(buzz(2000, 30) + tone(1000), 20)))
  expect Figures.of(report, source: stretch(500, 1000, rate: 8000)).offset == some(20)
}
