import ../audio/measure { amplitude }
import ../ticks { Take, Tick }
import ./report { Report }

const tick_times: List<F64> = [0.5, 2.5, 4.5, 6.5]

fn with_four(tick: Tick) -> Take {
  var made = Take()
  for time in tick_times { made.add_tick(time, tick) }

  made
}

fn listed(report: Report) -> List<Text> {
  report.findings.map(found => "{found.kind.name} {found.span.start}-{found.span.last()}")
}

fn has_noise(report: Report, level_db: F64) -> Bool {
  report.noise.rms_db() is some(measured) and measured.is_near(level_db, 0.3)
}

fn expect_plain(report: Report, noise_db: F64 = -65.0) {
  expect report.timeline.spans_of(:phrase).size == 3 and report.timeline.spans_of(:pause).size == 4
  expect has_noise(report, noise_db)
}

fn expect_four_clicks(report: Report, noise_db: F64 = -65.0) {
  expect report.findings.map(found => found.kind.name) == ["click", "click", "click", "click"]
  for i, time in tick_times {
    expect (F64(report.findings[i].span.start) / 44_100.0).is_near(time, 0.002)
  }

  expect_plain(report, noise_db: noise_db)
}

test "tall ticks in pauses are clicks" {
  expect_four_clicks(with_four(Tick { height: 12_000.0, decay: 0.002 }).checked())
}

test "faint ticks are clicks, and not noise" {
  expect_four_clicks(with_four(Tick { height: 800.0, decay: 0.0006 }).checked())
}

test "ticks with no pitch are clicks" {
  expect_four_clicks(with_four(Tick { height: 3000.0, decay: 0.002, pitch: none }).checked())
}

test "ticks are still clicks in a take that's turned down by 20 dB" {
  report = with_four(Tick { height: 12_000.0, decay: 0.002 }).checked(gain: 0.1)
  expect_four_clicks(report, noise_db: -85.0)
}

test "a spike of one sample keeps its exact sample" {
  var made = Take()
  made.add_spike(110_250, 4000.0)
  report = made.checked()
  expect listed(report) == ["click 110250-110250"]
  expect_plain(report)
}

test "breaths aren't clicks" {
  var made = Take()
  for time in [0.55, 2.55, 4.55] { made.add_breath(time) }
  report = made.checked()
  expect listed(report) == []
  expect_plain(report)
}

test "a clipped tick is listed as clipping, and not also as a click" {
  var made = Take()
  made.add_tick(2.5, Tick { height: 45_000.0, decay: 0.002 })
  report = made.checked()
  expect listed(report) == [
    "clipping 110252-110253",
    "clipping 110258-110259",
    "clipping 110263-110264",
    "clipping 110269-110270",
  ]
  expect_plain(report)
}

table Speed | rate: recording.Rate {
  phone     | 8000
  low       | 22_050
  studio    | 48_000
}

type HeightDb = Int where -42 <= it <= 5
type HissDb = Int where -85 <= it <= -65
type DecayTenthsMs = Int where 2 <= it <= 200
type Pitch = Int where 300 <= it <= 3900
type LengthMs = Int where 2 <= it <= 19
type PlaceTenthsMs = Int where 0 <= it <= 4000

test "a tick of any height, shape and place in a pause is listed once, and isn't noise" (
  speed: Speed,
  height_db: HeightDb,
  hiss_db: HissDb,
  decay: DecayTenthsMs,
  pitch: Pitch?,
  length: LengthMs,
  place: PlaceTenthsMs,
  seed: Int,
) {
  set_time_limit(120s)
  var made = Take(seconds: 2, rate: speed.rate, hiss_db: F64(hiss_db), seed: seed)
  plain = made.checked()
  time = 0.3 + F64(place) / 10_000.0
  tick = Tick {
    height: amplitude(F64(height_db)),
    decay: F64(decay) / 10_000.0,
    pitch: pitch.map(hertz => F64(hertz)),
    length: F64(length) / 1000.0,
  }

  made.add_tick(time, tick)
  report = made.checked()
  sound = Span(made.sample_at(time), made.sample_at(time) + made.sample_at(tick.length))

  // A faint tick may not stand four times as high as the hiss.
  hiss = plain.recording.measure(Span(0, speed.rate))
  if report.recording.measure(sound).peak() < max(33, 4 * hiss.peak()) { return }

  cuts = report.findings.count(found => found.kind is :clipping | :flat_top)
  expect report.findings.count(found => found.kind == :click) == if cuts > 0 { 0 } else { 1 }
  expect has_noise(report, F64(hiss_db))

  // A tick that starts or stops at once bends the wave at the sample beside it too.
  bent = Span(sound.start - 1, sound.end + 1)
  expect report.findings.all(found => found.kind != :seam and bent.contains(found.span))
}
