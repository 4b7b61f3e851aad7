import ../audio/measure { amplitude }
import ../mixing { Take, Tick, ms }
import ../signals { buzz, hiss, tone }
import ../takes { good_take, room_of, with_speech }
import ./report { Report, checked, is_about, listed }

const tick_times: List<F64> = [0.5, 2.5, 4.5, 6.5]

fn with_four(tick: Tick) -> Take {
  var made = good_take(tone_db: -20.0)
  for time in tick_times { made.add_tick(time, tick) }

  made
}

fn expect_plain(report: Report, noise_db: F64 = -65.0) {
  expect report.timeline.spans_of(:phrase).size == 3 and report.timeline.spans_of(:pause).size == 4
  expect is_about(report.noise, noise_db, within_db: 0.3)
}

fn expect_four_clicks(report: Report, noise_db: F64 = -65.0) {
  expect report.findings.map(found => found.kind.name) == ["click", "click", "click", "click"]
  for i, time in tick_times {
    expect (F64(report.findings[i].span.start) / 44_100.0).is_near(time, 0.002)
  }

  expect_plain(report, noise_db: noise_db)
}

test "tall ticks in pauses are clicks" {
  expect_four_clicks(with_four(Tick { height: 12_000.0, decay: 0.002 }).checked())
}

test "faint ticks are clicks, and not noise" {
  expect_four_clicks(with_four(Tick { height: 800.0, decay: 0.0006 }).checked())
}

test "ticks with no pitch are clicks" {
  expect_four_clicks(with_four(Tick { height: 3000.0, decay: 0.002, pitch: none }).checked())
}

test "ticks are still clicks in a take that's turned down by 20 dB" {
  report = with_four(Tick { height: 12_000.0, decay: 0.002 }).checked(gain_db: -20.0)
  expect_four_clicks(report, noise_db: -85.0)
}

test "a spike of one sample keeps its exact sample" {
  var made = good_take(tone_db: -20.0)
  made.add_spike(2.5, 4000.0)
  report = made.checked()
  expect listed(report) == ["click 110250-110250"]
  expect_plain(report)
}

test "breaths aren't clicks" {
  var made = good_take(tone_db: -20.0)
  for time in [0.55, 2.55, 4.55] { made.add_breath(time) }
  report = made.checked()
  expect listed(report) == []
  expect_plain(report)
}

test "a clipped tick is listed as clipping, and not also as a click" {
  var made = good_take(tone_db: -20.0)
  made.add_tick(2.5, Tick { height: 45_000.0, decay: 0.002 })
  report = made.checked()
  expect listed(report) == [
    "clipping 110252-110253",
    "clipping 110258-110259",
    "clipping 110263-110264",
    "clipping 110269-110270",
  ]
  expect_plain(report)
}

// The word runs from 1 to 2 s.
fn with_one_word(room: Take) -> Take { with_speech(room, starts: [1.0], level_db: -20.0) }

table Speed | rate: recording.Rate {
  phone     | 8000
  low       | 22_050
  studio    | 48_000
}

type HeightDb = Int where -42 <= it <= 5
type HissDb = Int where -85 <= it <= -65
type DecayTenthsMs = Int where 2 <= it <= 200
type Pitch = Int where 300 <= it <= 3900
type LengthMs = Int where 2 <= it <= 19
type PlaceTenthsMs = Int where 0 <= it <= 4000

test "a tick of any height, shape and place in a pause is listed once, and isn't noise" (
  speed: Speed,
  height_db: HeightDb,
  hiss_db: HissDb,
  decay: DecayTenthsMs,
  pitch: Pitch?,
  length: LengthMs,
  place: PlaceTenthsMs,
  seed: Int,
) {
  set_time_limit(120s)
  var made = with_one_word(room_of(F64(hiss_db), seconds: 2.0, rate: speed.rate, seed: seed))
  plain = made.checked()
  time = 0.3 + F64(place) / 10_000.0
  tick = Tick {
    height: amplitude(F64(height_db)),
    decay: F64(decay) / 10_000.0,
    pitch: pitch.map(hertz => F64(hertz)),
    length: ms(length),
  }

  made.add_tick(time, tick)
  report = made.checked()
  sound = Span(made.sample_at(time), made.sample_at(time) + made.sample_at(tick.length))

  // A faint tick may not stand four times as high as the hiss.
  room = plain.recording.measure(Span(0, speed.rate))
  if report.recording.measure(sound).peak() < max(33, 4 * room.peak()) { return }

  cuts = report.findings.count(found => found.kind is :clipping | :flat_top)
  expect report.findings.count(found => found.kind == :click) == if cuts > 0 { 0 } else { 1 }
  plain_db = plain.noise.rms_db() else panic("there's always hiss")
  expect is_about(report.noise, plain_db, within_db: 0.3)

  // A tick that starts or stops at once bends the wave at the sample beside it too.
  bent = Span(sound.start - 1, sound.end + 1)
  expect report.findings.all(found => found.kind != :seam and bent.contains(found.span))
}

// A square wave of 500 Hz, which is too long and too steady to be a spike.
fn knock(size: Size, height: i16) -> List<i16> {
  List.filled_by(size, i => if i / 8 % 2 == 0 { height } else { -height })
}

// Puts a sound at sample 8000, in the middle of a pause of buzz.
fn in_a_pause(sound: List<i16>, room: i16 = 5) -> Report {
  checked(tone(500) + buzz(500, room) + sound + buzz(500, room) + tone(500))
}

test "a click lasts up to 20 ms" {
  expect listed(in_a_pause(knock(160, 100))) == ["click 8000-8159"]
  expect listed(in_a_pause(knock(161, 100))) == []
}

test "a click peaks above -60 dBFS" {
  expect listed(in_a_pause(knock(40, 33))) == ["click 8000-8039"]
  expect listed(in_a_pause(knock(40, 32))) == []
}

test "a click is at least four times as high as the room" {
  expect listed(in_a_pause(knock(40, 120), room: 30)) == ["click 8000-8039"]
  expect listed(in_a_pause(knock(40, 119), room: 30)) == []
}

test "a click is compared with just the 100 ms on each side" {
  pair = knock(40, 2000) + buzz(100, 5) + knock(40, 2000)
  expect listed(in_a_pause(pair)) == ["click 8000-8039", "click 8840-8879"]
  expect listed(in_a_pause(pair[..100] + pair[101..])) == []
}

test "two knocks within 20 ms are one click" {
  pair = knock(16, 2000) + buzz(15, 5) + knock(16, 1500)
  expect listed(in_a_pause(pair)) == ["click 8000-8151"]
}

test "a sound beside a word, or between two, isn't chased" {
  (pause, click) = (buzz(500, 5), knock(40, 2000))
  expect listed(checked(pause + click + buzz(90, 5) + tone(500))) == []
  soft = tone(500, peak: 400.0)
  expect listed(checked(pause + soft + knock(80, 2000) + soft + pause)) == []
}

test "a click that makes three frames loud is still a phrase, and is listed too" {
  report = in_a_pause(buzz(5, 5) + knock(160, 2000) + buzz(5, 5))
  expect report.timeline.spans_of(:phrase)[1] == Span(8000, 8240)
  expect listed(report) == ["click 8040-8199"]
}

test "a click needs 20 ms of something else to compare it with" {
  expect listed(checked(knock(40, 100) + buzz(20, 5))) == ["click 0-39"]
  expect listed(checked(knock(40, 100) + buzz(20, 5)[1..])) == []
}

test "a faint spike keeps its exact sample, even if the hiss nearby is over a quarter of it" {
  expect listed(in_a_pause([26] + buzz(10, 20) + [100], room: 20)) == ["click 8081-8081"]
}

test "a thump and a spike within 20 ms are one click, but a later spike is another" {
  // This is smooth enough to let the spike stand out, and is over 500 from 8011 to 8069.
  thump = List.filled_by(80, i => i16(2000 - 50 * (i - 40).abs()))
  expect listed(in_a_pause(thump + buzz(5, 5) + [480])) == ["click 8011-8120"]
  expect listed(in_a_pause(thump + buzz(25, 5) + [480])) == ["click 8011-8069", "click 8280-8280"]
}

test "a spike on a thump keeps its exact sample, and the thump isn't noise" {
  var thump = tone(5, peak: 2000.0)
  thump[20] = 1500
  report = in_a_pause(thump)
  expect listed(report) == ["click 8020-8020"]
  expect report.noise.peak() == 5
}

test "a spike that rings for under 1 ms keeps just its sharpest samples" {
  expect listed(in_a_pause([6000, -3300, 1600, -600])) == ["click 8000-8001"]
}

test "a click with a flat top is listed as just that, and isn't noise" {
  report = in_a_pause([i16(1000), 3000, 3000, 3000, 3000, 3000, 1000] + knock(140, 60))
  expect listed(report) == ["flat_top 8001-8005"]
  expect report.noise.peak() == 5
}

test "a click that rings on past 20 ms is one finding, and its ringing isn't noise" {
  var made = with_one_word(room_of(-85.0, seconds: 2.0))
  made.add_tick(0.5, Tick { height: each(100.0, 400.0), decay: 0.012, length: 0.15 })
  report = made.checked()
  expect report.findings.map(found => found.kind.name) == ["click"]
  expect is_about(report.noise, -85.0, within_db: 0.3)
}

test "a quick tick's ringing isn't noise, even with a word just 90 ms away" {
  var made = with_one_word(room_of(-65.0, seconds: 3.0))
  made.add_tick(each(0.91, 2.09), Tick { height: 23_000.0, decay: each(0.0004, 0.0005) })
  report = made.checked()
  expect report.findings.map(found => found.kind.name) == ["click"]
  expect is_about(report.noise, -65.0, within_db: 0.3)
}

test "a spike on a splice costs no more room tone than any other spike" {
  samples = tone(500) + buzz(500, 30) + [i16(9000)] + buzz(500, 90) + tone(500)
  expect checked(samples).room_tone == [Span(4400, 7992), Span(8009, 11_600)]
}

test "a click costs the room tone just 20 ms on each side" {
  expect in_a_pause(knock(40, 100)).room_tone == [Span(4400, 7840), Span(8200, 11_600)]
}

type AnyHissDb = Int where -100 <= it <= -25
type BreathMs = Int where 100 <= it <= 900
type BreathDb = Int where -65 <= it <= -35

test "hiss and breaths give no clicks" (
  speed: Speed,
  hiss_db: AnyHissDb,
  length: BreathMs,
  breath_db: BreathDb,
  seed: Int,
) {
  set_time_limit(120s)
  var made = with_one_word(room_of(F64(hiss_db), seconds: 3.0, rate: speed.rate, seed: seed))
  made.add_breath(2.05, length: ms(length), level_db: F64(breath_db))
  expect not made.checked().findings.any(found => found.kind == :click)
}

test "a scrap of hiss is no click, however short it is" {
  expect checked(hiss(each(1..=60), 100.0)).findings == []
}
