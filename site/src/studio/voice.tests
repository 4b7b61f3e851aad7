import ../audio/recording { Recording }
import ../checks/report { Report }
import ../signals { rounded }

test "a spoken phrase is one phrase, and has no faults of its own" {
  var rng = random.new(each(1..=10)), room = Hiss(7), samples = List<i16>()
  for value in say_phrase(edit rng, each(100.0, 200.0)) {
    samples.push(rounded(value + 20.0 * room.soft()))
  }

  checked = Report(Recording(rate, samples))
  expect checked.timeline.spans_of(:phrase).size == 1
  expect checked.findings.is_empty()
}

test "both kinds of hiss have a level of 1" {
  var air = Hiss(1), white = 0.0, soft = 0.0
  for _ in 0..50_000 {
    white += air.white().powi(2) / 50_000.0
    soft += air.soft().powi(2) / 50_000.0
  }

  expect white.is_near(1.0, 0.03) and soft.is_near(1.0, 0.03)
}
