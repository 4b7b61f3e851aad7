import ../signals { hiss, tone }

fn clicks_in(samples: List<i16>) -> List<Span> { find(Recording(8000, samples)) }

test "a spike is found at its own sample, in hiss and in speech" {
  var samples = hiss(300, 30.0) + tone(300)
  samples[1000] = -900
  samples[3605] += 4000
  expect clicks_in(samples) == [Span(1000, 1001), Span(3605, 3606)]
}

test "a click that rings is one click" {
  samples = hiss(100, 30.0) + [i16(6000), -5000, 3000, -1000] + hiss(100, 30.0)
  expect clicks_in(samples) == [Span(800, 803)]
}

test "loud hiss and a tone that starts suddenly aren't clicks" {
  expect clicks_in(hiss(2000, 5000.0)).is_empty()
  expect clicks_in(hiss(100, 10.0) + tone(100) + hiss(100, 10.0)).is_empty()
}

test "the regular pulses of a deep voice aren't clicks" {
  expect clicks_in(List.filled_by(4000, i => if i % 110 == 5 { i16(9000) } else { 0 })).is_empty()
}

test "a spike too faint to matter is left out" {
  expect clicks_in([0, 0, 0, 299, 0, 0, 0]).is_empty()
  expect clicks_in([0, 0, 0, 300, 0, 0, 0]) == [Span(3, 4)]
}

test "with nothing around it to compare with, a bend isn't a click" {
  expect clicks_in([0, 9000, 0]).is_empty()
}
