import ../signals { buzz, hiss, tone, zeros }
import ./report { checked, listed }

fn spikes_in(samples: List<i16>) -> List<Span> { find(Recording(8000, samples)) }

test "a spike is found at its own sample, in hiss and in speech" {
  var samples = hiss(300, 30.0) + tone(300)
  samples[1000] = -900
  samples[3605] += 4000
  expect spikes_in(samples) == [Span(1000, 1001), Span(3605, 3606)]
}

test "a click that rings is one click" {
  samples = hiss(100, 30.0) + [i16(6000), -5000, 3000, -1000] + hiss(100, 30.0)
  expect spikes_in(samples) == [Span(800, 803)]
}

test "loud hiss and a tone that starts suddenly aren't clicks" {
  expect spikes_in(hiss(2000, 5000.0)).is_empty()
  expect spikes_in(hiss(100, 10.0) + tone(100) + hiss(100, 10.0)).is_empty()
}

test "the regular pulses of a deep voice aren't clicks" {
  expect spikes_in(List.filled_by(4000, i => if i % 110 == 5 { i16(9000) } else { 0 })).is_empty()
}

test "a spike too faint to matter is left out" {
  expect spikes_in([0, 0, 0, 299, 0, 0, 0]).is_empty()
  expect spikes_in([0, 0, 0, 300, 0, 0, 0]) == [Span(3, 4)]
}

test "with nothing around it to compare with, a bend isn't a click" {
  expect spikes_in([0, 9000, 0]).is_empty()
}

// A spike of 4000 at sample 400, and another some samples later.
fn two_spikes(distance: Int, height: i16) -> List<i16> {
  var samples = zeros(200)
  samples[400] = 4000
  samples[400 + distance] = height
  samples
}

test "a click is at least four times as sharp as anything near it" {
  expect spikes_in(two_spikes(80, 1000)) == [Span(400, 401)]
  expect spikes_in(two_spikes(80, 1001)) == []
}

// A spike bends its neighbors too, so it reaches one sample further than the 160 of 20 ms.
test "a click is compared with just the 20 ms on each side" {
  expect spikes_in(two_spikes(161, 4000)) == []
  expect spikes_in(two_spikes(162, 4000)) == [Span(400, 401), Span(562, 563)]
}

test "a spike on the first or the last sample is found at that sample" {
  var samples = tone(300)
  samples[0] = 9000
  samples[2399] = 9000
  expect spikes_in(samples) == [Span(0, 1), Span(2399, 2400)]
}

type SpikeHeight = Int where 4000 <= it <= 20_000

test "a spike of one sample is listed at just that sample, wherever it is" (
  height: SpikeHeight,
  is_upward: Bool,
  is_in_a_word: Bool,
  from_start: u8,
  to_end: u8,
) {
  size = 200 + Int(from_start) + to_end
  at = each(Int(from_start), size - 1 - to_end)
  var samples = if is_in_a_word { tone(100) } else { buzz(100, 30) }
  samples.truncate(size)
  samples[at] += i16(if is_upward { height } else { -height })
  expect listed(checked(samples)) == ["click {at}-{at}"]
}
