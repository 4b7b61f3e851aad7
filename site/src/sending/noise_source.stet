// Where the background noise is taken from.
import ../audio/recording { Rate }
import ../audio/span { Span }

pub type NoiseSource = whole_recording | stretch(Span)

// Returns false if the selection is under half a second.
pub fn NoiseSource.choose(edit self, selected: Span, rate: Rate) -> Bool {
  claim result == (selected.size() * 1000 >= 500 * rate)
  claim self == if result { :stretch(selected) } else { old self }

  if 2 * selected.size() < rate { return false }
  self = :stretch(selected)
  true
}

test "half a second is taken, and a sample less leaves the old stretch" {
  (rate, least) = each((44_100, 22_050), (11_025, 5513))
  var source = NoiseSource.whole_recording
  expect source.choose(Span(0, least), rate)
  expect not source.choose(Span(1, least), rate)
  expect source == :stretch(Span(0, least))
}
