// Tells a voice from hiss, at any level, by whether the wave repeats itself.
import ./recording { Recording, samples_in }
import ./span { Span }

// One cycle of a deep voice, at about 70 Hz.
const longest_cycle_ms = 14

// Compares the start of a span with itself a little later. A voice differs far less after one whole
// cycle than after the shorter delays, and hiss doesn't.
pub fn has_pitch(recording: Recording, span: Span) -> Bool {
  samples = recording.samples[span.start..span.end]
  cycle = min(samples_in(longest_cycle_ms, recording.rate), samples.size / 2)
  var total = 0.0
  for delay in 1..=cycle {
    var difference = 0.0
    for at in 0..cycle {
      difference += (F64(samples[at]) - F64(samples[at + delay])).powi(2)
    }

    total += difference
    if difference < total / F64(delay) / 4.0 { return true }
  }

  false
}
