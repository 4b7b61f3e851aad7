// Finds spikes, which are clicks where the wave bends far more sharply than anywhere nearby.
// The other kind of click is in mouth_clicks.stet.
import ../audio/recording { Recording, samples_in }
import ../audio/span { Span }

// A lone spike of 300, which is about -40 dBFS, bends the wave by this much.
const faintest_bend = 600
const times_sharper = 4

// A spike may ring for a moment. What it's compared with has to reach past a whole cycle of a deep
// voice, or every pulse of that voice would stand out too.
pub const ring_ms = 1
const context_ms = 20

pub fn find(recording: Recording) -> List<Span> {
  claim every spike in result { spike.end <= recording.samples.size }

  samples = recording.samples[..]
  ring = samples_in(ring_ms, recording.rate).clamp(1, max(1, samples.size / 8))
  reach = samples_in(context_ms, recording.rate)
  var spikes = List<Span>()
  var at = 1
  while at < samples.size - 1 {
    if bend(samples, at) >= faintest_bend and stands_out(samples, at, ring, reach) {
      spikes.push(extent(samples, at, ring))
      at += ring
    }

    at += 1
  }

  spikes
}

// Twice the distance from a sample to the straight line between its neighbors.
fn bend(samples: [i16], at: Int) -> Int {
  (Int(samples[at - 1]) - 2 * Int(samples[at]) + samples[at + 1]).abs()
}

// The search goes outward, so ordinary speech is ruled out within a few samples.
fn stands_out(samples: [i16], at: Int, ring: Int, reach: Int) -> Bool {
  sharpness = bend(samples, at)
  for distance in 1..=reach {
    is_ringing = distance <= ring
    if is_rival(samples, at - distance, sharpness, is_ringing) { return false }
    if is_rival(samples, at + distance, sharpness, is_ringing) { return false }
  }

  has_context = at - ring > 1 or at + ring < samples.size - 2
  has_context
}

fn is_rival(samples: [i16], at: Int, sharpness: Int, is_ringing: Bool) -> Bool {
  if not (1 <= at < samples.size - 1) { return false }
  if is_ringing { return bend(samples, at) > sharpness }

  // A tone that starts suddenly bends once, but by no more than it goes on to climb in each step.
  step = (Int(samples[at]) - samples[at - 1]).abs()
  bend(samples, at) * times_sharper > sharpness or step * 3 > sharpness * 2
}

// A spike bends each neighbor by half as much as itself, and those aren't part of it.
fn extent(samples: [i16], at: Int, ring: Int) -> Span {
  least = bend(samples, at) * 3 / 5
  var first = at, last = at
  for near in max(1, at - ring)..min(at + ring + 1, samples.size - 1) {
    if bend(samples, near) > least { (first, last) = (min(first, near), max(last, near)) }
  }

  if first < last { return Span(first, last + 1) }
  spike = spiked_sample(samples, at)
  Span(spike, spike + 1)
}

// A spike at an end of the recording has no bend of its own. It bends its one neighbor, and unlike
// a spike on that neighbor, it leaves the next sample straight.
fn spiked_sample(samples: [i16], bent: Int) -> Int {
  least = bend(samples, bent) / 4
  if bent == 1 and bend(samples, bent + 1) <= least { return 0 }
  if bent == samples.size - 2 and bend(samples, bent - 1) <= least { return bent + 1 }
  bent
}
