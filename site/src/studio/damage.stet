// The ways in which a fault is put into a clean sound. Each returns where it did its damage.
import math { pi }
import ../audio/span { Span }

// How far a swell reaches on each side of its peak, in samples.
const swell_reach = 450

// Swells the loudest moment until `width` samples in a row are over the ceiling, and cuts them off.
pub fn overdrive(edit sound: [F64], ceiling: F64, width: Int) -> Span {
  peak = loudest(sound)
  var shoulder = sound[peak].abs()
  for at in peak - width / 2..peak - width / 2 + width { shoulder = min(shoulder, sound[at].abs()) }
  boost = 1.02 * ceiling / max(shoulder, sound[peak].abs() / 3.0) - 1.0

  var first = peak, last = peak
  for at in max(0, peak - swell_reach)..min(sound.size, peak + swell_reach) {
    nearness = (pi / 2.0 * F64(at - peak) / F64(swell_reach)).cos().powi(2)
    sound[at] = (sound[at] * (1.0 + boost * nearness)).clamp(-ceiling, ceiling)
    if sound[at].abs() == ceiling { (first, last) = (min(first, at), max(last, at)) }
  }

  Span(first, last + 1)
}

fn loudest(sound: [F64]) -> Int {
  var best = 0
  for at, value in sound {
    if value.abs() > sound[best].abs() { best = at }
  }

  best
}

pub fn click(edit sound: [F64], at: Int, height: F64) -> Span {
  ringing = [1.0, -0.55, 0.25, -0.1]
  for i, share in ringing { sound[at + i] += height * share }

  Span(at, at + ringing.size)
}

pub fn mute(edit sound: [F64], span: Span) -> Span {
  sound[span.start..span.end].fill(0.0)
  span
}
