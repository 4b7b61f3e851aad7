// Snaps selections to zero crossings, where a cut makes no click.
//
// An edge lies between two samples: edge 5 is just before sample 5.
import ./span { Span }

// The wave crosses or touches zero at this edge. A recording is silent before its start and after
// its end, so those count too.
pub fn is_crossing(samples: [i16], edge: Int) -> Bool {
  if edge == 0 or edge == samples.size { return true }
  if not (0 < edge < samples.size) { return false }
  (before, after) = (samples[edge - 1], samples[edge])
  (before <= 0 and after >= 0) or (before >= 0 and after <= 0)
}

spec fn is_nearest_crossing(samples: [i16], found: Int, edge: Int) -> Bool {
  is_crossing(samples, found) and every other in 0..=samples.size {
    if is_crossing(samples, other) { (found - edge).abs() <= (other - edge).abs() }
  }
}

// Of two that are equally near, this gives the earlier.
pub fn nearest(samples: [i16], edge: Size) -> Size {
  require edge <= samples.size
  claim is_nearest_crossing(samples, result, edge)

  var distance = 0
  loop {
    if is_crossing(samples, edge - distance) { return edge - distance }
    if is_crossing(samples, edge + distance) { return edge + distance }
    distance += 1
  }
}

// Moves each end to its nearest crossing. There's nothing left if that's the same one.
pub fn snap(samples: [i16], span: Span) -> Span? {
  require span.end <= samples.size
  claim if result is some(snapped) {
    is_nearest_crossing(samples, snapped.start, span.start)
      and is_nearest_crossing(samples, snapped.end, span.end)
  } else {
    any edge in 0..=samples.size {
      is_nearest_crossing(samples, edge, span.start)
        and is_nearest_crossing(samples, edge, span.end)
    }
  }

  Span.between(nearest(samples, span.start), nearest(samples, span.end))
}
