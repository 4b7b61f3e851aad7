// Finds peaks that are flat below full scale, as when clipped audio has been turned down.
import ../audio/recording { is_full_scale }
import ../audio/span { Span, are_in_order }

// Four equal samples in a row still happen by chance, every few hours of speech.
const shortest_top = 5

// This is the first value above -24 dBFS.
const lowest_top = 2068

// A slow, round peak may repeat a sample too, but it then falls away by less than this.
const least_drop = 32

// README.md's rule, with its own numbers.
pub spec fn is_flat_top(samples: [i16], top: Span) -> Bool {
  is_equal_top(samples, top) or (is_dithered_top(samples, top) and every other: Span {
    if is_equal_top(samples, other) { not other.overlaps(top) }
  })
}

spec fn is_equal_top(samples: [i16], top: Span) -> Bool {
  top.size() >= 5 and is_cut_at(samples, top, top.start, 0)
}

spec fn is_dithered_top(samples: [i16], top: Span) -> Bool {
  top.size() >= 7 and any tallest in top.start..top.end { is_cut_at(samples, top, tallest, 2) }
}

// The top stays within `wobble` of its tallest sample, and the wave falls away on both sides. Full
// scale begins at 32,767, and -24 dBFS is 2067.5.
spec fn is_cut_at(samples: [i16], top: Span, tallest: Int, wobble: Int) -> Bool {
  (first, last) = (top.start, top.end - 1)
  top.end <= samples.size
    and top.has(tallest)
    and 2067 < Int(samples[tallest]).abs() < 32_767
    and (every at in top.start..top.end { 0 <= drop(samples, tallest, at) <= wobble })
    and (drop(samples, tallest, first - 1) > wobble and drop(samples, tallest, last + 1) > wobble)
    and (drop(samples, tallest, first - 1) >= 32 or drop(samples, tallest, first - 2) >= 32)
    and (drop(samples, tallest, last + 1) >= 32 or drop(samples, tallest, last + 2) >= 32)
}

// How far the wave has come back from a peak. Beyond the recording, it isn't known to have moved.
spec fn drop(samples: [i16], peak: Int, at: Int) -> Int {
  require 0 <= peak < samples.size

  if not (0 <= at < samples.size) { return 0 }
  (height, there) = (Int(samples[peak]), Int(samples[at]))
  if height > 0 { height - there } else { there - height }
}

pub fn find(samples: [i16]) -> List<Span> {
  claim every top in result { is_flat_top(samples, top) }
  claim every top: Span {
    if is_flat_top(samples, top) { result.has(top) }
  }

  claim are_in_order(result)

  var tops = List<Span>()
  var start = 0
  for at in 1..samples.size {
    // `start` is where the run of equal samples before this one began.
    invariant 0 <= start < at
    invariant every i in start..min(at, samples.size) { samples[i] == samples[start] }
    invariant start == 0 or (start < samples.size and samples[start - 1] != samples[start])
    invariant every top: Span {
      if is_flat_top(samples, top) and top.end < at { tops.has(top) }
    }

    if samples[at] == samples[at - 1] { continue }
    if at - start >= shortest_top and is_cut_peak(samples, Span(start, at)) {
      tops.push(Span(start, at))
    }

    start = at
  }

  tops
}

fn is_cut_peak(samples: [i16], run: Span) -> Bool {
  if run.start == 0 or run.end == samples.size { return false }
  top = samples[run.start]
  not is_full_scale(top)
    and Int(top).abs() >= lowest_top
    and falls_from(top, samples[run.start - 1], samples[max(run.start - 2, 0)])
    and falls_from(top, samples[run.end], samples[min(run.end + 1, samples.size - 1)])
}

// The wave may dip for just one sample, and then be cut again.
fn falls_from(top: Int, next: Int, after_next: Int) -> Bool {
  if top > 0 {
    next < top and top - min(next, after_next) >= least_drop
  } else {
    next > top and max(next, after_next) - top >= least_drop
  }
}
