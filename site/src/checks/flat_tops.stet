// Finds peaks that are flat below full scale, as when clipped audio has been turned down.
import ../audio/recording { is_full_scale }
import ../audio/span { Span, are_in_order }

// Four equal samples in a row still happen by chance, every few hours of speech.
const shortest_top = 5

// This is the first value above -24 dBFS.
const lowest_top = 2068

// A slow, round peak may repeat a sample too, but it then falls away by less than this.
const least_drop = 32

// README.md's rule, with its own numbers. Full scale begins at 32,767, and -24 dBFS is 2067.5.
pub spec fn is_flat_top(samples: [i16], top: Span) -> Bool {
  top.end <= samples.size
    and top.size() >= 5
    and (every at in top.start..top.end { samples[at] == samples[top.start] })
    and 2067 < Int(samples[top.start]).abs() < 32_767
    and (drop_to(samples, top, top.start - 1) > 0 and drop_to(samples, top, top.end) > 0)
    and (drop_to(samples, top, top.start - 1) >= 32 or drop_to(samples, top, top.start - 2) >= 32)
    and (drop_to(samples, top, top.end) >= 32 or drop_to(samples, top, top.end + 1) >= 32)
}

// How far the wave has come back from a top. Beyond the recording, it isn't known to have moved.
spec fn drop_to(samples: [i16], top: Span, at: Int) -> Int {
  require top.end <= samples.size

  if not (0 <= at < samples.size) { return 0 }
  (height, there) = (Int(samples[top.start]), Int(samples[at]))
  if height > 0 { height - there } else { there - height }
}

pub fn find(samples: [i16]) -> List<Span> {
  claim every top in result { is_flat_top(samples, top) }
  claim every top: Span {
    if is_flat_top(samples, top) { result.has(top) }
  }

  claim are_in_order(result)

  var tops = List<Span>()
  var start = 0
  for at in 1..samples.size {
    // `start` is where the run of equal samples before this one began.
    invariant 0 <= start < at
    invariant every i in start..min(at, samples.size) { samples[i] == samples[start] }
    invariant start == 0 or (start < samples.size and samples[start - 1] != samples[start])
    invariant every top: Span {
      if is_flat_top(samples, top) and top.end < at { tops.has(top) }
    }

    if samples[at] == samples[at - 1] { continue }
    if at - start >= shortest_top and is_cut_peak(samples, Span(start, at)) {
      tops.push(Span(start, at))
    }

    start = at
  }

  tops
}

fn is_cut_peak(samples: [i16], run: Span) -> Bool {
  if run.start == 0 or run.end == samples.size { return false }
  top = samples[run.start]
  not is_full_scale(top)
    and Int(top).abs() >= lowest_top
    and falls_from(top, samples[run.start - 1], samples[max(run.start - 2, 0)])
    and falls_from(top, samples[run.end], samples[min(run.end + 1, samples.size - 1)])
}

// The wave may dip for just one sample, and then be cut again.
fn falls_from(top: Int, next: Int, after_next: Int) -> Bool {
  if top > 0 {
    next < top and top - min(next, after_next) >= least_drop
  } else {
    next > top and max(next, after_next) - top >= least_drop
  }
}
