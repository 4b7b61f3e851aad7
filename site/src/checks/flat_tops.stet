// Finds peaks that are flat below full scale, as when clipped audio has been turned down.
import ../audio/recording { is_full_scale }
import ../audio/span { Span, are_in_order }

// How far apart dither can put two samples that were equal.
const dither = 2

// Four equal samples in a row still happen by chance, every few hours of speech. Dither makes a top
// wobble, and samples that are only nearly equal are likelier still.
table Grain | wobble: Size | shortest: Size {
  equal     | 0            | 5
  dithered  | dither       | 7
}

// This is the first value above -24 dBFS.
const lowest_top = 2068

// A slow, round peak may repeat a sample too, but it then falls away by less than this.
const least_drop = 32

// README.md's rule, with its own numbers.
pub spec fn is_flat_top(samples: [i16], top: Span) -> Bool {
  is_equal_top(samples, top)
    or (is_dithered_top(samples, top) and every other: Span {
      if is_equal_top(samples, other) { not other.overlaps(top) }
    })
}

spec fn is_equal_top(samples: [i16], top: Span) -> Bool {
  top.size() >= 5 and is_cut_at(samples, top, top.start, 0)
}

spec fn is_dithered_top(samples: [i16], top: Span) -> Bool {
  top.size() >= 7 and any tallest in top.start..top.end { is_cut_at(samples, top, tallest, 2) }
}

// The top stays within `wobble` of its tallest sample, and the wave falls away on both sides. Full
// scale begins at 32,767, and -24 dBFS is 2067.5.
spec fn is_cut_at(samples: [i16], top: Span, tallest: Int, wobble: Int) -> Bool {
  (first, last) = (top.start, top.end - 1)
  top.end <= samples.size
    and top.has(tallest)
    and 2067 < Int(samples[tallest]).abs() < 32_767
    and (every at in top.start..top.end { 0 <= drop(samples, tallest, at) <= wobble })
    and (drop(samples, tallest, first - 1) > wobble and drop(samples, tallest, last + 1) > wobble)
    and (drop(samples, tallest, first - 1) >= 32 or drop(samples, tallest, first - 2) >= 32)
    and (drop(samples, tallest, last + 1) >= 32 or drop(samples, tallest, last + 2) >= 32)
}

// How far the wave has come back from a peak. Beyond the recording, it isn't known to have moved.
spec fn drop(samples: [i16], peak: Int, at: Int) -> Int {
  require 0 <= peak < samples.size

  if not (0 <= at < samples.size) { return 0 }
  (height, there) = (Int(samples[peak]), Int(samples[at]))
  if height > 0 { height - there } else { there - height }
}

pub fn find(samples: [i16]) -> List<Span> {
  claim every top in result { is_flat_top(samples, top) }
  claim every top: Span {
    if is_flat_top(samples, top) { result.has(top) }
  }

  claim are_in_order(result)

  var tops = List<Span>()
  for start in 1..samples.size - 1 {
    invariant every top: Span {
      if is_flat_top(samples, top) and top.start < start { tops.has(top) }
    }

    invariant every top in tops { top.start < start and is_flat_top(samples, top) }

    // This rules out nearly every sample at once.
    first = Int(samples[start])
    if first.abs() < lowest_top - dither or (first - samples[start + 1]).abs() > dither { continue }
    top = top_from(samples, start) else continue
    tops.push(top)
  }

  tops
}

fn top_from(samples: [i16], start: Size) -> Span? {
  proved require 1 <= start < samples.size - 1
  claim every top: Span {
    (result == top) == (top.start == start and is_flat_top(samples, top))
  }

  if cut_from(samples, start, :equal) is some(top) { return top }

  // The wave falls far within two samples of an equal top, so a dithered one that overlaps it can
  // only start one sample sooner.
  if cut_from(samples, start + 1, :equal) is not none { return none }
  cut_from(samples, start, :dithered)
}

fn cut_from(samples: [i16], start: Size, grain: Grain) -> Span? {
  proved require 1 <= start < samples.size
  claim every top: Span {
    (result == top)
      == (top.start == start
        and if grain is :equal {
          is_equal_top(samples, top)
        } else {
          is_dithered_top(samples, top)
        })
  }

  // Without this, a long level stretch would be followed to its end from each of its samples.
  first = samples[start]
  if are_within(grain.wobble, first, samples[start - 1])
      and are_within(grain.wobble, first, samples[max(start - 2, 0)]) {
    return none
  }

  var low = first, high = first, end = start + 1
  while end < samples.size
      and are_within(grain.wobble, min(low, samples[end]), max(high, samples[end])) {
    invariant start < end <= samples.size and 0 <= high - low <= grain.wobble
    invariant every at in start..end { low <= samples[at] <= high }
    invariant (any at in start..end { samples[at] == low })
      and any at in start..end { samples[at] == high }

    (low, high) = (min(low, samples[end]), max(high, samples[end]))
    end += 1
  }

  run = Span(start, end)
  tallest = if first > 0 { high } else { low }
  if run.size() >= grain.shortest and is_cut_peak(samples, run, tallest, grain) {
    run
  } else {
    none
  }
}

fn are_within(wobble: Size, one: Int, other: Int) -> Bool { (one - other).abs() <= wobble }

fn is_cut_peak(samples: [i16], run: Span, top: i16, grain: Grain) -> Bool {
  run.end < samples.size
    and not is_full_scale(top)
    and Int(top).abs() >= lowest_top
    and falls_from(top, samples[run.start - 1], samples[max(run.start - 2, 0)], grain)
    and falls_from(top, samples[run.end], samples[min(run.end + 1, samples.size - 1)], grain)
}

// The wave may dip for just one sample, and then be cut again.
fn falls_from(top: Int, next: Int, after_next: Int, grain: Grain) -> Bool {
  if top > 0 {
    top - next > grain.wobble and top - min(next, after_next) >= least_drop
  } else {
    next - top > grain.wobble and max(next, after_next) - top >= least_drop
  }
}
