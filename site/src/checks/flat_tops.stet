// Finds peaks that are flat below full scale, as when clipped audio has been turned down.
import ../audio/recording { is_full_scale }
import ../audio/span { Span }

// Four equal samples in a row still happen by chance, every few hours of speech.
const shortest_top = 5

// This is the first value above -24 dBFS.
const lowest_top = 2068

// A slow, round peak may repeat a sample too, but it then falls away by less than this.
const least_drop = 32

pub fn find(samples: [i16]) -> List<Span> {
  var tops = List<Span>()
  var start = 0
  for at in 1..samples.size {
    if samples[at] == samples[at - 1] { continue }
    if at - start >= shortest_top and is_cut_peak(samples, Span(start, at)) {
      tops.push(Span(start, at))
    }

    start = at
  }

  tops
}

fn is_cut_peak(samples: [i16], run: Span) -> Bool {
  if run.start == 0 or run.end == samples.size { return false }
  top = samples[run.start]
  not is_full_scale(top)
    and Int(top).abs() >= lowest_top
    and falls_from(top, samples[run.start - 1], samples[max(run.start - 2, 0)])
    and falls_from(top, samples[run.end], samples[min(run.end + 1, samples.size - 1)])
}

// The wave may dip for just one sample, and then be cut again.
fn falls_from(top: Int, next: Int, after_next: Int) -> Bool {
  if top > 0 {
    next < top and top - min(next, after_next) >= least_drop
  } else {
    next > top and max(next, after_next) - top >= least_drop
  }
}
