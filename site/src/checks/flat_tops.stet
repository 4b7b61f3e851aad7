// Finds peaks that are flat below full scale, as when clipped audio has been turned down.
import ../audio/recording { is_full_scale }
import ../audio/span { Span }

// Four equal samples in a row still happen by chance, every few hours of speech.
const shortest_top = 5
const lowest_top = 2048

// A slow, round peak may repeat a sample too, but it then falls away by less than this.
const least_drop = 32

pub fn find(samples: [i16]) -> List<Span> {
  var tops = List<Span>()
  var start = 0
  for at in 1..samples.size {
    if samples[at] == samples[at - 1] { continue }
    if at - start >= shortest_top and is_cut_peak(samples, Span(start, at)) {
      tops.push(Span(start, at))
    }

    start = at
  }

  tops
}

fn is_cut_peak(samples: [i16], run: Span) -> Bool {
  if run.start < 2 or run.end + 2 > samples.size { return false }
  top = samples[run.start]
  not is_full_scale(top)
    and Int(top).abs() >= lowest_top
    and falls_from(top, samples[run.start - 1], samples[run.start - 2])
    and falls_from(top, samples[run.end], samples[run.end + 1])
}

fn falls_from(top: Int, next: Int, after_next: Int) -> Bool {
  sign = if top > 0 { 1 } else { -1 }
  (top - next) * sign > 0 and (top - after_next) * sign >= least_drop
}
