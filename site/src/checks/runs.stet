// Finds runs of samples that are stuck, at full scale for clipping or at zero for digital silence.
import ../audio/recording { is_full_scale }
import ../audio/span { Span, are_in_order }

// One sample at full scale isn't stuck, and quiet hiss often has a few zeros in a row.
pub table Stuck | shortest_run: Size {
  at_full_scale | 2
  at_zero       | 32
}

// The search and its claims share these limits, so README.md's numbers are claimed for them.
claim Stuck.at_full_scale.shortest_run == 2 and Stuck.at_zero.shortest_run == 32

pub fn Stuck.holds(self, sample: i16) -> Bool {
  claim result == if self is :at_zero { sample == 0 } else { sample is 32_767 | -32_767 | -32_768 }

  match self {
    :at_full_scale => is_full_scale(sample)
    :at_zero => sample == 0
  }
}

// Whether a span is a whole run: long enough, stuck throughout, and with no stuck sample beside it.
pub spec fn is_run(samples: [i16], stuck: Stuck, run: Span) -> Bool {
  run.end <= samples.size
    and run.size() >= stuck.shortest_run
    and (every at in run.start..run.end { stuck.holds(samples[at]) })
    and (run.start == 0 or not stuck.holds(samples[run.start - 1]))
    and (run.end == samples.size or not stuck.holds(samples[run.end]))
}

pub fn find(samples: [i16], stuck: Stuck) -> List<Span> {
  claim every run in result { is_run(samples, stuck, run) }
  claim every run: Span {
    if is_run(samples, stuck, run) { result.has(run) }
  }

  claim are_in_order(result)

  var runs = List<Span>()
  var start: Size = 0
  for at, sample in samples {
    // `start` is where the run that reaches this sample began.
    invariant start <= at and every i in start..at { stuck.holds(samples[i]) }
    invariant start == 0 or not stuck.holds(samples[start - 1])

    if not stuck.holds(sample) {
      if at - start >= stuck.shortest_run { runs.push(Span(start, at)) }
      start = at + 1
    }
  }

  if samples.size - start >= stuck.shortest_run { runs.push(Span(start, samples.size)) }
  runs
}
