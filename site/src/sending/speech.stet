// The speech in a recording, and the stretches around it that a publisher times.
import ../audio/recording { Rate }
import ../audio/span { Span, are_apart }
import ../audio/units { Seconds, in_seconds }

// The head, the tail or a gap. Unlike a Span it may be empty, as when speech starts at once.
pub data Lull { start: Size, end: Size, length: Seconds } where start <= end

pub data Lulls { head: Lull, gaps: List<Lull>, tail: Lull }

// Whether it has just those ends, and its length is theirs to the nearest 0.01 s.
spec fn Lull.runs(self, start: Int, end: Int, rate: Int) -> Bool {
  @start == start
    and @end == end
    and -rate < 2 * (@length.units * rate - 100 * (end - start)) <= rate
}

pub spec fn are_around(lulls: Lulls?, speech: [Span], size: Int, rate: Int) -> Bool {
  found = lulls else return speech.is_empty()
  not speech.is_empty()
    and found.head.runs(0, speech[0].start, rate)
    and found.tail.runs(speech[speech.size - 1].end, size, rate)
    and found.gaps.size == speech.size - 1
    and every i, gap in found.gaps { gap.runs(speech[i].end, speech[i + 1].start, rate) }
}

// `size` is that of the recording. This is none if there's no speech.
pub fn lulls_in(speech: [Span], size: Size, rate: Rate) -> Lulls? {
  proved require are_apart(speech) and every spoken in speech { spoken.end <= size }
  claim are_around(result, speech, size, rate)

  Lulls {
    head: lull(0, (try speech.first()).start, rate),
    gaps: List.filled_by(speech.size - 1, i => lull(speech[i].end, speech[i + 1].start, rate)),
    tail: lull((try speech.last()).end, size, rate),
  }
}

fn lull(start: Size, end: Size, rate: Rate) -> Lull {
  Lull { start, end, length: in_seconds(end - start, rate) }
}

pub fn Lulls.longest_gap(self) -> Seconds {
  claim every gap in @gaps { gap.length <= result }
  claim if @gaps.is_empty() {
    result == 0
  } else {
    any gap in @gaps { gap.length == result }
  }

  @gaps.max_by(gap => gap.length.units)?.length else 0
}
