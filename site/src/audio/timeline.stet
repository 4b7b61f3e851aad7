// A recording's phrases and pauses, in a type that can't hold a gap or an overlap.
import ./span { Span, are_apart, are_in_order, count_covered, is_covered, size_within }

pub type Part = phrase | pause
pub data Segment { part: Part, span: Span }

pub type Timeline { pub readonly size: Size, pub readonly segments: List<Segment> }
  // Every sample is in exactly one phrase or pause, and none of them runs past the end.
  claim every at in 0..@size {
    any segment in @segments { segment.span.has(at) }
  }
  claim every later in 0..@segments.size {
    every earlier in 0..later { @segments[earlier].span.end <= @segments[later].span.start }
  }
  claim every segment in @segments { segment.span.end <= @size }
  // Phrases and pauses take turns.
  claim every i in 1..@segments.size { @segments[i - 1].part != @segments[i].part }

pub spec fn Timeline.puts_in(self, part: Part, at: Int) -> Bool {
  any segment in @segments { segment.part == part and segment.span.has(at) }
}

pub spec fn Timeline.spans(self, part: Part) -> [Span] {
  @segments.filter(segment => segment.part == part).map(segment => segment.span)
}

pub fn Timeline.new() -> Timeline { Timeline { size: 0, segments: [] } }

// Adds the samples up to `end`. They join the last segment if that's the same part.
pub fn Timeline.extend(edit self, part: Part, end: Size) {
  require end > @size
  claim @size == end
  claim every other: Part {
    every at in 0..end {
      @puts_in(other, at) == if at < old @size { old @puts_in(other, at) } else { other == part }
    }
  }

  last = @segments.size - 1
  if last >= 0 and @segments[last].part == part {
    @segments[last] = Segment { part, span: Span(@segments[last].span.start, end) }
  } else {
    @segments.push(Segment { part, span: Span(@size, end) })
  }

  @size = end
}

spec fn Timeline.keeps(self, span: Span, shortest: Int, counted: [Span]) -> Bool {
  span.is_at_an_end(@size) or count_covered(counted, span.start, span.end) >= shortest
}

// Gives each brief segment of one part to its two neighbors. The first and last are left alone.
// Only the samples in `counted` go toward a segment's length.
pub fn Timeline.without_brief(self, part: Part, shortest: Size, counted: [Span]) -> Timeline {
  proved require are_in_order(counted)
  claim result.size == @size
  claim every kept in result.segments {
    if kept.part == part { @segments.has(kept) and @keeps(kept.span, shortest, counted) }
  }

  claim every given in @segments {
    if given.part == part and @keeps(given.span, shortest, counted) { result.segments.has(given) }
  }

  var merged = Timeline()
  for i, segment in @segments {
    invariant merged.size == if i == 0 { 0 } else { @segments[i - 1].span.end }
    invariant every kept in merged.segments {
      if kept.part == part {
        @segments[..i].has(kept) and @keeps(kept.span, shortest, counted)
      }
    }

    invariant every done in @segments[..i] {
      if done.part == part and @keeps(done.span, shortest, counted) { merged.segments.has(done) }
    }

    proof meets_its_neighbors(self, i)
    is_brief = segment.part == part and size_within(segment.span, counted) < shortest
    is_inner = 0 < i < @segments.size - 1
    merged.extend(
      if is_brief and is_inner { @segments[i - 1].part } else { segment.part },
      segment.span.end,
    )
  }

  merged
}

pub fn Timeline.spans_of(self, part: Part) -> List<Span> {
  claim every span in result { @segments.has(Segment { part, span }) }
  claim every segment in @segments {
    if segment.part == part { result.has(segment.span) }
  }

  claim are_apart(result) and result == @spans(part)
  claim every at: Int { is_covered(result, at) == @puts_in(part, at) }

  var spans = List<Span>()
  for segment in @segments {
    if segment.part == part { spans.push(segment.span) }
  }

  spans
}

proof fn meets_its_neighbors(timeline: Timeline, i: Int) {
  require 0 <= i < timeline.segments.size

  spec span = timeline.segments[i].span
  claim span.start == if i == 0 { 0 } else { timeline.segments[i - 1].span.end }
  claim (span.end == timeline.size) == (i == timeline.segments.size - 1)

  prove span.start == 0 or any other in timeline.segments { other.span.has(span.start - 1) }
}

// Since the parts take turns, neighboring samples of one part are in one segment.
pub proof fn is_in_one_segment(timeline: Timeline, part: Part, span: Span) {
  require every at in span.start..span.end { timeline.puts_in(part, at) }
  claim any segment in timeline.segments { segment.part == part and segment.span.contains(span) }
}
