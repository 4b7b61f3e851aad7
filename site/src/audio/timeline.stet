// A recording's phrases and pauses, in a type that can't hold a gap or an overlap.
import ./span { Span, are_in_order }

pub type Part = phrase | pause
pub data Segment { part: Part, span: Span }

pub type Timeline { pub readonly size: Size, pub readonly segments: List<Segment> }
  // Every sample is in exactly one phrase or pause, and none of them runs past the end.
  claim every at in 0..@size {
    any segment in @segments { segment.span.has(at) }
  }
  claim every later in 0..@segments.size {
    every earlier in 0..later { @segments[earlier].span.end <= @segments[later].span.start }
  }
  claim every segment in @segments { segment.span.end <= @size }
  // Phrases and pauses take turns.
  claim every i in 1..@segments.size { @segments[i - 1].part != @segments[i].part }

pub fn Timeline.new() -> Timeline { Timeline { size: 0, segments: [] } }

// Adds the samples up to `end`. They join the last segment if that's the same part.
pub fn Timeline.extend(edit self, part: Part, end: Size) {
  require end > @size
  claim @size == end

  last = @segments.size - 1
  if last >= 0 and @segments[last].part == part {
    @segments[last] = Segment { part, span: Span(@segments[last].span.start, end) }
  } else {
    @segments.push(Segment { part, span: Span(@size, end) })
  }

  @size = end
}

// Gives each brief segment of one part to its two neighbors. The first and last are left alone.
pub fn Timeline.without_brief(self, part: Part, is_brief: fn(Span) -> Bool) -> Timeline {
  claim result.size == @size

  var merged = Timeline()
  for i, segment in @segments {
    is_dropped = segment.part == part and 0 < i < @segments.size - 1 and is_brief(segment.span)
    merged.extend(if is_dropped { @segments[i - 1].part } else { segment.part }, segment.span.end)
  }

  merged
}

pub fn Timeline.spans_of(self, part: Part) -> List<Span> {
  claim every span in result { @segments.has(Segment { part, span }) }
  claim every segment in @segments {
    if segment.part == part { result.has(segment.span) }
  }

  claim are_in_order(result)

  var spans = List<Span>()
  for segment in @segments {
    if segment.part == part { spans.push(segment.span) }
  }

  spans
}
