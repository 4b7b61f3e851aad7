// Cuts holes out of spans, as faults and breaths are cut out of the pauses.
import ./span { Span, are_apart, are_in_order, is_covered }

// Whether a sample is in a span, and at least `margin` samples from both of its ends.
pub spec fn is_well_inside(spans: [Span], margin: Int, at: Int) -> Bool {
  any span in spans { span.start + margin <= at < span.end - margin }
}

// What's left of some spans without the holes, and without a margin at each of their ends. The
// holes may overlap each other, and come in any order.
pub fn cut_from(spans: [Span], holes: [Span], margin: Size) -> List<Span> {
  claim every piece in result {
    any span in spans { span.contains(piece) }
  }

  claim every piece in result {
    every hole in holes { not piece.overlaps(hole) }
  }

  claim every at: Int {
    is_covered(result, at) == (is_well_inside(spans, margin, at) and not is_covered(holes, at))
  }

  claim if are_in_order(spans) { are_in_order(result) }
  claim if are_apart(spans) { are_apart(result) }

  sorted = holes.sorted_by(hole => hole.start)
  var pieces = List<Span>()
  for span in spans {
    if span.size() > 2 * margin {
      pieces += without(Span(span.start + margin, span.end - margin), sorted)
    }
  }

  pieces
}

fn without(span: Span, holes: [Span]) -> List<Span> {
  proved require every later in 0..holes.size {
    every earlier in 0..later { holes[earlier].start <= holes[later].start }
  }

  claim every piece in result { span.contains(piece) }
  claim every piece in result {
    every hole in holes { not piece.overlaps(hole) }
  }

  claim every at in span.start..span.end { is_covered(holes, at) or is_covered(result, at) }
  claim are_apart(result)

  var pieces = List<Span>()
  var start = span.start
  for hole in holes {
    if hole.start >= span.end { break }
    if start < hole.start { pieces.push(Span(start, hole.start)) }
    start = max(start, hole.end)
  }

  if start < span.end { pieces.push(Span(start, span.end)) }
  pieces
}
