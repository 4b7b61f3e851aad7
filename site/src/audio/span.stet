// Stretches of a recording, counted in samples.

// The samples from `start` up to, but not including, `end`. A span is never empty.
pub data Span { start: Size, end: Size } where start < end

pub fn Span.new(start: Size, end: Size) -> Span {
  require start < end

  Span { start, end }
}

// The samples between two edges, which may come in either order.
pub fn Span.between(one: Size, other: Size) -> Span? {
  if one == other { none } else { Span(min(one, other), max(one, other)) }
}

pub fn Span.size(self) -> Size { @end - @start }
pub fn Span.last(self) -> Size { @end - 1 }
pub fn Span.middle(self) -> Size { @start + @size() / 2 }
pub fn Span.moved(self, by: Size) -> Span { Span(@start + by, @end + by) }
pub fn Span.has(self, at: Int) -> Bool { @start <= at < @end }
pub spec fn Span.is_at_an_end(self, size: Int) -> Bool { @start == 0 or @end == size }

// Many claims rest on these two, so each says what it means sample by sample.
pub fn Span.contains(self, other: Span) -> Bool {
  claim result == every at in other.start..other.end { @has(at) }

  @start <= other.start and other.end <= @end
}

pub fn Span.overlaps(self, other: Span) -> Bool {
  claim result == any at in other.start..other.end { @has(at) }

  @start < other.end and other.start < @end
}

// The part of this span that's inside the other.
pub fn Span.within(self, other: Span) -> Span? {
  if @overlaps(other) { Span(max(@start, other.start), min(@end, other.end)) } else { none }
}

// Both spans, and whatever is between them.
pub fn Span.joined(self, other: Span) -> Span {
  Span(min(@start, other.start), max(@end, other.end))
}

// With more on each side, though never from before the first sample.
pub fn Span.widened(self, by: Size) -> Span { Span(max(0, @start - by), @end + by) }

// With more on each side, as far as there's room for it in a span that holds this one.
pub fn Span.widened_in(self, bounds: Span, by: Size) -> Span {
  Span(max(bounds.start, @start - by), min(bounds.end, @end + by))
}

// Whether the spans overlap, or have fewer than `reach` samples between them.
pub fn Span.is_near(self, other: Span, reach: Size) -> Bool {
  @start < other.end + reach and other.start < @end + reach
}

// Whether each span ends before any later one starts, so that no sample is in two of them.
pub spec fn are_in_order(spans: [Span]) -> Bool {
  every later in 0..spans.size {
    every earlier in 0..later { spans[earlier].end <= spans[later].start }
  }
}

// Whether they also have samples between them, so that no two could be joined.
pub spec fn are_apart(spans: [Span]) -> Bool {
  every later in 0..spans.size {
    every earlier in 0..later { spans[earlier].end < spans[later].start }
  }
}

pub spec fn is_covered(spans: [Span], at: Int) -> Bool {
  any span in spans { span.has(at) }
}

pub spec fn count_covered(spans: [Span], start: Int, end: Int) -> Int {
  range_list(start, end).count(at => is_covered(spans, at))
}

// The first of some spans that overlaps a range.
pub fn first_overlap(range: Span, spans: [Span]) -> Span? {
  proved require are_in_order(spans)
  claim if result is some(found) {
    spans.has(found) and found.overlaps(range)
  } else {
    every span in spans { not span.overlaps(range) }
  }

  next = try spans.get(spans.partition_point(span => span.end <= range.start))
  if next.overlaps(range) { next } else { none }
}

// How many of a range's samples some spans cover.
pub fn size_within(range: Span, spans: [Span]) -> Int {
  proved require are_in_order(spans)
  claim result == count_covered(spans, range.start, range.end)
  claim never panics

  rest = spans[spans.partition_point(span => span.end <= range.start)..]
  inside = rest[..rest.partition_point(span => span.start < range.end)]
  prove every at in range.start..range.end { is_covered(spans, at) == is_covered(inside, at) }
  prove every n in 0..=inside.size {
    0
      <= inside[..n].sum(span => min(span.end, range.end) - max(span.start, range.start))
      <= range.size()
  } by {
    overlaps_add_up(inside[..n], range)
  }

  proof overlaps_add_up(inside, range)
  inside.sum(span => min(span.end, range.end) - max(span.start, range.start))
}

pub proof fn overlaps_add_up(spans: [Span], range: Span) {
  require are_in_order(spans) and every span in spans { span.overlaps(range) }
  claim count_covered(spans, range.start, range.end)
    == spans.sum(span => min(span.end, range.end) - max(span.start, range.start))

  if spans.size > 0 {
    overlaps_add_up(spans[..spans.size - 1], range)
    last_adds_its_overlap(spans, range.start, range.end)
  }
}

proof fn last_adds_its_overlap(spans: [Span], start: Int, end: Int) {
  require are_in_order(spans) and spans.size > 0 and start <= end
  decreases end - start
  claim count_covered(spans, start, end)
    == count_covered(spans[..spans.size - 1], start, end)
      + max(0, min(spans[spans.size - 1].end, end) - max(spans[spans.size - 1].start, start))

  if start < end { last_adds_its_overlap(spans, start, end - 1) }
}

pub proof fn is_in_one_span(spans: [Span], range: Span) {
  require are_apart(spans) and every at in range.start..range.end { is_covered(spans, at) }
  claim any span in spans { span.contains(range) }

  // The range can't leave the span that it starts in, since the next sample isn't covered.
  prove every span in spans { not is_covered(spans, span.end) }
}

expect Span(3, 5).widened(2) == Span(1, 7) and Span(3, 5).widened(4) == Span(0, 9)
expect Span(3, 5).widened_in(Span(2, 9), 2) == Span(2, 7)
expect Span(3, 5).widened_in(Span(0, 6), 2) == Span(1, 6)
