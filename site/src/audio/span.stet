// Stretches of a recording, counted in samples.

// The samples from `start` up to, but not including, `end`. A span is never empty.
pub data Span { start: Size, end: Size } where start < end

pub fn Span.new(start: Size, end: Size) -> Span {
  require start < end

  Span { start, end }
}

// The samples between two edges, which may come in either order.
pub fn Span.between(one: Size, other: Size) -> Span? {
  if one == other { none } else { Span(min(one, other), max(one, other)) }
}

pub fn Span.size(self) -> Size { @end - @start }
pub fn Span.last(self) -> Size { @end - 1 }
pub fn Span.middle(self) -> Size { @start + @size() / 2 }
pub fn Span.moved(self, by: Size) -> Span { Span(@start + by, @end + by) }
pub fn Span.has(self, at: Int) -> Bool { @start <= at < @end }
pub fn Span.contains(self, other: Span) -> Bool { @start <= other.start and other.end <= @end }
pub fn Span.overlaps(self, other: Span) -> Bool { @start < other.end and other.start < @end }

// The part of this span that's inside the other.
pub fn Span.within(self, other: Span) -> Span? {
  if @overlaps(other) { Span(max(@start, other.start), min(@end, other.end)) } else { none }
}

// Whether the spans overlap, or have fewer than `reach` samples between them.
pub fn Span.is_near(self, other: Span, reach: Size) -> Bool {
  @start < other.end + reach and other.start < @end + reach
}

// Whether each span ends before any later one starts, so that no sample is in two of them.
pub spec fn are_in_order(spans: [Span]) -> Bool {
  every later in 0..spans.size {
    every earlier in 0..later { spans[earlier].end <= spans[later].start }
  }
}
