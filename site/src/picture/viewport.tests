fn thousand() -> Viewport { Viewport.of(Span(0, 1000)) }

test "zooming keeps what's under the pointer in place" {
  expect thousand().zoomed(10.0, 0.2).span() == Span(180, 280)
}

test "zooming stops at 16 samples and at the whole recording" {
  expect thousand().zoomed(1e9, 0.5).span() == Span(492, 508)
  expect thousand().zoomed(4.0, 1.0).zoomed(0.0, 0.5).span() == Span(0, 1000)
  expect Viewport.of(Span(0, 3)).zoomed(2.0, 0.5).span() == Span(0, 3)
}

test "panning stops at each end, and small steps add up" {
  var close = thousand().zoomed(50.0, 0.0)
  expect close.panned(-1.0).span() == Span(0, 20) and close.panned(99.0).span() == Span(980, 1000)
  for _ in 0..100 { close = close.panned(0.01) }
  expect close.span() == Span(20, 40)
}

test "a glide keeps its target in sight, and ends on it" {
  target = thousand().framing(Span(900, 920))
  expect thousand().toward(target, F64(each(0..10)) / 10.0).span().contains(Span(900, 920))
  expect thousand().toward(target, 1.0).span() == Span(895, 925)
}
