test "the margins of each span are left out, and so is a span that's all margin" {
  expect cut_from([Span(0, 100), Span(200, 220), Span(300, 321)], [], 10)
    == [Span(10, 90), Span(310, 311)]
}

test "the pieces go around the holes, even if they overlap or come out of order" {
  holes = [Span(60, 150), Span(20, 40), Span(25, 30), Span(0, 5)]
  expect cut_from([Span(0, 100), Span(140, 160)], holes, 0)
    == [Span(5, 20), Span(40, 60), Span(150, 160)]
}
