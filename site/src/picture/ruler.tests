fn labels(view: Span) -> Text { ticks(view, 8000).map(tick => tick.label).join(" ") }

test "the ticks are round times, with as many places as they need" {
  expect labels(Span(0, 8000 * 600)) == "0:00 2:00 4:00 6:00 8:00"
  expect labels(Span(0, 8000 * 65)) == "0:00 0:10 0:20 0:30 0:40 0:50 1:00"
  expect labels(Span(8400, 12_400)) == "0:01.1 0:01.2 0:01.3 0:01.4 0:01.5"
  expect labels(Span(8000, 8016)) == "0:01.0000 0:01.0005 0:01.0010 0:01.0015"
}

test "a tick stands where its time is" {
  expect ticks(Span(4000, 68_000), 8000).map(tick => tick.across)[..2] == [0.0625, 0.1875]
}
