import ../audio/span { Span }
import ../checks/finding { Kind }

fn at(start: Size, kind: Kind, size: Size = 1) -> Fault {
  Fault { kind, span: Span(start, start + size) }
}

test "a fault is spotted by a mark of its own kind, within a quarter of a second" {
  var round = Exercise([at(10_000, :click), at(50_000, :seam), at(90_000, :clipping)])
  for mark in [at(16_000, :click), at(50_000, :silence), at(96_001, :clipping)] {
    round.add_mark(mark)
  }

  expect round.faults.map(fault => round.grade(fault)) == [Grade.spotted, :misnamed, :missed]
  expect round.score() == 1
  expect round.wrong_marks() == [at(50_000, :silence), at(96_001, :clipping)]
}

test "marking each flat top of one fault scores once, and isn't wrong" {
  var round = Exercise([at(10_000, :clipping, size: 900)])
  for start in [10_100, 10_300] { round.add_mark(at(start, :clipping)) }
  expect round.score() == 1 and round.wrong_marks().is_empty()
}

test "a mark can't be vague, repeated or late" {
  var round = Exercise([])
  round.add_mark(at(0, :click, size: 48_000))
  expect round.add_mark(at(0, :seam, size: 48_001)) fails Refusal.too_long
  expect round.add_mark(at(5, :click)) fails Refusal.repeated
  round.finish()
  expect round.add_mark(at(5, :seam)) fails Refusal.over
}
