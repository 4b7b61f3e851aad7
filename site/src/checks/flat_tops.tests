import math { tau }
import ../signals { rounded }

test "a peak that's cut flat is found, above or below zero" {
  samples: List<i16> = [
    0, 7000, 9000, 9000, 9000, 9000, 9000, 7000, 0, -8000, -8000, -8000, -8000, -8000, -7999, 0,
  ]
  expect find(samples) == [Span(2, 7), Span(9, 14)]
}

test "a run at full scale is left to be reported as clipping" {
  expect find([0, 9000, 32_767, 32_767, 32_767, 32_767, 32_767, 9000, 0]).is_empty()
}

test "a ledge on a slope, a short top and a quiet one aren't flattened peaks" {
  expect find([0, 4000, 9000, 9000, 9000, 9000, 9000, 12_000, 15_000]).is_empty()
  expect find([0, 4000, 9000, 9000, 9000, 9000, 4000, 0]).is_empty()
  expect find([0, 400, 900, 900, 900, 900, 900, 400, 0]).is_empty()
}

test "the round peaks of a slow hum aren't flattened" {
  expect find(List.filled_by(9600, i => rounded(3000.0 * (tau * F64(i) / 1920.0).sin()))).is_empty()
}

test "a top has to be above -24 dBFS, which is 2067.5" {
  sign = each(i16(1), i16(-1))
  expect find([i16(0), 0] + List.filled(5, sign * 2067) + [i16(0), 0]) == []
  expect find([i16(0), 0] + List.filled(5, sign * 2068) + [i16(0), 0]) == [Span(2, 7)]
}

test "a dip of one sample between two tops hides neither" {
  top = List.filled(5, i16(9000))
  expect find([i16(0), 5000] + top + [i16(8000)] + top + [i16(5000), 0])
    == [Span(2, 7), Span(8, 13)]
}

test "one sample on each side is enough to show a peak, and none isn't" {
  top = List.filled(5, i16(9000))
  expect find([i16(0)] + top + [i16(0)]) == [Span(1, 6)]
  expect find(top + [i16(0), 0] + top) == []
}
