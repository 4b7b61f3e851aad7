test "a run at full scale has its exact first and last sample" {
  expect find([0, 32_766, 32_767, 32_767, 32_767, 32_766], :at_full_scale) == [Span(2, 5)]
}

test "runs are found at both ends of a recording, and on both rails" {
  samples: List<i16> = [32_767, 32_767, 5, -32_768, -32_767]
  expect find(samples, :at_full_scale) == [Span(0, 2), Span(3, 5)]
}

test "a jump from one rail straight to the other doesn't end a run" {
  expect find([0, 32_767, 32_767, -32_768, -32_768, 0], :at_full_scale) == [Span(1, 5)]
}

test "one sample at full scale isn't a run" {
  expect find([0, 32_767, 0], :at_full_scale).is_empty()
}

test "digital silence takes 32 zeros in a row" {
  samples = List.filled(31, i16(0)) + [i16(1)] + List.filled(32, i16(0))
  expect find(samples, :at_zero) == [Span(32, 64)]
}
