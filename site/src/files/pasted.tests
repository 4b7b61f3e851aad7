fn refusal(text: Str) -> Text {
  _ = read(text) catch problem { return problem.reason }
  "accepted"
}

test "whole numbers read back as they were written" (first: i16, rest: List<i16>) {
  samples = [first] + rest
  expect read(samples.map(sample => "{sample}").join(each(" ", ", ", "\r\n", ";"))) == samples
}

test "decimals run from -1 to 1" {
  expect read("[0, 0.5, -1, 1, -2.5e-1, 0.999969]") == [0, 16_384, -32_768, 32_767, -8192, 32_767]
  expect read("0.0 1.0 -1.0") == [0, 32_767, -32_768]
}

test "whole numbers stay 16-bit, even if they're small or have a point" {
  expect read("0 1 -1") == [0, 1, -1]
  expect read("1.0 250.0") == [1, 250]
}

test "a faint sound isn't rounded to digital silence" {
  expect read("0.000001 -0.000001 0.0 -0.0") == [1, -1, 0, 0]
}

test "a refusal says which entry is wrong" {
  expect refusal(" [ ]\n") == "There are no samples here yet."
  expect refusal("1 2 tré") == "Entry 3, “tré”, isn’t a number."
  expect refusal("1 NaN") == "Entry 2, “NaN”, isn’t a number."
  expect refusal("5 32768") == "Entry 2 is 32768. Whole samples have to be from −32,768 to 32,767."
  expect refusal("0.5 1.5") == "Entry 2 is 1.5. Samples with decimals have to be from −1 to 1."
}
