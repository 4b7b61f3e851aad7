fn refusal(text: Str) -> Text {
  _ = read(text) catch problem { return problem.reason }
  "accepted"
}

test "whole numbers read back as they were written" (first: i16, rest: List<i16>) {
  samples = [first] + rest
  expect read(samples.map(sample => "{sample}").join(each(" ", ", ", "\r\n", ";"))) == samples
}

test "decimals run from -1 to 1" {
  expect read("[0, 0.5, -1, 1, -2.5e-1, 0.999969]") == [0, 16_384, -32_768, 32_767, -8192, 32_767]
  expect read("0.0 1.0 -1.0") == [0, 32_767, -32_768]
}

test "whole numbers stay 16-bit, even if they're small or have a point" {
  expect read("0 1 -1") == [0, 1, -1]
  expect read("1.0 250.0") == [1, 250]
}

test "a faint sound isn't rounded to digital silence" {
  expect read("0.000001 -0.000001 0.0 -0.0") == [1, -1, 0, 0]
}

test "a refusal says which entry is wrong" {
  expect refusal(" [ ]\n") == "There are no samples here yet."
  expect refusal("1 2 tré") == "Entry 3, “tré”, isn’t a number."
  expect refusal("1 NaN") == "Entry 2, “NaN”, isn’t a number."
  expect refusal("5 32768") == "Entry 2 is 32768. Whole samples have to be from −32,768 to 32,767."
  expect refusal("0.5 1.5") == "Entry 2 is 1.5. Samples with decimals have to be from −1 to 1."
}

fn is_refused_for_its_layout(text: Str) -> Bool {
  refusal(text).ends_with("Use decimal points and one column.")
}

test "decimal commas and two columns are refused" {
  expect is_refused_for_its_layout(each("0,5 0,25", "0\n0,5\n-0,25", "0 0.5\n1 0.25"))
}

test "a list with commas isn't taken for decimal commas or for columns" {
  expect read(each("0,5,0,25", "0, 5, 0, 25")) == [0, 5, 0, 25]
  expect read("1,2,3\n4,5") == [1, 2, 3, 4, 5]
}
