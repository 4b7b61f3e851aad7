fn refusal(text: Str) -> Text {
  _ = read(text) catch problem { return problem.reason }
  "accepted"
}

test "whole numbers read back as they were written" (first: i16, rest: List<i16>) {
  samples = [first] + rest
  expect read(samples.map(sample => "{sample}").join(each(" ", ", ", "\r\n", ";"))) == samples
}

test "decimals run from -1 to 1" {
  expect read("[0, 0.5, -1, 1, -2.5e-1, 0.999969]") == [0, 16_384, -32_768, 32_767, -8192, 32_767]
  expect read("0.0 1.0 -1.0") == [0, 32_767, -32_768]
}

test "whole numbers stay 16-bit, even if they're small or have a point" {
  expect read("0 1 -1") == [0, 1, -1]
  expect read("1.0 250.0") == [1, 250]
}

test "a faint sound isn't rounded to digital silence" {
  expect read("0.000001 -0.000001 0.0 -0.0") == [1, -1, 0, 0]
}

test "a refusal says which entry is wrong" {
  expect refusal(" [ ]\n") == "There are no samples here yet."
  expect refusal("1 2 tré") == "Entry 3, “tré”, isn’t a number."
  expect refusal("1 NaN") == "Entry 2, “NaN”, isn’t a number."
  expect refusal("5 32768") == "Entry 2 is 32768. Whole samples have to be from −32,768 to 32,767."
  expect refusal("0.5 1.5") == "Entry 2 is 1.5. Samples with decimals have to be from −1 to 1."
}

fn is_refused_for_its_layout(text: Str) -> Bool {
  refusal(text).ends_with("Use decimal points and one column.")
}

test "decimal commas and two columns are refused" {
  expect is_refused_for_its_layout(each("0,5 0,25", "0\n0,5\n-0,25", "0 0.5\n1 0.25"))
}

test "a list with commas isn't taken for decimal commas or for columns" {
  expect read(each("0,5,0,25", "0, 5, 0, 25")) == [0, 5, 0, 25]
  expect read("1,2,3\n4,5") == [1, 2, 3, 4, 5]
}

table Gap         | written: Str | commas: Int | cuts: Bool | ends_line: Bool {
  comma           | ","          | 1           | false      | false
  comma_and_space | ", "         | 1           | true       | false
  space           | " "          | 0           | true       | false
  tab             | "\t"         | 0           | true       | false
  semicolon       | ";"          | 0           | true       | false
  brackets        | ")("         | 0           | false      | false
  line_feed       | "\n"         | 0           | true       | true
  carriage_return | "\r"         | 0           | true       | true
  blank_line      | "\r\n \r\n"  | 0           | true       | true
  comma_and_line  | ",\n"        | 1           | true       | true
}

// README.md's rule, for single digits with these gaps between them.
fn should_be_refused(gaps: [Gap]) -> Bool {
  var numbers_by_line: List<Int> = [1], commas_by_piece: List<Int> = [0]
  for gap in gaps {
    commas_by_piece[commas_by_piece.size - 1] += gap.commas
    if gap.cuts { commas_by_piece.push(0) }
    if gap.ends_line { numbers_by_line.push(0) }
    numbers_by_line[numbers_by_line.size - 1] += 1
  }

  (numbers_by_line.size > 1 and numbers_by_line.all(count => count == 2))
    or (gaps.has(:comma) and commas_by_piece.size > 1 and commas_by_piece.all(count => count <= 1))
}

test "every layout of up to five numbers is refused just as the rule says, or else read in order" {
  var gaps = List<Gap>()
  for _ in 0..each(0..=4) { gaps.push(Gap.all[each(0..Gap.all.size)]) }

  var text = "0"
  for i, gap in gaps { text += "{gap.written}{i + 1}" }

  for padded in [text, " \n{text}\r\n", "[{text}]"] {
    if should_be_refused(gaps) {
      expect is_refused_for_its_layout(padded)
    } else {
      expect read(padded) == List.filled_by(gaps.size + 1, i => i16(i))
    }
  }
}

type Thousandths = Int where -999 <= it <= 999

test "a spreadsheet's samples are read as they are or refused, and never as other samples" (
  first: Thousandths,
  second: Thousandths,
  rest: List<Thousandths>,
) {
  values = ([first, second] + rest).map(value => F64(value) / 1000.0)
  (point, beside) = (each(".", ","), each("", "\t", ";", " "))
  text = List
    .filled_by(values.size, i => {
      cell = values[i].to_fixed(3).replace(".", point)
      if beside.is_empty() { cell } else { "0{beside}{cell}" }
    })
    .join(each("\n", "\r\n"))
  if point == "." and beside.is_empty() {
    expect read(text) == values.map(value => from_fraction(value))
  } else {
    expect is_refused_for_its_layout(text)
  }
}

test "columns of whole numbers that are out of range are still refused as columns" {
  expect refusal("0 0.5\n1 0.25\n2 0.125")
    == "Each line has two numbers, as if in two columns. Use decimal points and one column."
}

test "a comma has to have a digit on both sides to be a decimal comma" {
  expect read("1,-2 3 ,4 5, 6") == [1, -2, 3, 4, 5, 6]
}
