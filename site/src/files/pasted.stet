// Reads samples that someone has pasted as text.
import ../audio/recording { from_fraction }

// Brackets count as spaces, so that an array can be pasted straight from a program.
const separators = ascii_set(" \t\r\n,;[]()")
const line_ends = ascii_set("\r\n")

// These part the numbers wherever a comma is the decimal mark.
const spacers = ascii_set(" \t\r\n;")

const layout_advice = "Use decimal points and one column."

pub data Unreadable { reason: Text }

// The numbers are 16-bit samples, unless one has a decimal part. Then they all run from -1 to 1.
pub fn read(text: Str) -> List<i16> {
  if has_decimal_commas(text) {
    fail Unreadable { reason: "These look like numbers with decimal commas. {layout_advice}" }
  }

  (values, has_point) = numbers_in(text)
  if values.is_empty() { fail Unreadable { reason: "There are no samples here yet." } }
  if has_two_columns(text) {
    fail Unreadable { reason: "Each line has two numbers, as if in two columns. {layout_advice}" }
  }

  // "1.0" is full scale among other small numbers, but not beside "250.0".
  are_fractions = values.any(value => value != value.trunc())
    or (has_point and values.all(value => value.abs() <= 1.0))
  if are_fractions {
    check_range(values, -1.0, 1.0, "Samples with decimals have to be from −1 to 1.")
    values.map(from_fraction)
  } else {
    check_range(values, -32_768.0, 32_767.0, "Whole samples have to be from −32,768 to 32,767.")
    values.map(value => i16(value.to_int_clamped(-32_768, 32_767)))
  }
}

// Also says whether any of them is written with a decimal point.
fn numbers_in(text: Str) -> (List<F64>, Bool) {
  var values = List<F64>(), has_point = false
  var at = text.bytes.skip(0, separators)
  while at < text.size {
    end = at + (text.bytes[at..].find_in(separators) else (text.size - at))
    word = text[at..end]
    value = word.to_float() else F64.nan()
    if not value.is_finite() {
      fail Unreadable {
        reason: "Entry {(values.size + 1).with_commas()}, “{word.first_bytes(24)}”, isn’t a number.",
      }
    }

    values.push(value)
    has_point = has_point or word.has('.')
    at = text.bytes.skip(end, separators)
  }

  (values, has_point)
}

// A list has several commas in a piece, or is all one piece, or has a space after each comma.
fn has_decimal_commas(text: Str) -> Bool {
  if not has_comma_between_digits(text) { return false }
  var pieces = 0, rest = text
  while next_part(edit rest, spacers) is some(piece) {
    if piece.count(",") > 1 { return false }
    pieces += 1
  }

  pieces > 1
}

fn has_comma_between_digits(text: Str) -> Bool {
  var at = 0
  while text.bytes[at..].find(',') is some(distance) {
    at += distance + 1
    if 2 <= at < text.size and text[at - 2].is_digit() and text[at].is_digit() { return true }
  }

  false
}

fn has_two_columns(text: Str) -> Bool {
  var rows = 0, rest = text
  while next_part(edit rest, line_ends) is some(line) {
    var numbers = 0, rest_of_line = line
    while numbers <= 2 and next_part(edit rest_of_line, separators) is not none { numbers += 1 }

    if numbers == 2 { rows += 1 } else if numbers > 0 { return false }
  }

  rows > 1
}

// Takes the next part that isn't empty off the front. A paste is too long to split all at once.
fn next_part(edit rest: Str, between: AsciiSet) -> Str? {
  (part, after) = rest.trim_start_chars(between).cut_in(between)
  rest = after else ""
  if part.is_empty() { none } else { part }
}

// Cutting a value down to fit would make clipping that isn't in the recording.
fn check_range(values: [F64], low: F64, high: F64, rule: Str) {
  if values.find_where(value => value < low or value > high) is some(at) {
    fail Unreadable { reason: "Entry {(at + 1).with_commas()} is {values[at]}. {rule}" }
  }
}
