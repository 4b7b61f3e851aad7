// Reads samples that someone has pasted as text.
import ../audio/recording { from_fraction }

// Brackets count as spaces, so that an array can be pasted straight from a program.
const separators = ascii_set(" \t\r\n,;[]()")

pub data Unreadable { reason: Text }

// The numbers are 16-bit samples, unless one has a decimal part. Then they all run from -1 to 1.
pub fn read(text: Str) -> List<i16> {
  (values, has_point) = numbers_in(text)
  if values.is_empty() { fail Unreadable { reason: "There are no samples here yet." } }

  // "1.0" is full scale among other small numbers, but not beside "250.0".
  are_fractions = values.any(value => value != value.trunc())
    or (has_point and values.all(value => value.abs() <= 1.0))
  if are_fractions {
    check_range(values, -1.0, 1.0, "Samples with decimals have to be from −1 to 1.")
    values.map(from_fraction)
  } else {
    check_range(values, -32_768.0, 32_767.0, "Whole samples have to be from −32,768 to 32,767.")
    values.map(value => i16(value.to_int_clamped(-32_768, 32_767)))
  }
}

// Also says whether any of them is written with a decimal point.
fn numbers_in(text: Str) -> (List<F64>, Bool) {
  var values = List<F64>(), has_point = false
  var at = text.bytes.skip(0, separators)
  while at < text.size {
    end = at + (text.bytes[at..].find_in(separators) else (text.size - at))
    word = text[at..end]
    value = word.to_float() else F64.nan()
    if not value.is_finite() {
      fail Unreadable {
        reason: "Entry {(values.size + 1).with_commas()}, “{word.first_bytes(24)}”, isn’t a number.",
      }
    }

    values.push(value)
    has_point = has_point or word.has('.')
    at = text.bytes.skip(end, separators)
  }

  (values, has_point)
}

// Cutting a value down to fit would make clipping that isn't in the recording.
fn check_range(values: [F64], low: F64, high: F64, rule: Str) {
  if values.find_where(value => value < low or value > high) is some(at) {
    fail Unreadable { reason: "Entry {(at + 1).with_commas()} is {values[at]}. {rule}" }
  }
}
