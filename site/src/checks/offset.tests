import ../audio/recording { Recording }
import ../audio/units
import ../signals { buzz, shifted, tone, zeros }
import ../takes { good_take }
import ./report { Report }

fn described(found: Offset?) -> Text {
  notice = found else return "none"
  match notice.remainder {
    :unknown => units.signed(notice.mean)
    :nothing => "{units.signed(notice.mean)} alone"
    :noise(level_db) => "{units.signed(notice.mean)} over {units.level(level_db)}"
  }
}

fn noticed(samples: List<i16>) -> Text { described(Report(Recording(8000, samples)).offset()) }

// All of the samples count as room tone here.
fn offset_of(samples: [i16]) -> Text { described(of(Measure.of(samples, 0, samples.size), 8000)) }

test "the noise includes an offset, and the notice gives the noise without it" {
  (shift, noise, notice) = each(
    (i16(100), "−50.2 dBFS", "+100 over −65.0 dBFS"),
    (i16(-10), "−63.9 dBFS", "−10 over −65.0 dBFS"),
    (i16(5), "−64.7 dBFS", "none"),
    (i16(0), "−65.0 dBFS", "none"),
  )
  report = Report(Recording(44_100, shifted(good_take(tone_db: -20.0).samples(), shift)))
  expect units.level(report.noise.rms_db()) == noise
  expect described(report.offset()) == notice
}

test "it takes a second of room tone, however long the rest is" {
  expect noticed(shifted(tone(2000) + buzz(1100, 30) + tone(2000), 40)) == "+40 over −60.8 dBFS"
  expect noticed(shifted(tone(2000) + buzz(1090, 30) + tone(2000), 40)) == "none"
}

test "with no room tone, it takes a second of the whole recording" {
  expect noticed(shifted(tone(1000), -3000)) == "−3,000"
  expect noticed(shifted(tone(1000), -3000)[1..]) == "none"
}

test "speech that's off center doesn't count if the room tone is centered" {
  expect noticed(shifted(tone(2000), 8000) + buzz(1200, 30)) == "none"
}

test "digital silence has no offset, and doesn't water down that of the room tone" {
  expect noticed(zeros(2000)) == "none"
  expect noticed(zeros(1000) + tone(500) + shifted(buzz(1200, 30), 40)) == "+40 over −60.8 dBFS"
}

test "the mean is at least 2 from zero before it's rounded" {
  sign = each(i16(1), i16(-1))
  expect offset_of(List.filled(8000, sign * 2)).ends_with("2 alone")
  expect offset_of(List.filled(7999, sign * 2) + [sign]) == "none"
}

test "a mean of just a third of the RMS is enough" {
  third = [i16(90), 0, 0, 0, 0, 0, 0, 0, 0].repeat(1000)
  expect offset_of(third) == "+10 over −61.3 dBFS"
  expect offset_of(third + [i16(0)]) == "none"
}

test "the mean is rounded to the nearest whole number, and the noise is taken about the exact one" {
  expect offset_of([i16(-7), -8, -8, -8].repeat(2000)) == "−8 over −97.6 dBFS"
  expect offset_of([i16(7), 7, 7, 8].repeat(2000)) == "+7 over −97.6 dBFS"
}

test "the faintest noise is told from none in hours of the largest offset" {
  count = 320_000_000
  steady = Measure { count, sum: count * -32_768, energy: count * 32_768 * 32_768 }
  expect described(of(steady, 8000)) == "−32,768 alone"
  expect described(of(steady.plus(Measure.of([-32_767], 0, 1)), 8000)) == "−32,768 over −175.4 dBFS"
}

type Shift = i16 where -300 <= it <= 300
type BuzzHeight = i16 where 1 <= it <= 100

test "if an offset of 2 or more adds 0.6 dB to the noise, a notice gives the right figure" (
  shift: Shift,
  height: BuzzHeight,
) {
  report = Report(Recording(8000, shifted(buzz(1200, height), shift)))
  right_db = decibels(F64(height))
  shown_db = report.noise.rms_db() else panic("it's all one pause")
  if shown_db > right_db + 0.6 and shift.abs() >= 2 {
    expect described(report.offset()) == "{units.signed(shift)} over {units.level(right_db)}"
  }
}
