import math { tau }
import ../audio/units
import ../mixing { TurnDownDb }
import ../signals { buzz, dithered, rounded, tone }
import ../takes { clipped_take }
import ./report { checked, listed }

test "a peak that's cut flat is found, above or below zero" {
  samples: List<i16> = [
    0, 7000, 9000, 9000, 9000, 9000, 9000, 7000, 0, -8000, -8000, -8000, -8000, -8000, -7999, 0,
  ]
  expect find(samples) == [Span(2, 7), Span(9, 14)]
}

test "a run at full scale is left to be reported as clipping" {
  expect find([0, 9000, 32_767, 32_767, 32_767, 32_767, 32_767, 9000, 0]).is_empty()
}

test "a ledge on a slope, a short top and a quiet one aren't flattened peaks" {
  expect find([0, 4000, 9000, 9000, 9000, 9000, 9000, 12_000, 15_000]).is_empty()
  expect find([0, 4000, 9000, 9000, 9000, 9000, 4000, 0]).is_empty()
  expect find([0, 400, 900, 900, 900, 900, 900, 400, 0]).is_empty()
}

test "the round peaks of a slow hum aren't flattened" {
  expect find(List.filled_by(9600, i => rounded(3000.0 * (tau * F64(i) / 1920.0).sin()))).is_empty()
}

test "a top has to be above -24 dBFS, which is 2067.5" {
  sign = each(i16(1), i16(-1))
  expect find([i16(0), 0] + List.filled(5, sign * 2067) + [i16(0), 0]) == []
  expect find([i16(0), 0] + List.filled(5, sign * 2068) + [i16(0), 0]) == [Span(2, 7)]
}

test "a dip of one sample between two tops hides neither" {
  top = List.filled(5, i16(9000))
  expect find([i16(0), 5000] + top + [i16(8000)] + top + [i16(5000), 0])
    == [Span(2, 7), Span(8, 13)]
}

test "one sample on each side is enough to show a peak, and none isn't" {
  top = List.filled(5, i16(9000))
  expect find([i16(0)] + top + [i16(0)]) == [Span(1, 6)]
  expect find(top + [i16(0), 0] + top) == []
}

// A top of seven samples that wobbles by 2, between whatever is given, above or below zero.
fn tops_around(before: List<i16>, tallest: i16, after: List<i16>) -> List<Span> {
  sign = each(i16(1), i16(-1))
  top = [i16(2), 1, 0, 2, 0, 1, 2].map(under => tallest - under)
  find((before + top + after).map(sample => sign * sample))
}

test "a dithered top goes by its tallest sample, which is above -24 dBFS and below full scale" {
  expect tops_around([0], each(i16(2068), i16(32_766)), [0]) == [Span(1, 8)]
  expect tops_around([0], each(i16(2067), i16(32_767)), [0]) == []
}

test "the wave falls from a dithered top by 3 at once, and by 32 within two samples" {
  expect tops_around([8968, 8997], 9000, [8997, 8968]) == [Span(2, 9)]
  expect tops_around([8969, 8997], 9000, [0]) == []
  expect tops_around([0], 9000, [8997, 8969]) == []
  expect tops_around([0, 8998], 9000, [8998, 0]) == [Span(1, 10)]
}

test "a dithered ledge isn't a top, and nor is one that an end of the recording cuts off" {
  expect tops_around([0], 9000, [9003, 0]) == []
  expect tops_around([], 9000, [0]) == [] and tops_around([0], 9000, []) == []
}

test "equal samples in a dithered top give way to it, unless they're a top themselves" {
  level = List.filled(6, i16(9000))
  expect find([i16(0), 8999, 8999] + level + [i16(0)]) == [Span(1, 9)]
  expect find([i16(0), 8999] + level + [i16(0)]) == [Span(2, 8)]
  expect find([i16(0)] + level + [i16(8999), 0]) == [Span(1, 7)]
}

test "a long level stretch is followed only once" {
  expect find([i16(0)] + [i16(9000), 9001].repeat(500_000) + [i16(12_000)]) == []
}

test "a top that wobbles by 2 for 7 samples is one flat top, with its exact ends" {
  sign = each(i16(1), i16(-1))
  peak: List<i16> = [
    0, 4000, 8000, 10_000, 10_001, 9999, 10_000, 10_001, 10_000, 9999, 8000, 4000, 0,
  ]
  samples = peak.map(sample => sign * sample)
  expect listed(checked(samples, rate: 44_100)) == ["flat_top 3-9"]
  expect listed(checked(samples[..4] + [sign * 10_002] + samples[5..], rate: 44_100)) == []
  expect listed(checked(samples[..6] + samples[7..], rate: 44_100)) == []
}

test "a top of equal samples keeps its ends, though its shoulders are within 2 of it" {
  samples: List<i16> = [0, 8000, 9999, 10_000, 10_000, 10_000, 10_000, 10_000, 9999, 8000, 0]
  expect listed(checked(samples, rate: 44_100)) == ["flat_top 3-7"]
}

test "an overloaded phrase that's turned down and saved with dither has all its flat tops" {
  report = checked(dithered(clipped_take(tone_db: -20.0).samples(), 3.0), rate: 44_100)
  expect report.findings.count(found => found.kind == :flat_top) == 400
  expect report.findings.size == 400
  expect units.level(report.noise.rms_db()) == "−68.0 dBFS"
}

type OverloadPeak = Int where 40_000 <= it <= 100_000

test "every clipped peak is still one finding once it's turned down and dithered" (
  peak: OverloadPeak,
  down_db: TurnDownDb,
  seed: Int,
) {
  clipped = buzz(100, 30) + tone(100, peak: F64(peak)) + buzz(100, 30)
  runs = checked(clipped).findings
  tops = checked(dithered(clipped, F64(down_db + 1), seed: seed)).findings
  expect runs.size == 40 and tops.size == 40
  for i, top in tops {
    expect top.kind == :flat_top and top.span.overlaps(runs[i].span)
    expect (top.span.size() - runs[i].span.size()).abs() <= 2
  }
}
