// A recording is one channel of 16-bit samples, with an index that makes long spans quick to
// measure.
import ./measure { Measure, describes }
import ./span { Span }

pub const block_size = 128

// Samples a second.
pub type Rate = Int where 8000 <= it <= 192_000, "Give a rate from 8000 to 192000."

pub type Recording {
  pub readonly rate: Rate,
  pub readonly samples: List<i16>,
  blocks: List<Measure>,
} where samples.size > 0
  claim @blocks.size == @samples.size / block_size
  claim every i, block in @blocks {
    describes(block, @samples, i * block_size, (i + 1) * block_size)
  }

pub fn Recording.new(rate: Rate, take samples: List<i16>) -> Recording {
  require samples.size > 0

  var blocks = List<Measure>()
  for i in 0..samples.size / block_size {
    blocks.push(Measure.of(samples, i * block_size, (i + 1) * block_size))
  }

  Recording { rate, samples, blocks }
}

pub fn Recording.whole(self) -> Span { Span(0, @samples.size) }

pub fn Recording.measure(self, span: Span) -> Measure {
  require span.end <= @samples.size
  claim describes(result, @samples, span.start, span.end)

  var total = Measure {}
  var at = span.start
  while at < span.end {
    // Whether it came from the index or from the samples, the total is exact so far.
    invariant at <= span.end and describes(total, @samples, span.start, at)

    block = at / block_size
    next = min((block + 1) * block_size, span.end)
    part = if next - at == block_size { @blocks[block] } else { Measure.of(@samples, at, next) }
    total = total.plus(part)
    at = next
  }

  total
}

// The first sample that's as far from zero as any.
pub fn Recording.peak_at(self) -> Size {
  claim result < @samples.size
  claim every sample in @samples { Int(sample).abs() <= Int(@samples[result]).abs() }

  peak = @measure(@whole()).peak()
  from = block_size * (@blocks.find_where(block => block.peak() == peak) else @blocks.size)
  from
    + (@samples[from..].find_where(sample => Int(sample).abs() == peak)
      else panic("the peak is a sample"))
}

// Some converters stop at -32,767 and others at -32,768, so both count.
pub fn is_full_scale(sample: i16) -> Bool { sample >= 32_767 or sample <= -32_767 }

pub fn samples_in(milliseconds: u16, rate: Rate) -> Size { rate * milliseconds / 1000 }

// A share of full scale. It may be over 1, but no sample can stand for a NaN.
pub type Fraction = F64 where not it.is_nan()

// The sample for a value from -1 to 1. Only a true zero gives 0, so that rounding a faint sound
// never turns it into digital silence.
pub fn from_fraction(value: Fraction) -> i16 {
  scaled = value * measure.full_scale
  rounded = if 0.0 < scaled.abs() < 1.0 { scaled.sign() } else { scaled.round() }
  i16(rounded.to_int_clamped(-32_768, 32_767))
}
