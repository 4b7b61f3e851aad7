// How large and how loud some samples are.
pub const full_scale = 32_768.0

// `energy` is the sum of the samples' squares. The default measures no samples at all.
pub data Measure {
  count: Int = 0,
  sum: Int = 0,
  energy: Int = 0,
  low: i16 = 32_767,
  high: i16 = -32_768,
}

pub fn value(sample: i16) -> Int { sample }
pub fn square(sample: i16) -> Int { Int(sample) * sample }

// Whether a measure is exactly that of the samples from `start` up to `end`.
pub spec fn describes(measure: Measure, samples: [i16], start: Int, end: Int) -> Bool {
  0 <= start <= end <= samples.size
    and measure.count == end - start
    and measure.sum == samples[start..end].sum(value)
    and measure.energy == samples[start..end].sum(square)
    and (every at in start..end { measure.low <= samples[at] <= measure.high })
    and (measure.low == 32_767 or any at in start..end { samples[at] == measure.low })
    and (measure.high == -32_768 or any at in start..end { samples[at] == measure.high })
}

pub fn Measure.of(samples: [i16], start: Size, end: Size) -> Measure {
  require start <= end <= samples.size
  claim describes(result, samples, start, end)

  var measure = Measure { count: end - start }
  for at in start..end {
    sample = samples[at]
    measure.sum += sample
    measure.energy += square(sample)
    measure.low = min(measure.low, sample)
    measure.high = max(measure.high, sample)
  }

  measure
}

pub fn Measure.plus(self, other: Measure) -> Measure {
  Measure {
    count: @count + other.count,
    sum: @sum + other.sum,
    energy: @energy + other.energy,
    low: min(@low, other.low),
    high: max(@high, other.high),
  }
}

// How far the largest sample is from zero.
pub fn Measure.peak(self) -> Int { max(0, max(Int(@high), -Int(@low))) }

pub fn Measure.rms(self) -> F64 { (F64(@energy) / F64(max(1, @count))).sqrt() }

// Levels are in decibels below full scale (dBFS). Pure silence has no level.
pub fn Measure.peak_db(self) -> F64? {
  if @peak() == 0 { none } else { decibels(F64(@peak())) }
}

pub fn Measure.rms_db(self) -> F64? {
  if @energy == 0 { none } else { decibels(@rms()) }
}

pub fn decibels(amplitude: F64) -> F64 { 20.0 * (amplitude / full_scale).log10() }
pub fn amplitude(level_db: F64) -> F64 { full_scale * F64(10).pow(level_db / 20.0) }
