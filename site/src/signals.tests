// Short signals to join end to end, for a test that counts single samples. At 8,000 Hz, a
// millisecond is 8 samples. Sounds that overlap are mixed in a Take, from mixing.tests.
import math { tau }
import random

// A 200 Hz sine wave, which starts at zero and repeats every 40 samples.
pub fn tone(milliseconds: Size, peak: F64 = 8192.0) -> List<i16> {
  List.filled_by(milliseconds * 8, i => rounded(peak * (tau * F64(i % 40) / 40.0).sin()))
}

// A stand-in for hiss whose RMS level is exactly `height`, so that it can be worked out by hand.
pub fn buzz(milliseconds: Size, height: i16) -> List<i16> {
  List.filled_by(milliseconds * 8, i => if i % 2 == 0 { height } else { -height })
}

pub fn hiss(milliseconds: Size, rms: F64, seed: Int = 1) -> List<i16> {
  var rng = random.new(seed)
  List.filled_by(milliseconds * 8, _ => rounded(rms * rng.normal()))
}

pub fn zeros(milliseconds: Size) -> List<i16> { List.filled(milliseconds * 8, i16(0)) }

pub fn rounded(value: F64) -> i16 { i16(value.round().to_int_clamped(-32_768, 32_767)) }

pub fn shifted(samples: [i16], offset: i16) -> List<i16> { samples.map(sample => sample + offset) }

// As an editor saves them: turned down, rounded, and with -1, 0 or 1 added at random.
pub fn dithered(samples: [i16], down_db: F64, seed: Int = 1) -> List<i16> {
  var rng = random.new(seed)
  gain = F64(10).pow(-down_db / 20.0)
  samples.map(sample => rounded(F64(sample) * gain) + i16(rng.below(3) - 1))
}

// Bursts of 20 ms, each too short to be a phrase, with 10 ms of buzz before each.
pub fn rattle(bursts: Size) -> List<i16> { (buzz(10, 30) + tone(20)).repeat(bursts) }
