// Simple signals for tests to build recordings from. At 8,000 Hz, a millisecond is 8 samples.
import math { tau }
import random

// A 200 Hz sine wave, which starts at zero and repeats every 40 samples.
pub fn tone(milliseconds: Size, peak: F64 = 8192.0) -> List<i16> {
  List.filled_by(milliseconds * 8, i => rounded(peak * (tau * F64(i % 40) / 40.0).sin()))
}

// A stand-in for hiss whose RMS level is exactly `height`, so that it can be worked out by hand.
pub fn buzz(milliseconds: Size, height: i16) -> List<i16> {
  List.filled_by(milliseconds * 8, i => if i % 2 == 0 { height } else { -height })
}

pub fn hiss(milliseconds: Size, rms: F64, seed: Int = 1) -> List<i16> {
  var rng = random.new(seed)
  List.filled_by(milliseconds * 8, _ => rounded(rms * rng.normal()))
}

pub fn zeros(milliseconds: Size) -> List<i16> { List.filled(milliseconds * 8, i16(0)) }

pub fn rounded(value: F64) -> i16 { i16(value.round().to_int_clamped(-32_768, 32_767)) }

pub fn shifted(samples: [i16], offset: i16) -> List<i16> { samples.map(sample => sample + offset) }

// As an editor saves them: turned down, rounded, and with -1, 0 or 1 added at random.
pub fn dithered(samples: [i16], down_db: F64, seed: Int = 1) -> List<i16> {
  var rng = random.new(seed)
  gain = F64(10).pow(-down_db / 20.0)
  samples.map(sample => rounded(F64(sample) * gain) + i16(rng.below(3) - 1))
}

// Five seconds with one fault of each kind, whose figures can all be worked out by hand.
//
//     0.0 s  pause, of buzz at height 30
//     0.5 s  phrase, clipped at samples 6009 to 6011
//     1.5 s  pause, with a click at sample 14,000 and a step up to height 90 at sample 16,000
//     2.5 s  phrase, flattened at samples 22,008 to 22,012
//     4.0 s  pause, with digital silence at samples 35,200 to 36,799
pub fn faulty_take() -> List<i16> {
  var samples = buzz(500, 30)
    + tone(1000)
    + buzz(500, 30)
    + buzz(500, 90)
    + tone(1500)
    + buzz(400, 90)
    + zeros(200)
    + buzz(400, 90)
  for at in 6009..=6011 { samples[at] = 32_767 }
  samples[14_000] = -12_000
  for at in 22_008..=22_012 { samples[at] = 7700 }

  samples
}

// Bursts of 20 ms, each too short to be a phrase, with 10 ms of buzz before each.
pub fn rattle(bursts: Size) -> List<i16> { (buzz(10, 30) + tone(20)).repeat(bursts) }
