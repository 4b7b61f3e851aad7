// Takes at any rate, with mouth clicks and other faults in them. Times are in seconds.
import math { pi, tau }
import random
import ./audio/measure { amplitude }
import ./audio/recording { Rate, Recording }
import ./checks/report { Report }
import ./signals { rounded }

pub type Take { rate: Rate, sound: List<F64> }

// The peak of a tone at -20 dBFS.
pub const speech_peak = amplitude(-20.0) * F64(2).sqrt()

// White hiss, with a tone for speech in every second second.
pub fn Take.new(
  seconds: Size = 7,
  rate: Rate = 44_100,
  hiss_db: F64 = -65.0,
  seed: Int = 1,
) -> Take {
  var made = Take.of_hiss(seconds, rate, hiss_db, seed)
  for second in 1..seconds by 2 { made.add_tone(second, second + 1, speech_peak) }

  made
}

pub fn Take.of_hiss(
  seconds: Size,
  rate: Rate,
  hiss_db: F64,
  seed: Int,
  low_pass: F64? = none,
) -> Take {
  hiss = amplitude(hiss_db)
  Take { rate, sound: noise(seconds * rate, rate, low_pass, seed).map(value => hiss * value) }
}

// Its RMS is 1. It's white, or else dulled by a one-pole low-pass at so many hertz.
fn noise(size: Size, rate: Rate, low_pass: F64?, seed: Int) -> List<F64> {
  kept = low_pass.map(hertz => (-tau * hertz / F64(rate)).exp()) else 0.0
  fresh = (1.0 - kept * kept).sqrt()
  var rng = random.new(seed), values = List<F64>(), value = 0.0
  for _ in 0..size {
    value = kept * value + fresh * rng.normal()
    values.push(value)
  }

  values
}

pub fn Take.add_hiss(edit self, from: F64, to: F64, level_db: F64, low_pass: F64?, seed: Int) {
  (start, level) = (@sample_at(from), amplitude(level_db))
  for i, value in noise(@sample_at(to) - start, @rate, low_pass, seed) {
    @sound[start + i] += level * value
  }
}

pub fn Take.turn_up(edit self, from: F64, to: F64, gain_db: F64) {
  gain = F64(10).pow(gain_db / 20.0)
  for at in @sample_at(from)..@sample_at(to) { @sound[at] *= gain }
}

pub fn Take.add_tone(edit self, from: Size, to: Size, peak: F64) {
  @add_sine(F64(from), F64(to), peak)
}

pub fn Take.add_sine(edit self, from: F64, to: F64, peak: F64, pitch: F64 = 200.0) {
  for at in @sample_at(from)..@sample_at(to) {
    @sound[at] += peak * (tau * pitch * F64(at) / F64(@rate)).sin()
  }
}

// The middle phrase peaks at 40,000, so each of its 400 peaks is cut at full scale.
pub fn overloaded_take() -> List<i16> {
  var made = Take()
  made.add_tone(3, 4, 40_000.0 - speech_peak)
  made.samples()
}

pub fn Take.sample_at(self, time: F64) -> Size {
  (time * F64(@rate)).round().to_int_clamped(0, @sound.size)
}

// A sound that starts at once and dies away. Without a pitch, it's made of random values.
pub data Tick { height: F64, decay: F64, pitch: F64? = 4000.0, length: F64 = 0.015 }

pub fn Take.add_tick(edit self, time: F64, tick: Tick) {
  start = @sample_at(time)
  var rng = random.new(start)
  for i in 0..@sample_at(tick.length) {
    since = F64(i) / F64(@rate)
    wave = if tick.pitch is some(pitch) {
      (tau * pitch * since).sin()
    } else {
      2.0 * rng.float() - 1.0
    }

    @sound[start + i] += tick.height * (-since / tick.decay).exp() * wave
  }
}

pub fn Take.add_spike(edit self, at: Size, height: F64) { @sound[at] += height }

// Noise that swells and fades as half a sine. It's loudest at `crest`, which is a share of its
// length.
pub fn Take.add_breath(
  edit self,
  time: F64,
  length: F64 = 0.35,
  level_db: F64 = -52.0,
  low_pass: F64? = none,
  seed: Int? = none,
  crest: F64 = 0.5,
) {
  (start, size) = (@sample_at(time), @sample_at(length))
  level = amplitude(level_db)
  for i, value in noise(size, @rate, low_pass, seed else start) {
    along = F64(i) / F64(size)
    swollen = min(along / crest, (1.0 - along) / (1.0 - crest))
    @sound[start + i] += level * (pi / 2.0 * swollen).sin() * value
  }
}

pub fn Take.samples(self, gain: F64 = 1.0) -> List<i16> {
  @sound.map(value => rounded(value * gain))
}

pub fn Take.checked(self, gain: F64 = 1.0) -> Report {
  Report(Recording(@rate, @samples(gain: gain)))
}
