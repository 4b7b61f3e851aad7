// Mixes a take from hiss, tones, breaths and ticks. Times are in seconds, and levels are RMS, in
// dBFS. The takes that several tests share are in takes.tests.
import math { pi, tau }
import random
import ./audio/measure { amplitude }
import ./audio/recording { Rate, Recording }
import ./audio/span { Span }
import ./checks/report { Report }
import ./signals { rounded }

pub type Take { rate: Rate, sound: List<F64> }

// It starts as digital silence.
pub fn Take.new(seconds: F64 = 7.0, rate: Rate = 44_100) -> Take {
  size = (seconds * F64(rate)).round().to_int() else panic("a take has a length")
  Take { rate, sound: List.filled(size, 0.0) }
}

pub fn Take.sample_at(self, time: F64) -> Size {
  (time * F64(@rate)).round().to_int_clamped(0, @sound.size)
}

pub fn Take.span(self, from: F64, to: F64) -> Span { Span(@sample_at(from), @sample_at(to)) }

// A time that a test has drawn as a whole number of milliseconds.
pub fn ms(milliseconds: Int) -> F64 { F64(milliseconds) / 1000.0 }

// Dull noise is white noise that has been through a one-pole low-pass at so many hertz.
pub type Color = white | dull(hertz: F64) | pink

// Its RMS is 1.
fn noise(size: Size, rate: Rate, color: Color, seed: Int) -> List<F64> {
  match color {
    :white => smoothed_noise(size, 0.0, seed)
    :dull(hertz) => smoothed_noise(size, (-tau * hertz / F64(rate)).exp(), seed)
    :pink => {
      // Three equal parts, each ten times as bright as the last, are close to pink.
      low = noise(size, rate, :dull(100.0), seed)
      middle = noise(size, rate, :dull(1000.0), seed ^ 1)
      high = noise(size, rate, :dull(10_000.0), seed ^ 2)
      List.filled_by(size, i => (low[i] + middle[i] + high[i]) / F64(3).sqrt())
    }
  }
}

// Each value keeps this share of the one before.
fn smoothed_noise(size: Size, kept: F64, seed: Int) -> List<F64> {
  fresh = (1.0 - kept * kept).sqrt()
  var rng = random.new(seed), values = List<F64>(), value = 0.0
  for _ in 0..size {
    value = kept * value + fresh * rng.normal()
    values.push(value)
  }

  values
}

pub fn Take.add_hiss(
  edit self,
  from: F64,
  to: F64,
  level_db: F64,
  color: Color = :white,
  seed: Int = 1,
) {
  (start, level) = (@sample_at(from), amplitude(level_db))
  for i, value in noise(@sample_at(to) - start, @rate, color, seed) {
    @sound[start + i] += level * value
  }
}

// Its phase goes by the start of the take, so two tones of one pitch join smoothly.
pub fn Take.add_tone(edit self, from: F64, to: F64, level_db: F64, pitch: F64 = 200.0) {
  peak = amplitude(level_db) * F64(2).sqrt()
  for at in @sample_at(from)..@sample_at(to) {
    @sound[at] += peak * (tau * pitch * F64(at) / F64(@rate)).sin()
  }
}

// Noise that swells and fades as half a sine. It reaches its level at `crest`, which is a share of
// its length.
pub fn Take.add_breath(
  edit self,
  time: F64,
  length: F64 = 0.35,
  level_db: F64 = -52.0,
  color: Color = :white,
  seed: Int? = none,
  crest: F64 = 0.5,
) {
  (start, size) = (@sample_at(time), @sample_at(length))
  level = amplitude(level_db)
  for i, value in noise(size, @rate, color, seed else start) {
    along = F64(i) / F64(size)
    swollen = min(along / crest, (1.0 - along) / (1.0 - crest))
    @sound[start + i] += level * (pi / 2.0 * swollen).sin() * value
  }
}

// A sound that starts at once, at a height in samples' own units, and dies away. Without a pitch,
// it's made of random values.
pub data Tick { height: F64, decay: F64, pitch: F64? = 4000.0, length: F64 = 0.015 }

pub fn Take.add_tick(edit self, time: F64, tick: Tick) {
  start = @sample_at(time)
  var rng = random.new(start)
  for i in 0..@sample_at(tick.length) {
    since = F64(i) / F64(@rate)
    wave = if tick.pitch is some(pitch) {
      (tau * pitch * since).sin()
    } else {
      2.0 * rng.float() - 1.0
    }

    @sound[start + i] += tick.height * (-since / tick.decay).exp() * wave
  }
}

pub fn Take.add_spike(edit self, time: F64, height: F64) { @sound[@sample_at(time)] += height }

pub fn Take.turn_up(edit self, from: F64, to: F64, gain_db: F64) {
  gain = F64(10).pow(gain_db / 20.0)
  for at in @sample_at(from)..@sample_at(to) { @sound[at] *= gain }
}

// How far a test may draw a take to be turned down.
pub type TurnDownDb = Int where 0 <= it <= 20

pub fn Take.samples(self, gain_db: F64 = 0.0) -> List<i16> {
  gain = F64(10).pow(gain_db / 20.0)
  @sound.map(value => rounded(value * gain))
}

// Its samples as a 24-bit file has them.
pub fn Take.deep_samples(self) -> List<Int> {
  @sound.map(value => (256.0 * value).round().to_int_clamped(-8_388_608, 8_388_607))
}

pub fn Take.checked(self, gain_db: F64 = 0.0) -> Report {
  Report(Recording(@rate, @samples(gain_db: gain_db)))
}
