// Whole takes at 16,000 Hz, mixed from sounds whose RMS levels are known. Times are in
// milliseconds.
import math { pi, tau }
import random
import ./audio/measure { Measure, amplitude }
import ./audio/recording { Recording }
import ./audio/span { Span }
import ./checks/report { Report }
import ./signals { rounded }

pub type Mix { sound: List<F64> }

pub fn Mix.new(length: Size) -> Mix { Mix { sound: List.filled(length * 16, 0.0) } }

pub fn during(start: Size, length: Size) -> Span { Span(start * 16, (start + length) * 16) }

pub fn Mix.whole(self) -> Span { Span(0, @sound.size) }

pub fn Mix.add_hiss(edit self, span: Span, level_db: F64, seed: Int = 1) {
  var rng = random.new(seed)
  rms = amplitude(level_db)
  for at in span.start..span.end { @sound[at] += rms * rng.normal() }
}

// A 200 Hz sine wave.
pub fn Mix.add_tone(edit self, span: Span, level_db: F64) {
  peak = amplitude(level_db) * F64(2).sqrt()
  for at in span.start..span.end { @sound[at] += peak * (tau * F64(at % 80) / 80.0).sin() }
}

// White noise that swells and fades as half a sine.
pub fn Mix.add_breath(edit self, span: Span, peak_db: F64) {
  var rng = random.new(span.start)
  peak = amplitude(peak_db)
  for i in 0..span.size() {
    @sound[span.start + i] += peak * (pi * F64(i) / F64(span.size())).sin() * rng.normal()
  }
}

// One second of speech, which ends softly.
pub fn Mix.add_phrase(edit self, start: Size) {
  @add_tone(during(start, 800), -20.0)
  @add_tone(during(start + 800, 200), -32.0)
}

pub fn Mix.samples(self, gain_db: F64 = 0.0) -> List<i16> {
  gain = F64(10).pow(gain_db / 20.0)
  @sound.map(value => rounded(value * gain))
}

pub fn Mix.checked(self, gain_db: F64 = 0.0) -> Report {
  Report(Recording(16_000, @samples(gain_db: gain_db)))
}

// Seven seconds, with phrases at 1, 3 and 5 s, and zeros between them.
pub fn bare_take() -> Mix {
  var mix = Mix(7000)
  for start in [1000, 3000, 5000] { mix.add_phrase(start) }

  mix
}

pub fn plain_take(hiss_db: F64 = -65.0, seed: Int = 1) -> Mix {
  var mix = bare_take()
  mix.add_hiss(mix.whole(), hiss_db, seed: seed)
  mix
}

// Two takes that are joined at `join`, each with its own hiss.
pub fn joined_takes(before_db: F64, join: Size, after_db: F64, seed: Int = 1) -> Mix {
  var mix = bare_take()
  mix.add_hiss(during(0, join), before_db, seed: seed)
  mix.add_hiss(during(join, 7000 - join), after_db, seed: ~seed)
  mix
}

pub fn breathy_take(seed: Int = 1) -> Mix {
  var mix = plain_take(seed: seed)
  for start in [550, 2550, 4550] { mix.add_breath(during(start, 350), -52.0) }

  mix
}

// The first phrase runs on faintly before the gate shuts.
pub fn gated_take() -> Mix {
  var mix = bare_take()
  mix.add_tone(during(2000, 60), -48.0)
  mix
}

pub const plain_phrases: List<Span> = [during(1000, 1000), during(3000, 1000), during(5000, 1000)]

// Hiss is random, so its level is right if it's within half a decibel.
pub fn is_about(noise: Measure, level_db: F64) -> Bool {
  noise.rms_db() is some(measured) and measured.is_near(level_db, 0.5)
}
