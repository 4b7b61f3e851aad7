// A narrator who says nothing: pulses from the throat, shaped into vowels by three resonances.
import math { pi, tau }
import random { Rng }
import ./hiss { Hiss }

pub const rate = 24_000

// No syllable peaks above this, which is about -6 dBFS.
const loudest_syllable = 16_000.0

// The resonances of the mouth for each vowel, in hertz.
table Vowel | low: F64 | middle: F64 | high: F64 {
  ah        | 730.0    | 1090.0      | 2440.0
  a         | 660.0    | 1720.0      | 2410.0
  eh        | 530.0    | 1840.0      | 2480.0
  ih        | 390.0    | 1990.0      | 2550.0
  ee        | 300.0    | 2290.0      | 3010.0
  aw        | 570.0    | 840.0       | 2410.0
  oo        | 330.0    | 870.0       | 2240.0
  uh        | 520.0    | 1350.0      | 2390.0
}

data Syllable { from: Vowel, to: Vowel, pitch: F64, glide: F64, size: Int, peak: F64 }

// Says a few words, whose pitch and loudness sink toward the end as a sentence's do.
pub fn say_phrase(edit rng: Rng, pitch: F64) -> List<F64> {
  var sound = List<F64>()
  count = rng.between(5, 16)
  for i in 0..count {
    progress = F64(i) / F64(count)
    stress = if rng.chance(0.35) { 1.0 } else { 0.4 * rng.float() }
    if i > 0 and rng.chance(0.3) { sound.grow_by(some_ms(edit rng, 25, 80), 0.0) }
    if rng.chance(0.35) { sound += consonant(edit rng) }
    sound += vowel(Syllable {
      from: Vowel.all[rng.below(Vowel.all.size)],
      to: Vowel.all[rng.below(Vowel.all.size)],
      pitch: pitch * (1.08 - 0.2 * progress + 0.18 * stress),
      glide: if i == count - 1 { -0.18 } else { 0.16 * (rng.float() - 0.6) },
      size: if stress == 1.0 or i == count - 1 {
        some_ms(edit rng, 210, 310)
      } else {
        some_ms(edit rng, 110, 190)
      },
      peak: loudest_syllable * (0.4 + 0.6 * stress) * (1.0 - 0.35 * progress),
    })
  }

  sound
}

// A random length between two numbers of milliseconds, in samples.
pub fn some_ms(edit rng: Rng, least: Int, most: Int) -> Int {
  rng.between(least * rate / 1000, most * rate / 1000)
}

fn consonant(edit rng: Rng) -> List<F64> {
  size = some_ms(edit rng, 50, 120)
  level = 500.0 + 700.0 * rng.float()
  var air = Hiss(rng.below(1 << 32)), sound = List<F64>()
  for at in 0..size { sound.push(level * air.white() * swell(F64(at) / F64(size))) }

  sound
}

fn vowel(syllable: Syllable) -> List<F64> {
  (from, to) = (syllable.from, syllable.to)
  var low = Resonance {}, middle = Resonance {}, high = Resonance {}
  var sound = List.filled(syllable.size, 0.0), phase = 0.0, peak = 0.0
  for at in 0..syllable.size {
    progress = F64(at) / F64(syllable.size)

    // The mouth moves slowly, so it needn't be tuned for each sample.
    if at % 48 == 0 {
      low.tune(from.low + (to.low - from.low) * progress, 90.0)
      middle.tune(from.middle + (to.middle - from.middle) * progress, 130.0)
      high.tune(from.high + (to.high - from.high) * progress, 220.0)
    }

    phase += syllable.pitch * (1.0 + syllable.glide * progress) / F64(rate)
    if phase >= 1.0 { phase -= 1.0 }
    sound[at] = high.pass(middle.pass(low.pass(pulse(phase)))) * swell(progress)
    peak = max(peak, sound[at].abs())
  }

  for edit value in sound { value *= syllable.peak / peak }

  sound
}

// The vocal folds are open for the first part of each cycle, and then snap shut.
fn pulse(phase: F64) -> F64 {
  opened = phase / 0.6
  if opened < 1.0 { opened * (2.0 - 3.0 * opened) } else { 0.0 }
}

// Rises quickly from nothing to 1, and dies away more slowly.
fn swell(progress: F64) -> F64 {
  edge = min(1.0, min(progress / 0.2, (1.0 - progress) / 0.45))
  edge * edge * (3.0 - 2.0 * edge)
}

// A two-pole filter that rings at one frequency.
data Resonance { feedback: F64 = 0.0, damping: F64 = 0.0, last: F64 = 0.0, before_last: F64 = 0.0 }

fn Resonance.tune(edit self, frequency: F64, bandwidth: F64) {
  radius = (-pi * bandwidth / F64(rate)).exp()
  @feedback = 2.0 * radius * (tau * frequency / F64(rate)).cos()
  @damping = radius * radius
}

fn Resonance.pass(edit self, input: F64) -> F64 {
  output = (1.0 - @feedback + @damping) * input + @feedback * @last - @damping * @before_last
  @before_last = @last
  @last = output
  output
}
