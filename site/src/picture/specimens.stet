// A tiny recording of each kind of fault, for the field guide's pictures.
import math { pi, tau }
import ../audio/recording { Recording, from_fraction }
import ../checks/finding { Kind }
import ../studio/hiss { Hiss }

const size = 240

pub fn of(kind: Kind) -> Recording {
  var room = Hiss(2027), samples = List<i16>()
  for at in 0..size {
    samples.push(from_fraction(value_at(kind, at, room.white())))
  }

  Recording(8000, samples)
}

fn value_at(kind: Kind, at: Int, noise: F64) -> F64 {
  progress = F64(at) / F64(size)
  vowel = (pi * progress).sin() * (3.5 * tau * progress).sin()
  match kind {
    :clipping => 1.7 * vowel
    :flat_top => vowel.clamp(-0.55, 0.55)
    :click => if at == size / 2 { 0.85 } else { 0.025 * noise }
    :seam => noise * (if at < size / 2 { 0.06 } else { 0.28 })
    :silence => if 0.35 < progress < 0.65 { 0.0 } else { 0.2 * noise }
  }
}
