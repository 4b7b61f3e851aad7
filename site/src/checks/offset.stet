// Finds a DC offset, which moves the whole wave off zero, and so passes for noise or for speech.
import ../audio/measure { Measure, decibels }
import ../audio/recording { Rate }

// The noise that would be left without the offset. It's unknown if there's no room tone.
pub type Remainder = unknown | nothing | noise(level_db: F64)

pub data Offset { mean: Int, remainder: Remainder }

// README.md's rule, for `count` samples with that sum and that sum of squares. There's a notice if
// they make a second, and their mean is at least 2 from zero and a third of their RMS.
pub spec fn is_notice_for(notice: Offset?, count: Int, sum: Int, energy: Int, rate: Int) -> Bool {
  (notice is not none)
      == (count >= rate and sum.abs() >= 2 * count and 9 * sum * sum >= energy * count)
    and if notice is some(found) { 2 * (found.mean * count - sum).abs() <= count }
}

pub fn of(measured: Measure, rate: Rate) -> Offset? {
  claim is_notice_for(result, measured.count, measured.sum, measured.energy, rate)
  claim if result is some(found) { found.remainder is not :unknown }

  (count, sum) = (measured.count, measured.sum)
  if count < rate or sum.abs() < 2 * count { return none }

  // These are the squares of the mean and of the RMS. Both are scaled by the square of the count,
  // so that they're exact, and a faint hiss isn't lost beside a large offset.
  (steady, total) = (i128(sum) * sum, i128(measured.energy) * count)
  if 9 * steady < total { return none }
  Offset {
    mean: sum.sign() * ((2 * sum.abs() + count) / (2 * count)),
    remainder: if steady == total {
      :nothing
    } else {
      :noise(decibels(F64(total - steady).sqrt() / F64(count)))
    },
  }
}
