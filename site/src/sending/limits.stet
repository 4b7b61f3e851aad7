// The publisher's limits.
import ../audio/units { Decibels, Seconds }

pub type LevelLimit = Decibels where -100 <= it <= 0
pub type TimeLimit = Seconds where 0 <= it <= 60

pub data Limits {
  rms_low: LevelLimit = -23,
  rms_high: LevelLimit = -18,
  peak: LevelLimit = -3,
  noise: LevelLimit = -60,
  head_low: TimeLimit = 0.5,
  head_high: TimeLimit = 1,
  tail_low: TimeLimit = 1,
  tail_high: TimeLimit = 5,
  gap: TimeLimit = 3,
} where rms_low <= rms_high and head_low <= head_high and tail_low <= tail_high
