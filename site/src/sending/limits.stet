// The publisher's limits.
import json { Json }
import ../audio/units { Decibels, Seconds }

pub type LevelLimit = Decibels where -100 <= it <= 0
pub type TimeLimit = Seconds where 0 <= it <= 60

pub data Limits {
  rms_low: LevelLimit = -23,
  rms_high: LevelLimit = -18,
  peak: LevelLimit = -3,
  noise: LevelLimit = -60,
  head_low: TimeLimit = 0.5,
  head_high: TimeLimit = 1,
  tail_low: TimeLimit = 1,
  tail_high: TimeLimit = 5,
  gap: TimeLimit = 3,
} where rms_low <= rms_high and head_low <= head_high and tail_low <= tail_high

pub Limits is Json

// A level or a time, as someone might give it for a limit.
pub type Amount = Decimal(2)

pub table Scale | unit: Str | rule: Str {
  level         | "dBFS"    | "Give a level from −100 to 0, in steps of 0.1."
  time          | "s"       | "Give a time from 0 to 60, in steps of 0.01."
}

pub table Limit | label: Str      | scale: Scale {
  rms_low       | "Lowest RMS"    | :level
  rms_high      | "Highest RMS"   | :level
  peak          | "Highest peak"  | :level
  noise         | "Highest noise" | :level
  head_low      | "Shortest head" | :time
  head_high     | "Longest head"  | :time
  tail_low      | "Shortest tail" | :time
  tail_high     | "Longest tail"  | :time
  gap           | "Longest gap"   | :time
}

const ranges: List<(Limit, Limit)> = [
  (:rms_low, :rms_high), (:head_low, :head_high), (:tail_low, :tail_high),
]

pub type Refusal = off_scale | above(upper: Limit) | below(lower: Limit)

// The page writes a true minus sign, so it reads one too.
pub fn read(typed: Str) -> Amount? { Amount.read(typed.trim().replace("−", "-")) }

pub fn Limits.get(self, limit: Limit) -> Amount {
  Amount.units(match limit {
    :rms_low => 10 * @rms_low.units
    :rms_high => 10 * @rms_high.units
    :peak => 10 * @peak.units
    :noise => 10 * @noise.units
    :head_low => @head_low.units
    :head_high => @head_high.units
    :tail_low => @tail_low.units
    :tail_high => @tail_high.units
    :gap => @gap.units
  })
}

spec fn Limits.would_take(self, limit: Limit, amount: Amount) -> Bool {
  is_level = -100 <= amount <= 0 and amount.units % 10 == 0
  match limit {
    :rms_low => is_level and amount <= @get(:rms_high)
    :rms_high => is_level and amount >= @get(:rms_low)
    :peak | :noise => is_level
    :head_low => 0 <= amount <= @get(:head_high)
    :head_high => @get(:head_low) <= amount <= 60
    :tail_low => 0 <= amount <= @get(:tail_high)
    :tail_high => @get(:tail_low) <= amount <= 60
    :gap => 0 <= amount <= 60
  }
}

pub fn Limits.set(edit self, limit: Limit, amount: Amount) {
  claim succeeds == old @would_take(limit, amount)
  claim every other: Limit {
    @get(other) == if succeeds and other == limit { amount } else { old @get(other) }
  }

  is_on_scale = match limit.scale {
    :level => -100 <= amount <= 0 and amount.units % 10 == 0
    :time => 0 <= amount <= 60
  }

  if not is_on_scale { fail Refusal.off_scale }
  for (lower, upper) in ranges {
    if limit == lower and amount > @get(upper) { fail Refusal.above(upper) }
    if limit == upper and amount < @get(lower) { fail Refusal.below(lower) }
  }

  (level, time) = (Decibels.units(amount.units / 10), Seconds.units(amount.units))
  match limit {
    :rms_low => @rms_low = level
    :rms_high => @rms_high = level
    :peak => @peak = level
    :noise => @noise = level
    :head_low => @head_low = time
    :head_high => @head_high = time
    :tail_low => @tail_low = time
    :tail_high => @tail_high = time
    :gap => @gap = time
  }
}
