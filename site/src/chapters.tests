// The takes that the verdict is tried on. They're at 44,100 Hz, over hiss at -65 dBFS.
import ./audio/measure { amplitude }
import ./ticks { Take, Tick }

// A second of tone at each of some times.
fn spoken(seconds: Size, starts: [Size], tone_db: F64, hiss_db: F64 = -65.0) -> Take {
  var made = Take.of_hiss(seconds, 44_100, hiss_db, 1)
  for start in starts { made.add_tone(start, start + 1, peak_of(tone_db)) }

  made
}

pub fn peak_of(tone_db: F64) -> F64 { amplitude(tone_db) * F64(2).sqrt() }

pub fn good_take(tone_db: F64 = -18.0) -> Take { spoken(7, [1, 3, 5], tone_db) }
pub fn hissless_take() -> Take { spoken(7, [1, 3, 5], -18.0, hiss_db: -400.0) }
pub fn hiss_alone() -> Take { spoken(7, [], -18.0) }

// Its room hums at -56 dBFS throughout.
pub fn humming_take() -> Take {
  var made = spoken(7, [1, 3, 5], -18.0, hiss_db: -75.0)
  made.add_sine(0.0, 7.0, peak_of(-56.0), pitch: 60.0)
  made
}

// Its hiss is 12 dB louder from 3.5 to 5.5 s.
pub fn pickup_take(tone_db: F64 = -18.0) -> Take {
  var made = hiss_alone()
  made.turn_up(3.5, 5.5, 12.0)
  for start in 1..=5 by 2 { made.add_tone(start, start + 1, peak_of(tone_db)) }

  made
}

// Hiss at -68 dBFS that has little above 300 Hz.
pub fn dull_room(seed: Int) -> Take { Take.of_hiss(7, 44_100, -68.0, seed, low_pass: 300.0) }

// White hiss at -68 dBFS.
pub fn quiet_room(seed: Int) -> Take { Take.of_hiss(7, 44_100, -68.0, seed) }

// Adds a dull breath to each of the first three pauses, `after` seconds into it.
pub fn with_breaths(
  take room: Take,
  seed: Int,
  low_pass: F64 = 300.0,
  level_db: F64 = -52.0,
  after: F64 = 0.25,
  length: F64 = 0.5,
) -> Take {
  for pause in 0..=4 by 2 {
    room.add_breath(
      F64(pause) + after,
      length: length,
      level_db: level_db,
      low_pass: low_pass,
      seed: ~(seed * 10 + pause),
    )
  }

  room
}

// Adds the good take's speech. Its last phrase may start early.
pub fn with_speech(take room: Take, last_start: F64 = 5.0, pitch: F64 = 200.0) -> Take {
  for (from, to) in [(1.0, 2.0), (3.0, 4.0), (last_start, 6.0)] {
    room.add_sine(from, to, peak_of(-18.0), pitch: pitch)
  }

  room
}

// It's ready to send, and so is its first half by itself.
pub fn two_part_take() -> Take { spoken(15, [1, 3, 5, 8, 10, 12], -18.0) }

// Its gaps last 4 s and 5 s.
pub fn slow_take() -> Take { spoken(15, [1, 6, 12], -15.0) }

// Its second gap runs from 4 to 8 s.
pub fn long_gap_take() -> Take { spoken(10, [1, 3, 8], -17.0) }

pub const flat_tick = Tick { height: 8000.0, decay: 1e9, pitch: 1000.0, length: 0.019 }
pub const ringing_click = Tick { height: 20_000.0, decay: 0.01, pitch: 1000.0, length: 0.2 }

// One click is in its head, and the other is halfway through its long gap.
pub fn gappy_take() -> Take {
  var made = long_gap_take()
  for time in [0.305, 6.005] { made.add_tick(time, flat_tick) }

  made
}

// The middle phrase has 400 clipped runs.
pub fn clipped_take() -> Take {
  var made = good_take()
  made.add_tone(3, 4, 40_000.0 - peak_of(-18.0))
  made
}
