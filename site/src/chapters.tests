// The takes that several tests share. Unless one says otherwise, it lasts 7 s at 44,100 Hz, over
// white hiss at -65 dBFS.
import ./audio/measure { decibels }
import ./audio/recording { Rate }
import ./mixing { Color, Take, Tick }

// Hiss, and nothing else.
pub fn room_of(
  level_db: F64,
  color: Color = :white,
  seconds: F64 = 7.0,
  rate: Rate = 44_100,
  seed: Int = 1,
) -> Take {
  var made = Take(seconds: seconds, rate: rate)
  made.add_hiss(0.0, seconds, level_db, color: color, seed: seed)
  made
}

// Adds a tone at each of some times, which stands for a phrase.
pub fn with_speech(
  take room: Take,
  starts: [F64] = [1.0, 3.0, 5.0],
  length: F64 = 1.0,
  level_db: F64 = -18.0,
  pitch: F64 = 200.0,
) -> Take {
  for start in starts { room.add_tone(start, start + length, level_db, pitch: pitch) }

  room
}

pub fn good_take(tone_db: F64 = -18.0) -> Take { with_speech(room_of(-65.0), level_db: tone_db) }
pub fn hissless_take() -> Take { with_speech(Take()) }

// Its room hums at -56 dBFS throughout.
pub fn humming_take() -> Take {
  var made = with_speech(room_of(-75.0))
  made.add_tone(0.0, 7.0, -56.0, pitch: 60.0)
  made
}

// Its hiss is 12 dB louder from 3.5 to 5.5 s.
pub fn pickup_take(tone_db: F64 = -18.0) -> Take {
  var room = room_of(-65.0)
  room.turn_up(3.5, 5.5, 12.0)
  with_speech(room, level_db: tone_db)
}

// The middle phrase peaks at 40,000, so each of its 400 peaks is cut at full scale.
pub fn clipped_take(tone_db: F64 = -18.0) -> Take {
  var made = with_speech(room_of(-65.0), starts: [1.0, 5.0], level_db: tone_db)
  made.add_tone(3.0, 4.0, decibels(40_000.0 / F64(2).sqrt()))
  made
}

// It's ready to send, and so is its first half by itself.
pub fn two_part_take(tone_db: F64 = -18.0) -> Take {
  starts = [1.0, 3.0, 5.0, 8.0, 10.0, 12.0]
  with_speech(room_of(-65.0, seconds: 15.0), starts: starts, level_db: tone_db)
}

// Its second gap runs from 4 to 8 s.
pub fn slow_take() -> Take {
  with_speech(room_of(-65.0, seconds: 10.0), starts: [1.0, 3.0, 8.0], level_db: -17.0)
}

// Its gaps last 4 s and 5 s.
pub fn slower_take() -> Take {
  with_speech(room_of(-65.0, seconds: 15.0), starts: [1.0, 6.0, 12.0], level_db: -15.0)
}

pub const flat_tick = Tick { height: 8000.0, decay: 1e9, pitch: 1000.0, length: 0.019 }
pub const ringing_click = Tick { height: 20_000.0, decay: 0.01, pitch: 1000.0, length: 0.2 }

// The slow take, with one click in its head, and another halfway through its long gap.
pub fn gappy_take() -> Take {
  var made = slow_take()
  for time in [0.305, 6.005] { made.add_tick(time, flat_tick) }

  made
}
