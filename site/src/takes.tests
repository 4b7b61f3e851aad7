// The takes that several tests share. Unless one says otherwise, it lasts 7 s at 44,100 Hz, over
// white hiss at -65 dBFS.
import ./audio/measure { decibels }
import ./audio/recording { Rate }
import ./audio/span { Span }
import ./mixing { Color, Take, Tick }
import ./signals { buzz, tone, zeros }

// Hiss, and nothing else.
pub fn room_of(
  level_db: F64,
  color: Color = :white,
  seconds: F64 = 7.0,
  rate: Rate = 44_100,
  seed: Int = 1,
) -> Take {
  var made = Take(seconds: seconds, rate: rate)
  made.add_hiss(0.0, seconds, level_db, color: color, seed: seed)
  made
}

// Adds a tone at each of some times, which stands for a phrase.
pub fn with_speech(
  take room: Take,
  starts: [F64] = [1.0, 3.0, 5.0],
  length: F64 = 1.0,
  level_db: F64 = -18.0,
  pitch: F64 = 200.0,
) -> Take {
  for start in starts { room.add_tone(start, start + length, level_db, pitch: pitch) }

  room
}

pub fn good_take(tone_db: F64 = -18.0) -> Take { with_speech(room_of(-65.0), level_db: tone_db) }
pub fn hissless_take() -> Take { with_speech(Take()) }

// Its room hums at -56 dBFS throughout.
pub fn humming_take() -> Take {
  var made = with_speech(room_of(-75.0))
  made.add_tone(0.0, 7.0, -56.0, pitch: 60.0)
  made
}

// Its hiss is 12 dB louder from 3.5 to 5.5 s.
pub fn pickup_take(tone_db: F64 = -18.0) -> Take {
  var room = room_of(-65.0)
  room.turn_up(3.5, 5.5, 12.0)
  with_speech(room, level_db: tone_db)
}

// The middle phrase peaks at 40,000, so each of its 400 peaks is cut at full scale.
pub fn clipped_take(tone_db: F64 = -18.0) -> Take {
  var made = with_speech(room_of(-65.0), starts: [1.0, 5.0], level_db: tone_db)
  made.add_tone(3.0, 4.0, decibels(40_000.0 / F64(2).sqrt()))
  made
}

// It's ready to send, and so is its first half by itself.
pub fn two_part_take(tone_db: F64 = -18.0) -> Take {
  starts = [1.0, 3.0, 5.0, 8.0, 10.0, 12.0]
  with_speech(room_of(-65.0, seconds: 15.0), starts: starts, level_db: tone_db)
}

// Its second gap runs from 4 to 8 s.
pub fn slow_take() -> Take {
  with_speech(room_of(-65.0, seconds: 10.0), starts: [1.0, 3.0, 8.0], level_db: -17.0)
}

// Its gaps last 4 s and 5 s.
pub fn slower_take() -> Take {
  with_speech(room_of(-65.0, seconds: 15.0), starts: [1.0, 6.0, 12.0], level_db: -15.0)
}

pub const flat_tick = Tick { height: 8000.0, decay: 1e9, pitch: 1000.0, length: 0.019 }
pub const ringing_click = Tick { height: 20_000.0, decay: 0.01, pitch: 1000.0, length: 0.2 }

// The slow take, with one click in its head, and another halfway through its long gap.
pub fn gappy_take() -> Take {
  var made = slow_take()
  for time in [0.305, 6.005] { made.add_tick(time, flat_tick) }

  made
}

// Adds a second of speech at each of some times. It's at -20 dBFS, and its last fifth is softer.
pub fn with_soft_endings(take room: Take, starts: [F64] = [1.0, 3.0, 5.0]) -> Take {
  for start in starts {
    room.add_tone(start, start + 0.8, -20.0)
    room.add_tone(start + 0.8, start + 1.0, -32.0)
  }

  room
}

// The plain take and those after it are at this rate, and have these phrases, which end softly.
pub const plain_rate: Rate = 16_000

pub const plain_phrases: List<Span> = [
  Span(16_000, 32_000), Span(48_000, 64_000), Span(80_000, 96_000),
]

pub fn plain_take(hiss_db: F64 = -65.0, seed: Int = 1) -> Take {
  with_soft_endings(room_of(hiss_db, rate: plain_rate, seed: seed))
}

// It has zeros between its phrases.
pub fn bare_take() -> Take { with_soft_endings(Take(rate: plain_rate)) }

// Two takes that are joined at `join`, each with its own hiss.
pub fn joined_takes(before_db: F64, join: F64, after_db: F64, seed: Int = 1) -> Take {
  var made = bare_take()
  made.add_hiss(0.0, join, before_db, seed: seed)
  made.add_hiss(join, 7.0, after_db, seed: ~seed)
  made
}

pub fn breathy_take(seed: Int = 1) -> Take {
  var made = plain_take(seed: seed)
  for start in [0.55, 2.55, 4.55] { made.add_breath(start) }

  made
}

// The first phrase runs on faintly before the gate shuts.
pub fn gated_take() -> Take {
  var made = bare_take()
  made.add_tone(2.0, 2.06, -48.0)
  made
}

// Five seconds at 8,000 Hz with one fault of each kind, whose figures can all be worked out by
// hand.
//
//     0.0 s  pause, of buzz at height 30
//     0.5 s  phrase, clipped at samples 6009 to 6011
//     1.5 s  pause, with a click at sample 14,000 and a step up to height 90 at sample 16,000
//     2.5 s  phrase, flattened at samples 22,008 to 22,012
//     4.0 s  pause, with digital silence at samples 35,200 to 36,799
pub fn faulty_take() -> List<i16> {
  var samples = buzz(500, 30)
    + tone(1000)
    + buzz(500, 30)
    + buzz(500, 90)
    + tone(1500)
    + buzz(400, 90)
    + zeros(200)
    + buzz(400, 90)
  for at in 6009..=6011 { samples[at] = 32_767 }
  samples[14_000] = -12_000
  for at in 22_008..=22_012 { samples[at] = 7700 }

  samples
}
