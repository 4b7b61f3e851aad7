// Finds the loudest hiss that's behind the voice, since each take in a chapter has its own.
//
// By its level alone, a noisy take's hiss could be a soft voice. But hiss is steady and has no
// pitch, and it's still there after a phrase, with nothing quieter in between. A breath or a "sh"
// isn't.
import ../audio/pitch { has_pitch }
import ../audio/recording { Recording, samples_in }
import ../audio/span { Span }
import ./frames { silence_db }
import ./reading { mean }

const step_ms = 100

// These are counts of steps: 300 ms and 30 s.
const shortest_steady = 3
const longest_phrase = 300

const steady_within_db = 2.0
const deepest_dip_db = 4.0

// The voice stands this far above the hiss.
pub const clear_contrast_db = 15.0

// Only hiss whose level is between the two limits is looked for.
pub fn loudest_hiss_db(recording: Recording, low_db: F64, high_db: F64) -> F64? {
  claim if result is some(hiss_db) { low_db < hiss_db <= high_db }

  size = samples_in(step_ms, recording.rate)
  steps = List.filled_by(recording.samples.size / size, i => Span(i * size, (i + 1) * size))
  levels = steps.map(step => recording.measure(step).rms_db() else silence_db)
  var loudest: F64? = none
  for at, step in steps {
    level = steady_db(levels[at..]) else continue
    if (loudest else low_db) < level <= high_db
        and outlasts_a_phrase(levels[at..], level)
        and not has_pitch(recording, step) {
      loudest = level
    }
  }

  loudest
}

// The level that these start at, if it's steady.
fn steady_db(levels: [F64]) -> F64? {
  if levels.size < shortest_steady { return none }
  first = levels[..shortest_steady]
  if try first.max() - try first.min() <= steady_within_db { mean(first) } else { none }
}

fn outlasts_a_phrase(levels: [F64], hiss_db: F64) -> Bool {
  var has_spoken = false
  for at, level in levels[..min(longest_phrase, levels.size)] {
    if level < hiss_db - deepest_dip_db { return false }
    has_spoken = has_spoken or level >= hiss_db + clear_contrast_db
    if has_spoken
        and steady_db(levels[at..]) is some(later_db)
        and later_db.is_near(hiss_db, steady_within_db) {
      return true
    }
  }

  false
}
