// Chooses the level that parts a recording's loud frames from its quiet ones. "The voice" here is
// whatever stands clear of the hiss for three frames. It's for words.stet to say what is speech.
import ../audio/pitch { has_pitch }
import ../audio/recording { Recording }
import ../audio/span { Span }
import ./background { clear_contrast_db }
import ./frames { Level, is_level_of, is_loud, silence_db }
import ./phrases { has_quiet, has_sustained_sound, is_sustained }

// The voice can be this near the quiet if it has a pitch.
const least_contrast_db = 8.0

// However quiet the room is, a sound this far below the usual voice, such as a breath, is quiet.
const voice_range_db = 26.0

// This is only for a recording that's all one sound, and so has nothing to compare it with.
const lone_threshold_db = -38.0

// The level above which sound counts as loud. It comes from the recording's own levels, so it
// moves with them when the recording is turned up or down.
pub fn quiet_threshold_db(recording: Recording) -> F64 {
  claim result == -38.0 or (has_sustained_sound(recording, result) and has_quiet(recording, result))

  spans = frames.all(recording)
  levels = spans.map(frame => F64(frames.level_of(recording, frame)))
  own_db = own_threshold_db(recording, spans, levels) else return lone_threshold_db
  threshold_db = clear_of_hiss(recording, levels, own_db)
  proof three_loud_frames_are_sustained(recording, spans, levels, threshold_db)
  threshold_db
}

// One frame is below the threshold, and three in a row are above it.
spec fn parts_levels(levels: [F64], threshold_db: F64) -> Bool {
  (any level in levels { level < threshold_db })
    and any i in 0..levels.size - 2 { held_level(levels, i) > threshold_db }
}

// There's none if the recording is all one sound.
fn own_threshold_db(recording: Recording, spans: [Span], levels: [F64]) -> F64? {
  proved require every level in levels { silence_db <= level <= 0.0 }
  claim if result is some(threshold_db) { parts_levels(levels, threshold_db) }

  sounding = ascending(levels.filter(level => level > silence_db))
  if sounding.size < 3 { return none }
  quiet = sounding[sounding.size / 20]
  loud = sounding[sounding.size * 19 / 20]

  held = List.filled_by(levels.size - 2, i => held_level(levels, i))
  clear_db = max(quiet + clear_contrast_db, (quiet + loud) / 2.0)
  voice = ascending(held.filter(level => level >= clear_db))
  usual =
    voice.get(voice.size / 2) else return narrow_threshold_db(recording, spans, levels, held, loud)
  threshold_db = between(quiet, max(loud, usual), usual)
  prove levels.has(quiet) and held.has(usual)
  prove usual >= clear_db and usual - quiet >= 7.0
  prove quiet < threshold_db < usual
  threshold_db
}

// Nothing stands clear. That may be hiss with a splice in it, or a voice whose pauses are noisy,
// gated or very few.
fn narrow_threshold_db(
  recording: Recording,
  spans: [Span],
  levels: [F64],
  held: [F64],
  loud: F64,
) -> F64? {
  proved require levels.has(loud) and every level in levels { silence_db <= level <= 0.0 }
  proved require held.size == levels.size - 2
    and every i, level in held { level == held_level(levels, i) }
  claim if result is some(threshold_db) { parts_levels(levels, threshold_db) }

  var loudest = 0, quietest = loud
  for i, level in held {
    invariant quietest <= 0.0 and any other in levels { other <= quietest }

    if level > held[loudest] { loudest = i }
    quietest = min(quietest, max(levels[i], max(levels[i + 1], levels[i + 2])))
  }

  is_narration = held[loudest] - quietest >= least_contrast_db
    and has_pitch(recording, Span(spans[loudest].start, spans[loudest + 2].end))
  if is_narration { between(quietest, held[loudest], held[loudest]) } else { none }
}

// A threshold that suits the quietest take may be under a noisier take's hiss. It's raised no more
// than it has to be, so that a soft voice stays above it.
fn clear_of_hiss(recording: Recording, levels: [F64], threshold_db: F64) -> F64 {
  proved require parts_levels(levels, threshold_db)
    and every level in levels { silence_db <= level <= 0.0 }
  claim parts_levels(levels, result)

  margin_db = clear_contrast_db / 3.0
  held = List.filled_by(levels.size - 2, i => held_level(levels, i))
  loudest_db = held.max() else panic("there are three loud frames")
  (low_db, high_db) = (threshold_db - margin_db, loudest_db - clear_contrast_db)
  hiss_db = background.loudest_hiss_db(recording, low_db, high_db) else return threshold_db
  prove silence_db <= loudest_db <= 0.0 and hiss_db + margin_db < loudest_db
  prove any i in 0..levels.size - 2 { held_level(levels, i) == loudest_db }
  max(threshold_db, hiss_db + margin_db)
}

// The voice holds its level for three frames, and a click doesn't.
fn held_level(levels: [F64], i: Int) -> F64 { min(levels[i], min(levels[i + 1], levels[i + 2])) }

// The threshold is nearer the quiet frames than the loud ones, so that an "s" is loud too.
fn between(quiet_db: Level, loud_db: Level, usual_voice_db: Level) -> F64 {
  claim result > quiet_db
  claim if usual_voice_db - quiet_db >= 7.0
      and (usual_voice_db >= loud_db or usual_voice_db >= (quiet_db + loud_db) / 2.0) {
    result < usual_voice_db
  }

  contrast_db = max(loud_db - quiet_db, clear_contrast_db)
  max(quiet_db + contrast_db / 3.0, usual_voice_db - voice_range_db)
}

fn ascending(take levels: List<F64>) -> List<F64> {
  levels.sort_with((a, b) => a < b)
  levels
}

proof fn three_loud_frames_are_sustained(
  recording: Recording,
  spans: [Span],
  levels: [F64],
  threshold_db: F64,
) {
  require spans.size == levels.size and parts_levels(levels, threshold_db)
  require every i, span in spans {
    frames.is_frame(recording, span)
      and is_level_of(recording, span, levels[i])
      and levels[i] >= silence_db
  }

  require every i in 1..spans.size { spans[i].start == spans[i - 1].end }
  claim has_sustained_sound(recording, threshold_db) and has_quiet(recording, threshold_db)

  prove threshold_db >= silence_db
  prove every i, level in levels {
    if level < threshold_db { not is_loud(recording, threshold_db, spans[i].start) }
  }

  prove every i in 0..levels.size - 2 {
    if held_level(levels, i) > threshold_db {
      spans[i].start < spans[i + 1].start < spans[i + 2].end
        and is_sustained(recording, threshold_db, Span(spans[i].start, spans[i + 2].end))
    }
  }
}
