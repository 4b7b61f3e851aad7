// Divides a recording into phrases and pauses, by the level of each hundredth of a second.
import ../audio/pitch { has_pitch }
import ../audio/recording { Recording, samples_in }
import ../audio/span { Span, size_within }
import ../audio/timeline { Timeline }
import ./frames

// A click doesn't make a phrase, and the gap between two words doesn't make a pause.
const shortest_phrase_ms = 25
const shortest_pause_ms = 200

// Speech stands this far above the quiet. It can be nearer if it's plainly a voice.
const clear_contrast_db = 15.0
const least_contrast_db = 8.0

// However quiet the room is, a sound this far below the usual speech, such as a breath, isn't
// speech.
const speech_range_db = 26.0

// This is only for a recording that's all one sound, and so has nothing to compare it with.
const lone_threshold_db = -38.0

// Stands in for the level of digital silence, which is below that of any sound.
const silence_db = -200.0

// The level above which sound counts as speech. It comes from the recording's own levels, so it
// moves with them when the recording is turned up or down.
pub fn speech_threshold_db(recording: Recording) -> F64 {
  spans = frames.all(recording)
  levels = spans.map(frame => recording.measure(frame).rms_db() else silence_db)
  sounding = ascending(levels.filter(level => level > silence_db))
  if sounding.size < 3 { return lone_threshold_db }
  quiet = sounding[sounding.size / 20]
  loud = sounding[sounding.size * 19 / 20]

  // Speech holds its level for three frames, and a click doesn't.
  held = List.filled_by(levels.size - 2, i => min(levels[i], min(levels[i + 1], levels[i + 2])))
  clear_db = max(quiet + clear_contrast_db, (quiet + loud) / 2.0)
  speech = ascending(held.filter(level => level >= clear_db))
  if speech.get(speech.size / 2) is some(usual) { return between(quiet, max(loud, usual), usual) }

  // Nothing stands clear. That may be hiss with a splice in it, or a voice whose pauses are noisy,
  // gated or very few.
  var loudest = 0, quietest = loud
  for i, level in held {
    if level > held[loudest] { loudest = i }
    quietest = min(quietest, max(levels[i], max(levels[i + 1], levels[i + 2])))
  }

  is_narration = held[loudest] - quietest >= least_contrast_db
    and has_pitch(recording, Span(spans[loudest].start, spans[loudest + 2].end))
  if is_narration { between(quietest, held[loudest], held[loudest]) } else { lone_threshold_db }
}

// The threshold is nearer the quiet frames than the loud ones, so that an "s" is speech too.
fn between(quiet_db: F64, loud_db: F64, usual_speech_db: F64) -> F64 {
  contrast_db = max(loud_db - quiet_db, clear_contrast_db)
  max(quiet_db + contrast_db / 3.0, usual_speech_db - speech_range_db)
}

fn ascending(take levels: List<F64>) -> List<F64> {
  levels.sort_with((a, b) => a < b)
  levels
}

pub fn divide(recording: Recording, threshold_db: F64) -> Timeline {
  claim result.size == recording.samples.size

  var by_frame = Timeline()
  while by_frame.size < recording.samples.size {
    frame = frames.around(recording, by_frame.size)
    is_loud = frames.is_above(recording, frame, threshold_db)
    by_frame.extend(if is_loud { :phrase } else { :pause }, frame.end)
  }

  // A burst that's too brief for a phrase stays in its gap, but isn't any of that gap's quiet.
  quiet = by_frame.spans_of(:pause)
  shortest_phrase = samples_in(shortest_phrase_ms, recording.rate)
  shortest_pause = samples_in(shortest_pause_ms, recording.rate)
  by_frame
    .without_brief(:phrase, sound => sound.size() < shortest_phrase)
    .without_brief(:pause, gap => size_within(gap, quiet) < shortest_pause)
}
