// Divides a recording into phrases and pauses, by the level of each hundredth of a second.
import ../audio/recording { Recording, samples_in }
import ../audio/span { Span }
import ../audio/timeline { Timeline }

const frame_ms = 10

// A click doesn't make a phrase, and the gap between two words doesn't make a pause.
const shortest_phrase_ms = 25
const shortest_pause_ms = 200

const usual_threshold_db = -38.0
const least_contrast_db = 15.0

fn frames(recording: Recording) -> List<Span> {
  size = samples_in(frame_ms, recording.rate)
  total = recording.samples.size
  List.filled_by(total.ceil_div(size), i => Span(i * size, min((i + 1) * size, total)))
}

// The level above which sound counts as speech. It follows the recording, to suit both a noisy room
// and a soft voice. It's nearer the quiet frames than the loud ones, so that an "s" is speech too.
pub fn speech_threshold_db(recording: Recording) -> F64 {
  var levels = frames(recording).filter_map(frame => recording.measure(frame).rms_db())
  if levels.is_empty() { return usual_threshold_db }
  levels.sort_with((a, b) => a < b)
  quiet = levels[levels.size / 20]
  loud = levels[levels.size * 19 / 20]
  if loud - quiet < least_contrast_db { return usual_threshold_db }
  (quiet + (loud - quiet) / 3.0).clamp(usual_threshold_db - 8.0, usual_threshold_db + 10.0)
}

pub fn divide(recording: Recording, threshold_db: F64) -> Timeline {
  claim result.size == recording.samples.size

  frame_size = samples_in(frame_ms, recording.rate)
  var by_frame = Timeline()
  while by_frame.size < recording.samples.size {
    frame = Span(by_frame.size, min(by_frame.size + frame_size, recording.samples.size))
    is_loud = recording.measure(frame).rms_db() is some(level) and level > threshold_db
    by_frame.extend(if is_loud { :phrase } else { :pause }, frame.end)
  }

  by_frame
    .without_brief(:phrase, samples_in(shortest_phrase_ms, recording.rate))
    .without_brief(:pause, samples_in(shortest_pause_ms, recording.rate))
}
