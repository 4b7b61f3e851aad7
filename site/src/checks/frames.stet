// Cuts a recording into frames of a hundredth of a second, each of which is loud or quiet.
import ../audio/recording { Recording, samples_in }
import ../audio/span { Span }

const frame_ms = 10

pub fn all(recording: Recording) -> List<Span> {
  size = samples_in(frame_ms, recording.rate)
  List.filled_by(recording.samples.size.ceil_div(size), i => around(recording, i * size))
}

// The frame that a sample is in. The last one may be short.
pub fn around(recording: Recording, at: Size) -> Span {
  require at < recording.samples.size

  size = samples_in(frame_ms, recording.rate)
  start = at - at % size
  Span(start, min(start + size, recording.samples.size))
}

pub fn is_above(recording: Recording, frame: Span, threshold_db: F64) -> Bool {
  recording.measure(frame).rms_db() is some(level) and level > threshold_db
}

// The loud frames in the pauses, apart from those in which a click starts.
pub fn bursts(
  recording: Recording,
  threshold_db: F64,
  pauses: [Span],
  clicks: [Span],
) -> List<Span> {
  clicked = Set.of(clicks.map(click => around(recording, click.start).start))
  var found = List<Span>()
  for pause in pauses {
    var at = pause.start
    while at < pause.end {
      frame = around(recording, at)
      if is_above(recording, frame, threshold_db) and not clicked.has(frame.start) {
        found.push(frame)
      }

      at = frame.end
    }
  }

  found
}
