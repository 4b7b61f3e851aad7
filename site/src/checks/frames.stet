// Cuts a recording into frames of a hundredth of a second, each of which is loud or quiet.
import ../audio/measure { Measure, square }
import ../audio/recording { Recording, samples_in }
import ../audio/span { Span, is_covered }

pub const frame_ms = 10

// This is 10 ms at the highest rate. The claims need some such limit, to show that a frame's sum of
// squares fits in a Measure.
const longest_frame = 192_000 / 100

// Stands in for the level of digital silence, which is below that of any sound.
pub const silence_db = -200.0

// The prover knows little of logarithms, so this range is checked as each frame is measured.
pub type Level = F64 where silence_db <= it <= 0.0

pub spec fn frame_start(recording: Recording, at: Int) -> Int { at - at % (recording.rate / 100) }

// Whether the RMS level of the frame that a sample is in is above the threshold. A last frame may
// be just a few samples, so the last 10 ms have to be above it too.
pub spec fn is_loud(recording: Recording, threshold_db: F64, at: Int) -> Bool {
  opaque
  if not (0 <= at < recording.samples.size) { return false }
  start = frame_start(recording, at)
  end = min(start + recording.rate / 100, recording.samples.size)
  is_over(recording.samples[start..end], threshold_db)
    and is_over(recording.samples[max(0, end - recording.rate / 100)..end], threshold_db)
}

spec fn is_over(samples: [i16], threshold_db: F64) -> Bool {
  require samples.size <= longest_frame

  proof sum_bounds(samples, square, 0, 1 << 30)

  Measure { count: samples.size, energy: samples.sum(square) }.rms_db() is some(level)
    and level > threshold_db
}

pub fn all(recording: Recording) -> List<Span> {
  claim every frame in result { is_frame(recording, frame) }
  claim every i in 1..result.size { result[i].start == result[i - 1].end }

  var frames = List<Span>(), at: Size = 0
  while at < recording.samples.size {
    invariant at == (frames.last()?.end else 0)

    frame = around(recording, at)
    frames.push(frame)
    at = frame.end
  }

  frames
}

pub spec fn is_frame(recording: Recording, span: Span) -> Bool {
  span.end == min(span.start + recording.rate / 100, recording.samples.size)
    and every at in span.start..span.end { frame_start(recording, at) == span.start }
}

// The frame that a sample is in. The last one may be short.
pub fn around(recording: Recording, at: Size) -> Span {
  require at < recording.samples.size
  claim result.has(at) and is_frame(recording, result)

  size = samples_in(frame_ms, recording.rate)
  start = at - at % size

  // Each sample of this frame rounds down to the same start.
  prove every other in start..start + size { other % size == other - start }

  Span(start, min(start + size, recording.samples.size))
}

pub spec fn is_level_of(recording: Recording, frame: Span, level: F64) -> Bool {
  every threshold_db: F64 {
    every at in frame.start..frame.end {
      if threshold_db >= silence_db {
        is_loud(recording, threshold_db, at) == (level > threshold_db)
      }
    }
  }
}

pub fn level_of(recording: Recording, frame: Span) -> Level {
  proved require is_frame(recording, frame)
  claim is_level_of(recording, frame, result)

  sound_level(recording, frame) else silence_db
}

pub fn is_above(recording: Recording, frame: Span, threshold_db: F64) -> Bool {
  proved require is_frame(recording, frame)
  claim every at in frame.start..frame.end { is_loud(recording, threshold_db, at) == result }

  sound_level(recording, frame) is some(level) and level > threshold_db
}

// This is none for digital silence, which is above no threshold.
fn sound_level(recording: Recording, frame: Span) -> Level? {
  proved require is_frame(recording, frame)
  claim every threshold_db: F64 {
    every at in frame.start..frame.end {
      is_loud(recording, threshold_db, at) == (result is some(level) and level > threshold_db)
    }
  }

  own_db = try level_in(recording, frame)
  size = samples_in(frame_ms, recording.rate)
  if frame.size() == size { return own_db }

  // A few samples of hiss can be far above its level. So a short last frame counts as no louder
  // than the last 10 ms.
  min(own_db, try level_in(recording, Span(max(0, frame.end - size), frame.end)))
}

fn level_in(recording: Recording, span: Span) -> Level? {
  Level(try recording.measure(span).rms_db())
}

// A frame in which a click starts may be loud only because of that click.
pub spec fn is_burst(recording: Recording, threshold_db: F64, clicks: [Span], at: Int) -> Bool {
  is_loud(recording, threshold_db, at) and every click in clicks {
    frame_start(recording, click.start) != frame_start(recording, at)
  }
}

// The loud frames in the pauses, apart from those in which a click starts.
pub fn bursts(
  recording: Recording,
  threshold_db: F64,
  pauses: [Span],
  clicks: [Span],
) -> List<Span> {
  proved require every click in clicks { click.end <= recording.samples.size }
  claim every frame in result {
    every at in frame.start..frame.end { is_burst(recording, threshold_db, clicks, at) }
  }

  claim every pause in pauses {
    every at in pause.start..pause.end {
      if is_burst(recording, threshold_db, clicks, at) { is_covered(result, at) }
    }
  }

  clicked = Set.of(clicks.map(click => around(recording, click.start).start))
  var found = List<Span>()
  for pause in pauses {
    var at = pause.start
    while at < pause.end {
      frame = around(recording, at)
      if is_above(recording, frame, threshold_db) and not clicked.has(frame.start) {
        found.push(frame)
      }

      at = frame.end
    }
  }

  found
}
