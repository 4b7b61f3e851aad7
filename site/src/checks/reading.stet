// The level of a short piece of a pause, as a whole and in its treble.
import ../audio/measure { decibels }
import ../audio/recording { Recording, samples_in }
import ../audio/span { Span, are_in_order }

pub const reading_ms = 25

// The splice check and the breath check share this, so that any swell which could be taken for a
// splice is looked at as a breath first.
pub const least_step_db = 4.0

// Hiss can change in loudness, or keep its loudness and change how much treble it has.
pub type Band = whole | treble

pub data Reading { span: Span, whole_db: F64, treble_db: F64 }

pub spec fn Reading.level_db(self, band: Band) -> F64 {
  if band is :whole { @whole_db } else { @treble_db }
}

// Whether they're in order, and each has the levels of 25 ms of the recording.
pub spec fn are_readings(readings: [Reading], recording: Recording) -> Bool {
  (every one in readings {
    one.span.size() == recording.rate / 40
      and one.span.end <= recording.samples.size
      and identical(one.whole_db, level_db(recording.samples, one.span, :whole))
      and identical(one.treble_db, level_db(recording.samples, one.span, :treble))
  })
    and every later in 0..readings.size {
      every earlier in 0..later { readings[earlier].span.end <= readings[later].span.start }
    }
}

pub spec fn is_read(readings: [Reading], at: Int) -> Bool {
  any one in readings { one.span.has(at) }
}

// What's left over at the end, which is less than one reading, isn't read.
pub fn readings_of(recording: Recording, tone: Span) -> List<Reading> {
  require tone.end <= recording.samples.size
  claim every reading in result { tone.contains(reading.span) }
  claim are_readings(result, recording)
  claim every at in tone.start..tone.end - recording.rate / 40 { is_read(result, at) }

  size = samples_in(reading_ms, recording.rate)
  var readings = List<Reading>(), start = tone.start
  while tone.end - start >= size {
    invariant every at in tone.start..start { is_read(readings, at) }

    span = Span(start, start + size)
    readings.push(Reading {
      span,
      whole_db: level_db(recording.samples, span, :whole),
      treble_db: level_db(recording.samples, span, :treble),
    })

    start = span.end
  }

  readings
}

pub fn readings_along(recording: Recording, parts: [Span]) -> List<Reading> {
  proved require are_in_order(parts)
  claim are_readings(result, recording)
  claim every one in result {
    any part in parts { part.contains(one.span) }
  }

  claim every part in parts {
    every at in part.start..part.end - recording.rate / 40 { is_read(result, at) }
  }

  var readings = List<Reading>()
  for part in parts { readings += readings_of(recording, part) }

  readings
}

// The treble is the difference between a sample and the one before it.
pub fn power(samples: [i16], at: Int, band: Band) -> F64 {
  value = match band {
    :whole => F64(samples[at])
    :treble => F64(samples[at]) - F64(samples[at - 1])
  }

  value * value
}

pub fn level_db(samples: [i16], span: Span, band: Band) -> F64 {
  require span.end <= samples.size
  claim never panics

  var total = 0.0
  for at in span.start + 1..span.end { total += power(samples, at, band) }

  // Below half of one step, a 16-bit level says more about rounding than about the room.
  decibels(max(0.5, (total / F64(span.size() - 1)).sqrt()))
}

pub fn levels(readings: [Reading], band: Band) -> List<F64> {
  readings.map(reading => if band is :whole { reading.whole_db } else { reading.treble_db })
}

pub fn mean(values: [F64]) -> F64 { values.sum() / F64(values.size) }
