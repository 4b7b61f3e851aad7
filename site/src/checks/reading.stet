// The level of a short piece of a pause, as a whole and in its treble.
import ../audio/measure { decibels }
import ../audio/recording { Recording, samples_in }
import ../audio/span { Span }

pub const reading_ms = 25

// Hiss can change in loudness, or keep its loudness and change how much treble it has.
pub type Band = whole | treble

pub data Reading { span: Span, whole_db: F64, treble_db: F64 }

pub fn readings_of(recording: Recording, tone: Span) -> List<Reading> {
  claim every reading in result { tone.contains(reading.span) }

  size = samples_in(reading_ms, recording.rate)
  List.filled_by(tone.size() / size, i => {
    span = Span(tone.start + i * size, tone.start + (i + 1) * size)
    Reading {
      span,
      whole_db: level_db(recording.samples, span, :whole),
      treble_db: level_db(recording.samples, span, :treble),
    }
  })
}

// The treble is the difference between a sample and the one before it.
pub fn power(samples: [i16], at: Int, band: Band) -> F64 {
  value = match band {
    :whole => F64(samples[at])
    :treble => F64(samples[at]) - F64(samples[at - 1])
  }

  value * value
}

pub fn level_db(samples: [i16], span: Span, band: Band) -> F64 {
  var total = 0.0
  for at in span.start + 1..span.end { total += power(samples, at, band) }

  // Below half of one step, a 16-bit level says more about rounding than about the room.
  decibels(max(0.5, (total / F64(span.size() - 1)).sqrt()))
}

pub fn levels(readings: [Reading], band: Band) -> List<F64> {
  readings.map(reading => if band is :whole { reading.whole_db } else { reading.treble_db })
}

pub fn mean(values: [F64]) -> F64 { values.sum() / F64(values.size) }
