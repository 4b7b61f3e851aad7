// What a publisher measures, rounded as the page shows it. None of it depends on a limit.
import ../audio/measure { Measure }
import ../audio/recording { Rate }
import ../audio/span { count_covered }
import ../audio/units { Decibels, in_decibels }
import ../checks/noise { energy_covered }
import ../checks/report { Report }
import ./noise_source { NoiseSource }
import ./speech { Lulls }

// Less than this may be just part of a cycle of hum, and read far too low.
pub const least_room_tone_ms = 300

pub type Lack = no_room_tone | too_little_room_tone
pub type Noise = known(Decibels) | unknown(Lack)

pub fn Noise.level(self) -> Decibels? {
  if self is :known(level) { level } else { none }
}

// A figure is none if it's unknown, but for `offset`, which is none if there's no notice. The noise
// is the level of `room_tone`, which is all that there is in `noise_source`.
pub data Figures {
  rms: Decibels?,
  peak: Decibels?,
  noise: Noise,
  noise_source: NoiseSource = :whole_recording,
  room_tone: Measure = Measure {},
  lulls: Lulls?,
  offset: Int?,
}

pub fn Figures.of(report: Report, source: NoiseSource = :whole_recording) -> Figures {
  spec rate = report.recording.rate
  claim speech.are_around(result.lulls, report.speech, report.recording.samples.size, rate)

  // The noise is always that of the place that's named with it.
  claim result.noise_source == source
  claim match result.noise_source {
    :whole_recording => result.room_tone == report.noise
    :stretch(chosen) => result.room_tone.count
        == count_covered(report.room_tone, chosen.start, chosen.end)
      and result.room_tone.energy
        == energy_covered(report.recording.samples, report.room_tone, chosen.start, chosen.end)
  }

  // A stretch never gives a figure from under 300 ms of room tone.
  claim if source is :stretch(chosen) and result.noise is :known(_) {
    count_covered(report.room_tone, chosen.start, chosen.end) * 1000 >= 300 * rate
  }

  claim if result.noise is :known(shown) {
    result.room_tone.rms_db().map(level => in_decibels(level)) == shown
  }

  claim (result.noise is :unknown(_))
    == (result.room_tone.energy == 0
      or (source is :stretch(_) and result.room_tone.count * 1000 < 300 * rate))
  claim (result.peak is none) == every sample in report.recording.samples { sample == 0 }
  claim result.offset == report.offset()?.mean

  overall = report.recording.measure(report.recording.whole())
  room_tone = if source is :stretch(chosen) { report.noise_in(chosen) } else { report.noise }
  Figures {
    rms: overall.rms_db().map(level => in_decibels(level)),
    peak: overall.peak_db().map(level => in_decibels(level)),
    noise: noise_of(room_tone, source, report.recording.rate),
    noise_source: source,
    room_tone,
    lulls: speech.lulls_in(report.speech, report.recording.samples.size, report.recording.rate),
    offset: report.offset()?.mean,
  }
}

// Only a stretch has a least amount of room tone.
fn noise_of(room_tone: Measure, source: NoiseSource, rate: Rate) -> Noise {
  is_stretch = source is :stretch(_)
  is_enough = not is_stretch or room_tone.count * 1000 >= least_room_tone_ms * rate
  if is_enough and room_tone.rms_db() is some(level) { return :known(in_decibels(level)) }
  :unknown(if is_stretch and room_tone.count > 0 { :too_little_room_tone } else { :no_room_tone })
}
