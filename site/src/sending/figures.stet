// What a publisher measures, rounded as the page shows it. None of it depends on a limit.
import ../audio/measure { Measure }
import ../audio/span { count_covered }
import ../audio/units { Decibels, in_decibels }
import ../checks/noise { energy_covered }
import ../checks/report { Report }
import ./noise_source { NoiseSource }
import ./speech { Lulls }

// Less than this may be just part of a cycle of hum, and read far too low.
pub const least_room_tone_ms = 300

// A figure is none if it's unknown, but for `offset`, which is none if there's no notice. The noise
// is the level of `room_tone`, which is all that there is in `noise_source`.
pub data Figures {
  rms: Decibels?,
  peak: Decibels?,
  noise: Decibels?,
  noise_source: NoiseSource = :whole_recording,
  room_tone: Measure = Measure {},
  lulls: Lulls?,
  offset: Int?,
}

pub fn Figures.of(report: Report, source: NoiseSource = :whole_recording) -> Figures {
  spec rate = report.recording.rate
  claim speech.are_around(result.lulls, report.speech, report.recording.samples.size, rate)

  // The noise is always that of the place that's named with it.
  claim result.noise_source == source
  claim match result.noise_source {
    :whole_recording => result.room_tone == report.noise
    :stretch(chosen) => result.room_tone.count
        == count_covered(report.room_tone, chosen.start, chosen.end)
      and result.room_tone.energy
        == energy_covered(report.recording.samples, report.room_tone, chosen.start, chosen.end)
  }

  // A stretch never gives a figure from under 300 ms of room tone.
  claim if source is :stretch(chosen) and result.noise is not none {
    count_covered(report.room_tone, chosen.start, chosen.end) * 1000 >= 300 * rate
  }

  claim if result.noise is not none {
    result.noise == result.room_tone.rms_db().map(level => in_decibels(level))
  }

  claim (result.noise is none)
    == (result.room_tone.energy == 0
      or (source is :stretch(_) and result.room_tone.count * 1000 < 300 * rate))
  claim (result.peak is none) == every sample in report.recording.samples { sample == 0 }
  claim result.offset == report.offset()?.mean

  overall = report.recording.measure(report.recording.whole())
  room_tone = if source is :stretch(chosen) { report.noise_in(chosen) } else { report.noise }
  is_too_little =
    source is :stretch(_) and room_tone.count * 1000 < least_room_tone_ms * report.recording.rate
  Figures {
    rms: overall.rms_db().map(level => in_decibels(level)),
    peak: overall.peak_db().map(level => in_decibels(level)),
    noise: if is_too_little { none } else { room_tone.rms_db().map(level => in_decibels(level)) },
    noise_source: source,
    room_tone,
    lulls: speech.lulls_in(report.speech, report.recording.samples.size, report.recording.rate),
    offset: report.offset()?.mean,
  }
}
