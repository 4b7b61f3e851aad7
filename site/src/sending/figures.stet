// What a publisher measures, rounded as the page shows it. None of it depends on a limit.
import ../audio/units { Decibels, in_decibels }
import ../checks/report { Report }
import ./speech { Lulls, speech_in }

// A figure is none if it's unknown, but for `offset`, which is none if there's no notice.
pub data Figures { rms: Decibels?, peak: Decibels?, noise: Decibels?, lulls: Lulls?, offset: Int? }

pub fn Figures.of(report: Report) -> Figures {
  spec rate = report.recording.rate
  claim speech.are_around(
    result.lulls,
    speech_in(report.timeline, rate),
    report.recording.samples.size,
    rate,
  )
  claim (result.noise is none) == (report.noise.energy == 0)
  claim (result.peak is none) == every sample in report.recording.samples { sample == 0 }
  claim result.offset == report.offset()?.mean

  overall = report.recording.measure(report.recording.whole())
  Figures {
    rms: overall.rms_db().map(level => in_decibels(level)),
    peak: overall.peak_db().map(level => in_decibels(level)),
    noise: report.noise.rms_db().map(level => in_decibels(level)),
    lulls: speech.lulls_in(report.timeline, report.recording.rate),
    offset: report.offset()?.mean,
  }
}
