// Judges a recording's figures by the publisher's limits.
import ../files/facts { FileFacts }
import ./figures { Figures }
import ./limits { Limits }
import ./speech { Lull }

pub table Line | label: Str {
  rms          | "RMS"
  peak         | "Peak"
  noise        | "Background noise"
  head         | "Head"
  tail         | "Tail"
  gap          | "Longest gap"
  offset       | "DC offset"
  findings     | "Open findings"
}

pub table Outcome | label: Str {
  passed          | "Pass"
  failed          | "Fail"
  unknown         | "Unknown"
}

// The page draws the figures, the limits and the outcomes from one of these, so they always agree.
pub data Verdict { figures: Figures, limits: Limits, open_findings: Size, file: FileFacts }

// A file that's cut short has lost its real end.
pub fn Verdict.tail(self) -> Lull? {
  if @file.shortfall is none { @figures.lulls?.tail } else { none }
}

spec fn Verdict.lacks_a_figure(self, line: Line) -> Bool {
  match line {
    :rms => @figures.rms is none
    :peak => @figures.peak is none
    :noise => @figures.noise is :unknown(_)
    :head | :gap => @figures.lulls is none
    :tail => @figures.lulls is none or @file.shortfall is not none
    :offset | :findings => false
  }
}

// README.md's table. A figure that's unknown is never within its limit.
spec fn Verdict.is_within_limit(self, line: Line) -> Bool {
  match line {
    :rms => @figures.rms is some(rms) and rms >= @limits.rms_low and rms <= @limits.rms_high
    :peak => @figures.peak is some(peak) and peak <= @limits.peak
    :noise => @figures.noise is :known(noise) and noise <= @limits.noise
    :head =>
      @figures.lulls is some(lulls) and @limits.head_low <= lulls.head.length <= @limits.head_high
    :tail => @file.shortfall is none
      and @figures.lulls is some(lulls)
      and @limits.tail_low <= lulls.tail.length <= @limits.tail_high
    :gap => @figures.lulls is some(lulls) and every gap in lulls.gaps { gap.length <= @limits.gap }
    :offset => @figures.offset is none
    :findings => @open_findings == 0
  }
}

pub fn Verdict.outcome(self, line: Line) -> Outcome {
  claim (result == :passed) == @is_within_limit(line)
  claim (result == :unknown) == @lacks_a_figure(line)

  passes = @passes(line) else return :unknown
  if passes { :passed } else { :failed }
}

fn Verdict.passes(self, line: Line) -> Bool? {
  match line {
    :rms => @limits.rms_low <= try @figures.rms <= @limits.rms_high
    :peak => try @figures.peak <= @limits.peak
    :noise => try @figures.noise.level() <= @limits.noise
    :head => @limits.head_low <= (try @figures.lulls).head.length <= @limits.head_high
    :tail => @limits.tail_low <= (try @tail()).length <= @limits.tail_high
    :gap => (try @figures.lulls).longest_gap() <= @limits.gap
    :offset => @figures.offset is none
    :findings => @open_findings == 0
  }
}

pub fn Verdict.long_gaps(self) -> List<Lull> {
  claim result.is_empty() == (@outcome(:gap) != :failed)
  claim if @figures.lulls is some(lulls) {
    result == lulls.gaps.filter(gap => gap.length > @limits.gap)
  }

  found = @figures.lulls else return []
  found.gaps.filter(gap => gap.length > @limits.gap)
}

pub fn Verdict.not_passing(self) -> List<Line> {
  claim every line: Line { result.has(line) == not @is_within_limit(line) }

  Line.all.filter(line => @outcome(line) != :passed)
}

pub fn Verdict.is_ready(self) -> Bool {
  claim result == every line: Line { @is_within_limit(line) }

  @not_passing().is_empty()
}

pub fn Verdict.headline(self) -> Str {
  claim (result == "Ready to send") == every line: Line { @outcome(line) == :passed }

  // Whatever the limits are, nobody is told to send a chapter that's unmeasured, has no speech, or
  // has a fault that they haven't accepted.
  claim if result == "Ready to send" {
    @figures.noise is :known(_) and @figures.lulls is not none and @open_findings == 0
  }

  // Nor one whose file is cut short, whatever has been accepted.
  claim if @file.shortfall is not none { result == "Not ready" }

  if @is_ready() { "Ready to send" } else { "Not ready" }
}
