// The verdict in words, for the page and for the copied text.
import ../audio/recording { Rate }
import ../audio/units
import ../files/facts { Shortfall }
import ./figures { Figures, Lack, least_room_tone_ms }
import ./gain
import ./limits { Limit, Limits, Refusal }
import ./verdict { Line, Verdict }

pub fn tally(verdict: Verdict) -> Text {
  if verdict.is_ready() { return "All {Line.all.size} lines pass." }
  lines = verdict.not_passing()
  verb = if lines.size == 1 { "doesn’t" } else { "don’t" }
  "{lines.size} of {Line.all.size} lines {verb} pass: {lines.map(line => Text(line.label)).join(", ")}."
}

// All that has to be said wherever the verdict is, in this order.
pub fn caveats(verdict: Verdict, rate: Rate) -> List<Text> {
  notes = [
    shortfall_note(verdict, rate),
    channel_note(verdict),
    stretch_note(verdict.figures, rate),
  ]
  notes.filter_map(note => note)
}

fn shortfall_note(verdict: Verdict, rate: Rate) -> Text? {
  claim (result is none) == (verdict.file.shortfall is none)

  Shortfall { present, stated } = try verdict.file.shortfall
  lengths = "{cut_length(present, rate)} of {cut_length(stated, rate)}"
  samples = "{present.with_commas()} of the {stated.with_commas()} samples that its header states"
  "This file is cut short, so its tail is unknown. It has {lengths}, or {samples}."
}

// It's never rounded up, or a file that lacks one sample would seem to have its whole length.
fn cut_length(size: Size, rate: Rate) -> Text {
  if size >= 100 * rate { return units.length(size, rate) }
  seconds = "{size / rate}.{(size % rate * 1000 / rate).zero_pad(3)}"
  "{seconds.without_trailing_zeros()} s"
}

fn channel_note(verdict: Verdict) -> Text? {
  if verdict.file.channels == 1 { return none }
  "Only the first of its {verdict.file.channels} channels was checked."
}

// This is none if the noise is the whole recording's.
pub fn stretch(figures: Figures, rate: Rate) -> Text? {
  claim (result is none) == (figures.noise_source == :whole_recording)

  :stretch(chosen) = figures.noise_source else return none
  "a chosen stretch, {units.timecode(chosen.start, rate)} to {units.timecode(chosen.end, rate)}"
}

// Why the noise is unknown.
pub fn lack(why: Lack) -> Text {
  match why {
    :no_room_tone => "no room tone to measure"
    :too_little_room_tone => "too little room tone to measure (under {least_room_tone_ms} ms)"
  }
}

fn stretch_note(figures: Figures, rate: Rate) -> Text? {
  why = if figures.noise is :unknown(lacking) { ", which has {lack(lacking)}" } else { "" }
  "The noise was taken from {try stretch(figures, rate)}{why}."
}

pub fn gain_advice(verdict: Verdict) -> Text? {
  match try gain.advice(verdict) {
    :apply(change) => {
      amount = "{if change < 0 { "−" } else { "+" }}{change.abs()}"
      helped = if verdict.figures.noise is :unknown(_) {
        "RMS and peak"
      } else {
        "RMS, peak and noise"
      }

      "Apply a gain of {amount} dB to bring the {helped} within their limits."
    }
    :no_gain_helps(blockers) => {
      names = blockers.map(line => "the {line.name}").join(" and ")
      "No gain helps: {names} can’t pass while the RMS does."
    }
  }
}

pub fn figure(verdict: Verdict, line: Line) -> Text { known_figure(verdict, line) else "Unknown" }

fn known_figure(verdict: Verdict, line: Line) -> Text? {
  figures = verdict.figures
  match line {
    :rms => units.dbfs(try figures.rms)
    :peak => units.dbfs(try figures.peak)
    :noise => units.dbfs(try figures.noise.level())
    :head => "{(try figures.lulls).head.length} s"
    :tail => "{(try verdict.tail()).length} s"
    :gap => "{(try figures.lulls).longest_gap()} s"
    :offset => if figures.offset is some(mean) { units.signed(mean) } else { "No notice" }
    :findings => verdict.open_findings.with_commas()
  }
}

pub fn limit(verdict: Verdict, line: Line) -> Text {
  limits = verdict.limits
  match line {
    :rms => "{number(limits, :rms_low)} to {with_unit(limits, :rms_high)}"
    :peak => "at most {with_unit(limits, :peak)}"
    :noise => "at most {with_unit(limits, :noise)}"
    :head => "{number(limits, :head_low)} to {with_unit(limits, :head_high)}"
    :tail => "{number(limits, :tail_low)} to {with_unit(limits, :tail_high)}"
    :gap => "at most {with_unit(limits, :gap)}"
    :offset => "no notice"
    :findings => "none"
  }
}

pub fn number(limits: Limits, which: Limit) -> Text {
  "{limits.get(which)}".without_trailing_zeros().replace("-", "−")
}

fn with_unit(limits: Limits, which: Limit) -> Text { "{number(limits, which)} {which.scale.unit}" }

pub fn reason(refusal: Refusal, limits: Limits, which: Limit) -> Text {
  why = match refusal {
    :off_scale => "{which.scale.rule}"
    :above(upper) => "That’s above the upper limit of {with_unit(limits, upper)}."
    :below(lower) => "That’s below the lower limit of {with_unit(limits, lower)}."
  }

  "{why} It stays at {with_unit(limits, which)}."
}
