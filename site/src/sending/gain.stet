// Works out the gain that would bring the RMS, the peak and the noise within their limits.
import ../audio/units { Decibels }
import ./verdict { Line, Verdict }

// If no gain helps, `blockers` has whichever of the peak and the noise can't pass with the RMS.
pub type Advice = apply(gain: Decibels) | no_gain_helps(blockers: List<Line>)

// Whether a line's figure, as it's shown, would be within its limits after a gain. An unknown one
// is left out.
spec fn fits(verdict: Verdict, line: Line, gain: Decibels) -> Bool {
  (figures, limits) = (verdict.figures, verdict.limits)
  match line {
    :rms => if figures.rms is some(rms) { limits.rms_low <= rms + gain <= limits.rms_high }
    :peak => if figures.peak is some(peak) { peak + gain <= limits.peak }
    :noise => if figures.noise is :known(noise) { noise + gain <= limits.noise }
    else => true
  }
}

spec fn works(verdict: Verdict, gain: Decibels) -> Bool {
  fits(verdict, :rms, gain) and fits(verdict, :peak, gain) and fits(verdict, :noise, gain)
}

pub fn advice(verdict: Verdict) -> Advice? {
  // Only a recording of zeros has no RMS or no peak.
  claim (result is not none)
    == (verdict.figures.rms is not none
      and verdict.figures.peak is not none
      and (verdict.outcome(:rms) == :failed
        or verdict.outcome(:peak) == :failed
        or verdict.outcome(:noise) == :failed))
  claim if result is some(:apply(gain)) {
    works(verdict, gain) and every other: Decibels {
      if other != gain and works(verdict, other) { other.units.abs() > gain.units.abs() }
    }
  }

  claim if result is some(:no_gain_helps(blockers)) {
    not blockers.is_empty() and every gain: Decibels { not works(verdict, gain) }
  }

  claim if result is some(:no_gain_helps(blockers)) {
    every line: Line {
      blockers.has(line) == every gain: Decibels {
        not (fits(verdict, :rms, gain) and fits(verdict, line, gain))
      }
    }
  }

  // Whatever the limits are, following the advice never takes the peak over full scale.
  claim if result is some(:apply(gain)) and verdict.figures.peak is some(peak) { peak + gain <= 0 }

  (rms, peak, limits) = (try verdict.figures.rms, try verdict.figures.peak, verdict.limits)

  // Only the RMS has a lower limit.
  least = limits.rms_low - rms
  var most = min(limits.rms_high - rms, limits.peak - peak), blockers = List<Line>()
  if peak + least > limits.peak { blockers.push(:peak) }
  if verdict.figures.noise is :known(noise) {
    most = min(most, limits.noise - noise)
    if noise + least > limits.noise { blockers.push(:noise) }
  }

  // The least gain that suits the RMS also suits each line that isn't a blocker.
  prove fits(verdict, :rms, least)
    and every line: Line { blockers.has(line) or fits(verdict, line, least) }

  if least > most { return :no_gain_helps(blockers) }
  if least > 0 { :apply(least) } else if most < 0 { :apply(most) } else { none }
}
