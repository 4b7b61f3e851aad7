// Whether the recording that's open is ready to send.
import storage
import widgets/toasts
import ../sending/figures { Figures }
import ../sending/limits { Limit, Limits, Refusal }
import ../sending/noise_source { NoiseSource }
import ../sending/verdict { Verdict }
import ./practice
import ./review
import ./selection
import ./session

live saved = storage.slot("limits", Limits {})

var source = NoiseSource.whole_recording

// These take a pass over the recording, so they're kept apart from the limits and the statuses.
// Whatever shows the noise, or where it's from, reads it here.
pub live measured = Figures.of(session.checked, source: @source)

// In practice there's none until the marks are checked.
pub live current: Verdict? = if practice.is_hunting {
  none
} else {
  Verdict {
    figures: @measured,
    limits: @saved.value,
    open_findings: review.open_count,
    file: session.file,
  }
}

pub fn set_limit(limit: Limit, typed: Str) {
  amount = limits.read(typed) else fail Refusal.off_scale
  @saved.change(it => it.set(limit, amount))
}

pub fn reset_limits() { @saved.set(Limits {}) }

pub fn take_noise_from_selection() {
  selected = selection.selected else return
  if not @source.choose(selected, session.rate) {
    toasts.show("That’s too short to take the noise from. Select at least half a second.")
  }
}

pub fn use_whole_recording() { @source = :whole_recording }
