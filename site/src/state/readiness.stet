// Whether the recording that's open is ready to send.
import storage
import ../sending/figures { Figures }
import ../sending/limits { Limit, Limits, Refusal }
import ../sending/verdict { Verdict }
import ./practice
import ./review
import ./session

live saved = storage.slot("limits", Limits {})

// These take a pass over the recording, so they're kept apart from what the user can change.
live measured = Figures.of(session.checked)

// In practice there's none until the marks are checked.
pub live current: Verdict? = if practice.is_hunting {
  none
} else {
  Verdict {
    figures: @measured,
    limits: @saved.value,
    open_findings: review.open_count,
    channels: session.channels,
  }
}

pub fn set_limit(limit: Limit, typed: Str) {
  amount = limits.read(typed) else fail Refusal.off_scale
  @saved.change(it => it.set(limit, amount))
}

pub fn reset_limits() { @saved.set(Limits {}) }
