// Whether the recording that's open is ready to send.
import ../sending/figures { Figures }
import ../sending/limits { Limits }
import ../sending/verdict { Verdict }
import ./practice
import ./review
import ./session

// These take a pass over the recording, so they're kept apart from what the user can change.
live measured = Figures.of(session.checked)

// In practice there's none until the marks are checked.
pub live current: Verdict? = if practice.is_hunting {
  none
} else {
  Verdict { figures: @measured, limits: Limits {}, open_findings: review.open_count }
}
