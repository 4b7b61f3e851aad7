// The round of practice that's under way, if the recording was made for one.
import widgets/toasts
import ../audio/span { Span }
import ../checks/finding { Kind }
import ../studio/exercise { Exercise }
import ../studio/narration { Fault }
import ./camera
import ./selection
import ./session

// With more than this in view, a pixel or two would decide whether a mark counts.
const most_seconds_in_view = 90
const aiming_seconds = 20

pub var round: Exercise? = none

// Until the round is over, nothing may give away what the checker found.
pub live is_hunting = @round is some(round) and not round.is_over

pub live marks: List<Fault> = if @round is some(round) and not round.is_over {
  round.marks
} else {
  []
}

pub live has_unchecked_marks = not @marks.is_empty()

// Where a mark would go.
pub live spot: Span? = if selection.cursor is some(at) {
  Span(at, at + 1)
} else {
  selection.selected
}

pub fn begin(faults: List<Fault>?) { @round = faults.map(hidden => Exercise(hidden)) }

pub fn add_mark(kind: Kind) {
  span = @spot else return toasts.show("Click the place in the waveform first.")
  if selection.cursor is not none and camera.shown.size() > most_seconds_in_view * session.rate {
    camera.glide_to(span, least: aiming_seconds * session.rate)
    return toasts.show("That’s too far out to aim. Click the exact place in this closer view.")
  }

  var changed = @round else return
  changed.add_mark(Fault { kind, span }) catch refusal { return toasts.show(refusal.reason) }
  @round = changed
}

pub fn remove_mark(mark: Fault) {
  if edit @round is some(round) { round.remove_mark(mark) }
}

pub fn finish() {
  if edit @round is some(round) { round.finish() }
}
