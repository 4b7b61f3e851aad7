// The round of practice that's under way, if the recording was made for one.
import router
import widgets/dialog
import widgets/toasts
import ../audio/span { Span }
import ../checks/finding { Kind }
import ../studio/exercise { Exercise }
import ../studio/narration { Fault }
import ./camera
import ./selection
import ./session

// With more than this in view, a pixel or two would decide whether a mark counts.
const most_seconds_in_view = 90
const aiming_seconds = 20

const leaving = "Leave this practice take?"

pub var round: Exercise? = none

// Until the round is over, nothing may give away what the checker found.
pub live is_hunting = @round is some(round) and not round.is_over

pub live marks: List<Fault> = if @round is some(round) and not round.is_over {
  round.marks
} else {
  []
}

live has_unchecked_marks = not @marks.is_empty()

// Where a mark would go.
pub live spot: Span? = if selection.cursor is some(at) {
  Span(at, at + 1)
} else {
  selection.selected
}

// Starts the next recording's round, if it has one. This returns false if they'd rather keep their
// marks. It asks at the last moment, since they can go on marking while a recording is checked.
pub fn begin(faults: List<Fault>?) -> Bool {
  if @has_unchecked_marks and not await may_discard_marks() { return false }
  @round = faults.map(hidden => Exercise(hidden))
  true
}

fn may_discard_marks() -> Bool {
  await dialog.confirm(
    leaving,
    detail: "Your marks haven’t been checked, and will be lost.",
    accept: "Leave",
    decline: "Keep practicing",
  )
}

task ask_before_a_reload {
  run while @has_unchecked_marks

  await router.ask_before_leaving(leaving)
}

pub fn add_mark(kind: Kind) {
  span = @spot else return toasts.show("Click the place in the waveform first.")
  if selection.cursor is not none and camera.shown.size() > most_seconds_in_view * session.rate {
    camera.glide_to(span, least: aiming_seconds * session.rate)
    return toasts.show("That’s too far out to aim. Click the exact place in this closer view.")
  }

  var changed = @round else return
  changed.add_mark(Fault { kind, span }) catch refusal { return toasts.show(refusal.reason) }
  @round = changed
}

pub fn remove_mark(mark: Fault) {
  if edit @round is some(round) { round.remove_mark(mark) }
}

pub fn finish() {
  if edit @round is some(round) { round.finish() }
}
