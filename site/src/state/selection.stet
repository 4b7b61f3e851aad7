// The cursor and the selection.
import ../audio/crossings
import ../audio/span { Span }
import ./camera
import ./session

// A range keeps the edges where they were put, so that snapping can be turned off again.
pub type Choice = nothing | sample(Size) | range(anchor: Size, head: Size)

pub var choice = Choice.nothing
pub var snaps = true

pub live selected: Span? = selected_span()

// The sample that the cursor is on, if nothing is selected.
pub live cursor: Size? = match @choice {
  :nothing => none
  :sample(at) => at
  :range(anchor, _) => if @selected is none { min(anchor, session.whole.last()) } else { none }
}

fn selected_span() -> Span? {
  :range(anchor, head) = @choice else return none
  drawn = try Span.between(anchor, head)
  if @snaps { crossings.snap(session.checked.recording.samples, drawn) } else { drawn }
}

pub fn choose(next: Choice) { @choice = next }
pub fn toggle_snapping() { @snaps = not @snaps }

pub fn select_segment_at(at: Size) {
  segment = session.checked.timeline.segments.first_where(other => other.span.has(at))
    else panic("the timeline covers every sample")
  @choice = :range(segment.span.start, segment.span.end)
}

// Selects the phrase or pause at the cursor, or else in the middle of the selection or the view.
pub fn select_segment() {
  select_segment_at(@cursor else (@selected else camera.shown).middle())
}

// Moves the cursor, or one end of the selection, by a hundredth of the view or else by one sample.
pub fn nudge(direction: Int, extends: Bool) {
  (anchor, head) = match @choice {
    :nothing => (camera.shown.middle(), camera.shown.middle())
    :sample(at) => (at, at)
    :range(from, to) => (from, to)
  }

  limit = if extends { session.whole.end } else { session.whole.last() }
  moved = (head + direction * max(1, camera.shown.size() / 100)).clamp(0, limit)
  @choice = if extends { :range(anchor, moved) } else { :sample(moved) }
  if not camera.shown.has(moved) { camera.center_on(F64(moved)) }
}
