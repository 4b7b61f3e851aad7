// The findings that have been accepted in the recording that's open.
import router
import widgets/dialog
import ../sending/statuses { Status, Statuses }
import ./practice
import ./selection
import ./session
import ./tour

const leaving = "Leave this recording?"

pub var marked = Statuses()

pub live open_count = @marked.count(0, tour.findings.size, :open)
live has_accepted = @open_count < tour.findings.size

live selected_places: (Size, Size) = if selection.selected is some(span)
    and not practice.is_hunting {
  session.checked.places_starting_in(span)
} else {
  (0, 0)
}

pub fn count_selected(status: Status) -> Size {
  @marked.count(@selected_places.0, @selected_places.1, status)
}

pub fn reset() { @marked = Statuses() }

pub fn set(index: Size, status: Status) { @marked.set(index, index + 1, status) }
pub fn set_selected(status: Status) { @marked.set(@selected_places.0, @selected_places.1, status) }

pub fn may_leave() -> Bool {
  not @has_accepted
    or await dialog.confirm(
      leaving,
      detail: "The findings that you’ve accepted aren’t saved, and will be forgotten.",
      accept: "Leave",
      decline: "Keep reviewing",
    )
}

task ask_before_a_reload {
  run while @has_accepted

  await router.ask_before_leaving(leaving)
}
