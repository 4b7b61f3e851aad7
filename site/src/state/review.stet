// The findings that have been accepted in the recording that's open.
import router
import widgets/dialog
import ../sending/statuses { Status, Statuses }
import ./tour

const leaving = "Leave this recording?"

pub var marked = Statuses()

pub live open_count = @marked.count(0, tour.findings.size, :open)
live has_accepted = @open_count < tour.findings.size

pub fn reset() { @marked = Statuses() }

pub fn set(index: Size, status: Status) { @marked.set(index, index + 1, status) }

pub fn may_leave() -> Bool {
  not @has_accepted
    or await dialog.confirm(
      leaving,
      detail: "The findings that you’ve accepted aren’t saved, and will be forgotten.",
      accept: "Leave",
      decline: "Keep reviewing",
    )
}

task ask_before_a_reload {
  run while @has_accepted

  await router.ask_before_leaving(leaving)
}
