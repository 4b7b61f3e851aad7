// The timed list.
import fields
import extra/data_table
import ../audio/units
import ../checks/finding { Kind }
import ../state/review
import ../state/session
import ../state/tour
import ./markers { Emblem }

pub data Row { index: Size, start: Int, kind: Kind, note: Text, extent: Text }
pub Row is fields.Fields

pub view FindingList() {
  live rows = List.filled_by(tour.findings.size, index => {
    found = tour.findings[index]
    Row {
      index,
      start: found.span.start,
      kind: found.kind,
      note: found.note,
      extent: found.extent(),
    }
  })

  live columns = [
    data_table.column("start", "Time", width: 96),
    data_table.column("kind", "Finding", cell_class: "wrap"),
  ]
  live table =
    data_table.table(@rows, row => "{row.index}", @columns, default_sort: "start", is_paged: false)

  // The finding may have been reached while another tab was open, and sorting moves its row.
  task show_current_row {
    restart on @table.sorts

    tour.reveal_row()
  }

  <data_table.Table
    id="findings"
    table={@table}
    label="Findings"
    class="listing"
    cards={false}
    empty="No faults were found."
  >
    view cell(row, field) {
      (time, status) = (units.timecode(row.start, session.rate), review.marked.at(row.index))
      if field == "start" {
        <div class="when">
          <span class="digits">{time}</span>
          <button
            class="small"
            aria-label="{status.opposite().verb} {row.kind.label} at {time}"
            on.click={review.set(row.index, status.opposite())}
          >
            {status.opposite().verb}
          </button>
        </div>
      } else {
        <button
          class="plain row-link entry"
          aria-current={tour.place == row.index}
          on.click={tour.visit(row.index)}
        >
          <Emblem kind={row.kind} status={status}/>
          <div>
            <strong>{row.kind.label}</strong>
            if status == :accepted { " " <span class="badge success">"Accepted"</span> }
            <div class="muted">{row.note}</div>
            <div class="muted">{row.extent}</div>
          </div>
        </button>
      }
    }
  </data_table.Table>
}
