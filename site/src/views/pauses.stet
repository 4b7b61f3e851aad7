// Each pause, with its length and its own background noise.
import fields
import extra/data_table
import ../audio/span { Span }
import ../audio/units
import ../state/camera
import ../state/selection
import ../state/session

pub data Row { start: Size, size: Size, noise_db: F64? }
pub Row is fields.Fields

pub view PauseList() {
  live rows = session.checked.timeline.spans_of(:pause).map(pause => row_for(pause))
  live columns = [
    data_table.column("start", "Time", width: 96),
    data_table.column("size", "Length", width: 96),
    data_table.column("noise_db", "Noise", width: 120),
  ]
  live table =
    data_table.table(@rows, row => "{row.start}", @columns, default_sort: "start", is_paged: false)

  <data_table.Table
    table={@table}
    label="Pauses"
    class="listing"
    cards={false}
    empty="There are no pauses."
  >
    view cell(row, field) {
      time = units.timecode(row.start, session.rate)
      match field {
        "start" => <button
          class="plain row-link digits"
          aria-label="Pause at {time}"
          aria-current={selection.choice == :range(row.start, row.start + row.size)}
          on.click={visit(row)}
        >
          {time}
        </button>
        "size" => <span class="digits">{units.length(row.size, session.rate)}</span>
        else => <span class="digits">
          if row.noise_db is none { "unknown" } else { {units.level(row.noise_db)} }
        </span>
      }
    }
  </data_table.Table>
}

fn row_for(pause: Span) -> Row {
  Row { start: pause.start, size: pause.size(), noise_db: session.checked.noise_in(pause).rms_db() }
}

fn visit(row: Row) {
  selection.select_segment_at(row.start)
  camera.glide_to(Span(row.start, row.start + row.size))
}
