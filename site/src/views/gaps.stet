// The gaps between speech that are too long.
import fields
import extra/data_table
import ../audio/units { Seconds }
import ../sending/speech { Lull }
import ../state/session
import ../state/tour

pub data Row { start: Size, end: Size, length: Seconds }
pub Row is fields.Fields

pub view GapList(gaps: List<Lull>) {
  live rows = gaps.map(gap => Row { start: gap.start, end: gap.end, length: gap.length })
  live columns = [
    data_table.column("start", "Time", width: 120),
    data_table.column("length", "Length", width: 120),
  ]
  live table =
    data_table.table(@rows, row => "{row.start}", @columns, default_sort: "start", is_paged: false)

  <h3>{gaps.size.with_noun("gap is too long", "gaps are too long")}</h3>
  <data_table.Table table={@table} label="Gaps that are too long" class="gaps" cards={false}>
    view cell(row, field) {
      time = units.timecode(row.start, session.rate)
      if field == "start" {
        <button
          class="link row-link digits"
          aria-label="Gap at {time}"
          on.click={tour.look_at_lull(Lull { start: row.start, end: row.end, length: row.length })}
        >
          {time}
        </button>
      } else {
        <span class="digits">"{row.length} s"</span>
      }
    }
  </data_table.Table>
}
