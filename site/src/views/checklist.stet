// The verdict's eight lines.
import fields
import extra/data_table
import ../sending/verdict { Line, Outcome, Verdict }
import ../sending/wording
import ../state/session
import ../state/tour
import ./gaps { GapList }

pub data Row { line: Line, figure: Text, limit: Text, outcome: Outcome }
pub Row is fields.Fields

table tone_of(outcome: Outcome) -> Literal {
  :passed  => "success"
  :failed  => "danger"
  :unknown => "warning"
}

pub view Checklist(verdict: Verdict) {
  <section id="checklist" class="checklist">
    <h2>"Before it’s sent"</h2>
    <Lines verdict={verdict}/>
    if verdict.outcome(:gap) == :failed { <GapList gaps={verdict.long_gaps()}/> }
  </section>
}

view Lines(verdict: Verdict) {
  live rows = Line.all.map(line => Row {
    line,
    figure: wording.figure(verdict, line),
    limit: wording.limit(verdict, line),
    outcome: verdict.outcome(line),
  })

  live columns = [
    data_table.column("line", "Line", sortable: false, cell_class: "wrap"),
    data_table.column("figure", "Figure", sortable: false),
    data_table.column("limit", "Limit", sortable: false, cell_class: "wrap"),
    data_table.column("outcome", "Result", sortable: false),
  ]
  live table = data_table.table(@rows, row => "{row.line.name}", @columns)

  <data_table.Table table={@table} label="Lines" class="lines" cards={false}>
    view cell(row, field) {
      match field {
        "line" => <Name line={row.line} verdict={verdict}/>
        "figure" => <span class="digits">{row.figure}</span>
        "limit" => <span class="muted">{row.limit}</span>
        else => <span class="badge {tone_of(row.outcome)}">{row.outcome.label}</span>
      }
    }
  </data_table.Table>
}

// A line that's about one place in the recording is a way to get there.
view Name(line: Line, verdict: Verdict) {
  figures = verdict.figures

  if line == :peak and figures.peak is not none {
    <Link line={line} on.click={tour.look_at_peak()}/>
  } else if line == :head and figures.lulls is some(lulls) {
    <Link line={line} on.click={tour.look_at_lull(lulls.head)}/>
  } else if line == :tail and verdict.tail() is some(tail) {
    <Link line={line} on.click={tour.look_at_lull(tail)}/>
  } else if line == :noise and wording.stretch(figures, session.rate) is some(stretch) {
    "{line.label}"
    <div class="muted source">"from {stretch}"</div>
  } else {
    "{line.label}"
  }
}

view Link(line: Line, ...button) {
  <button class="link row-link" aria-label="Go to the {line.name}" ...>{line.label}</button>
}
