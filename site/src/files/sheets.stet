// The timed list, written out for a person or for another program.
import csv
import ../audio/recording { Rate }
import ../audio/units
import ../checks/finding { Finding }
import ../sending/statuses { Statuses }
import ../sending/verdict { Line, Verdict }
import ../sending/wording

pub fn notes(verdict: Verdict, findings: [Finding], marked: Statuses, rate: Rate) -> Text {
  var text = preamble(verdict, rate)
  if not findings.is_empty() { text += "\n" }
  for index, found in findings {
    text += "{units.timecode(found.span.start, rate)}  {found.kind.label}. {found.note}. {found.extent()}.{marked.at(index).suffix}\n"
  }

  text
}

fn preamble(verdict: Verdict, rate: Rate) -> Text {
  var text = "{verdict.headline()}. {wording.tally(verdict)}\n"
  for caveat in wording.caveats(verdict, rate) { text += "{caveat}\n" }
  for line in Line.all {
    (figure, limit) = (wording.figure(verdict, line), wording.limit(verdict, line))
    text += "{line.label}: {figure}. Limit: {limit}. {verdict.outcome(line).label}.\n"
  }

  for gap in verdict.long_gaps() {
    text += "Gap that’s too long: {gap.length} s at {units.timecode(gap.start, rate)}.\n"
  }

  if wording.gain_advice(verdict) is some(advice) { text += "{advice}\n" }
  text
}

pub fn spreadsheet(findings: [Finding], marked: Statuses, rate: Rate) -> Text {
  var sheet = csv.Writer.for_people(',')
  sheet.write_row(["time", "finding", "first_sample", "last_sample", "note", "status"])
  for index, found in findings {
    time = units.timecode(found.span.start, rate)
    sheet.write_row([
      time,
      found.kind.label,
      "{found.span.start}",
      "{found.span.last()}",
      found.note,
      marked.at(index).name,
    ])
  }

  sheet.take_text()
}

// Audacity's label format is a start, an end and a name, with tabs between them.
pub fn labels(findings: [Finding], marked: Statuses, rate: Rate) -> Text {
  var text = ""
  for index, found in findings {
    text += "{seconds(found.span.start, rate)}\t{seconds(found.span.end, rate)}\t{found.kind.label}{marked.at(index).suffix}\n"
  }

  text
}

fn seconds(edge: Int, rate: Rate) -> Text { (F64(edge) / F64(rate)).to_fixed(6) }
