// The timed list, written out for a person or for another program.
import csv
import ../audio/recording { Rate }
import ../audio/units
import ../checks/finding { Finding }

pub fn notes(findings: [Finding], rate: Rate) -> Text {
  var text = ""
  for found in findings {
    text += "{units.timecode(found.span.start, rate)}  {found.kind.label}. {found.note}. {found.extent()}.\n"
  }

  text
}

pub fn spreadsheet(findings: [Finding], rate: Rate) -> Text {
  var sheet = csv.Writer.for_people(',')
  sheet.write_row(["time", "finding", "first_sample", "last_sample", "note"])
  for found in findings {
    time = units.timecode(found.span.start, rate)
    sheet.write_row([
      time,
      found.kind.label,
      "{found.span.start}",
      "{found.span.last()}",
      found.note,
    ])
  }

  sheet.take_text()
}

// Audacity's label format is a start, an end and a name, with tabs between them.
pub fn labels(findings: [Finding], rate: Rate) -> Text {
  var text = ""
  for found in findings {
    text += "{seconds(found.span.start, rate)}\t{seconds(found.span.end, rate)}\t{found.kind.label}\n"
  }

  text
}

fn seconds(edge: Int, rate: Rate) -> Text { (F64(edge) / F64(rate)).to_fixed(6) }
