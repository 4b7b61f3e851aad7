import icons { Icon }
import widgets/menus
import widgets/toasts
import ../files/sheets
import ../state/readiness
import ../state/review
import ../state/session
import ../state/tour

pub view ExportMenu() {
  <menus.Menu class="small end">
    view label() { <Icon name={icons.download}/>"Export" }
    <menus.MenuItem on.click={copy_list()}>"Copy as text"</menus.MenuItem>
    <menus.MenuItem
      disabled={tour.findings.is_empty()}
      on.click={save(
        "findings.csv",
        "text/csv",
        sheets.spreadsheet(tour.findings, review.marked, session.rate),
      )}
    >
      "Spreadsheet (CSV)"
    </menus.MenuItem>
    <menus.MenuItem
      disabled={tour.findings.is_empty()}
      on.click={save(
        "labels.txt",
        "text/plain",
        sheets.labels(tour.findings, review.marked, session.rate),
      )}
    >
      "Audacity labels"
    </menus.MenuItem>
  </menus.Menu>
}

action copy_list() {
  skip if running

  verdict = readiness.current else return
  text = sheets.notes(verdict, tour.findings, review.marked, session.rate)
  if await Clipboard.write(text) {
    toasts.show("The verdict and any findings are on the clipboard.", kind: :success)
  } else {
    toasts.show("This browser wouldn’t copy them. Try the spreadsheet.", kind: :error)
  }
}

fn save(name: Str, content_type: Str, text: Str) {
  Files.download(Files.from_bytes(name, content_type, text.bytes))
}
