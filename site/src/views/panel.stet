// The lists beside the editor.
import icons { Icon }
import ../state/tour
import ./findings { FindingList }
import ./toolbar { Tool }

pub view Panel() {
  <aside class="panel" aria-label="Results">
    <FindingList/>
    <footer>
      <Tool command={:previous_finding}><Icon name={icons.chevron_left}/></Tool>
      <Tool command={:next_finding}><Icon name={icons.chevron_right}/></Tool>
      <small class="muted">
        if tour.place is some(index) {
          "{(index + 1).with_commas()} of {tour.findings.size.with_commas()}"
        } else if not tour.findings.is_empty() {
          "Pick one to see it up close"
        }
      </small>
    </footer>
  </aside>
}
