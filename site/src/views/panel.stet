// The lists beside the editor.
import icons { Icon }
import widgets/tabs
import ../state/practice
import ../state/session
import ../state/tour
import ./export_menu { ExportMenu }
import ./findings { FindingList }
import ./hunt { Hunt }
import ./pauses { PauseList }
import ./score { Score }
import ./toolbar { Tool }

type Tab = score | findings | pauses

pub view Panel() {
  <aside class="panel" aria-label="Results">
    if practice.round is some(round) and not round.is_over {
      <Hunt fault_count={round.faults.size}/>
      <footer>
        <small class="muted">{round.marks.size.with_noun("mark", "marks")}</small>
        <button class="primary end" on.click={practice.finish()}>"Check my marks"</button>
      </footer>
    } else {
      <Results/>
    }
  </aside>
}

view Results() {
  live offered = Tab.all.filter(tab => tab != :score or practice.round is not none)
  var open = @offered[0]

  <tabs.Tabs
    id="lists"
    class="tabs"
    aria-label="Lists"
    items={@offered}
    selected={@open}
    on.select={@open = value}
  >
    view label(tab) { {label_of(tab)} }
  </tabs.Tabs>
  <tabs.Panel id="lists" class="sheet">
    match @open {
      :score => if practice.round is some(round) { <Score round={round}/> }
      :findings => <FindingList/>
      :pauses => <PauseList/>
    }
  </tabs.Panel>
  <footer>
    <Stepper/>
    <ExportMenu/>
  </footer>
}

fn label_of(tab: Tab) -> Text {
  match tab {
    :score => "Score"
    :findings => "Findings ({tour.findings.size.with_commas()})"
    :pauses => "Pauses ({session.checked.timeline.spans_of(:pause).size.with_commas()})"
  }
}

view Stepper() {
  <Tool command={:previous_finding}><Icon name={icons.chevron_left}/></Tool>
  <Tool command={:next_finding}><Icon name={icons.chevron_right}/></Tool>
  <small class="muted">
    if tour.place is some(index) {
      "Finding {(index + 1).with_commas()} of {tour.findings.size.with_commas()}"
    } else if not tour.findings.is_empty() {
      "See each up close"
    }
  </small>
}
