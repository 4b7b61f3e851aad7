// The figures for the selection, or for the sample under the cursor.
import ../audio/span { Span }
import ../audio/units
import ../sending/statuses { Status }
import ../state/camera
import ../state/review
import ../state/selection
import ../state/session
import ../state/tour
import ./guide
import ./toolbar { Offer }

pub view Readout() {
  <div class="readout" role="status">
    if selection.selected is some(selected) {
      level = session.checked.recording.measure(selected)
      <dl>
        <Entry name="Selection">
          "{units.timecode(selected.start, session.rate)} to {units.timecode(selected.end, session.rate)}"
        </Entry>
        <Entry name="Samples">{units.samples(selected)}</Entry>
        <Entry name="Length">{units.length(selected.size(), session.rate)}</Entry>
        <Entry name="Peak">{units.level(level.peak_db())}</Entry>
        <Entry name="RMS">{units.level(level.rms_db())}</Entry>
      </dl>
      <SelectionButtons/>
    } else if selection.cursor is some(at) {
      <dl>
        <Entry name="Cursor">{units.timecode(at, session.rate, places: 6)}</Entry>
        <Entry name="Sample">{at.with_commas()}</Entry>
        <Entry name="Value">
          {Int(session.checked.recording.samples[at]).with_commas().replace("-", "−")}
        </Entry>
        <Entry name="Level">
          {units.level(session.checked.recording.measure(Span(at, at + 1)).peak_db())}
        </Entry>
      </dl>
    } else if tour.current is some(found) and tour.place is some(index) and camera.can_zoom_out {
      status = review.marked.at(index)
      <p class="advice">
        <strong>"{found.kind.label}{status.suffix}. "</strong>{guide.how_to_spot(found.kind)}
      </p>
      <button class="small" on.click={review.set(index, status.opposite())}>
        "{status.opposite().verb} this finding"
      </button>
    } else {
      <p>"Scroll or pinch to zoom. Drag to select, or double-click a phrase or a pause."</p>
      <p class="legend">"Room tone, where noise is measured"</p>
    }
  </div>
}

view SelectionButtons() {
  <div class="row">
    <Offer command={:take_noise}/>
    for status in [Status.accepted, :open] {
      count = review.count_selected(status.opposite())
      if count == 0 { continue }
      <button class="small" on.click={review.set_selected(status)}>
        "{status.verb} {count.with_noun("finding", "findings")}"
      </button>
    }
  </div>
}

view Entry(name: Str, children: view()) {
  <div><dt>{name}</dt><dd>children()</dd></div>
}
