// The panel during practice, where someone marks what they see.
import icons { Icon }
import ../audio/units
import ../checks/finding { Kind }
import ../state/practice
import ../state/session
import ../state/tour
import ./markers { Emblem }

pub view Hunt(fault_count: Int) {
  <div class="hunt">
    <h2>"Find the {fault_count} hidden faults"</h2>
    <p class="muted">
      if practice.spot is some(spot) {
        "What do you see at {units.timecode(spot.start, session.rate)}?"
      } else {
        "Click a suspect place, and then say what it is."
      }
    </p>
    <div class="kinds">
      for kind in Kind.all {
        <button aria-label="Mark as {kind.label}" on.click={practice.add_mark(kind)}>
          <Emblem kind={kind}/>{kind.label}
        </button>
      }
    </div>
    <Marks/>
  </div>
}

view Marks() {
  if practice.marks.is_empty() {
    <p class="muted hint">
      "A mark counts if it’s within a quarter of a second, so zoom in first. "
      "Try Height ×64 to see the hiss, and watch the sand-colored room tone for steps and holes."
    </p>
  }
  <ul class="marks" aria-label="Your marks" tabindex="-1">
    for mark in practice.marks.sorted_by(other => other.span.start)
        key "{mark.kind.name} {mark.span.start}" {
      time = units.timecode(mark.span.start, session.rate)
      <li>
        <button class="plain visit" on.click={tour.look_at(mark.span, mark.kind)}>
          <span class="digits">"{time} "</span><Emblem kind={mark.kind}/>{mark.kind.label}
        </button>
        <button
          class="ghost icon small"
          aria-label="Remove {mark.kind.label} at {time}"
          on.click={practice.remove_mark(mark)}
        >
          <Icon name={icons.x}/>
        </button>
      </li>
    }
  </ul>
}
