// Shows where the findings are on the waveform.
import icons { Icon }
import ../audio/units
import ../checks/finding { Kind }
import ../picture/flags
import ../state/camera
import ../state/session
import ../state/tour

table icon_of(kind: Kind) -> icons.Drawing {
  :clipping => icons.arrow_up_to_line
  :flat_top => icons.equal
  :click    => icons.zap
  :seam     => icons.scissors
  :silence  => icons.volume_x
}

// Each kind has its own icon as well as its own color.
pub view Emblem(kind: Kind) {
  <span class="emblem kind-{kind.name}"><Icon name={icon_of(kind)}/></span>
}

pub view Flags() {
  <div class="flags">
    for flag in flags.place(tour.findings, camera.shown) {
      found = tour.findings.get(flag.index) else continue
      name = "{flag.kind.label} at {units.timecode(found.span.start, session.rate)}"
      <button
        class="plain flag"
        tabindex="-1"
        style.left="{(100.0 * flag.across).round_to(2)}%"
        aria-label={name}
        data-tip={name}
        on.click={tour.visit(flag.index)}
      >
        <Emblem kind={flag.kind}/>
      </button>
    }
  </div>
}

// A tick on the overview for each finding.
pub view Ticks() {
  for flag in flags.place(tour.findings, session.whole) {
    <span class="tick kind-{flag.kind.name}" style.left="{100.0 * flag.across}%"></span>
  }
}
