// Shows where the findings are on the waveform.
import browser
import icons { Icon }
import ../audio/units
import ../checks/finding { Kind }
import ../picture/flags { Strip }
import ../sending/statuses { Status }
import ../state/camera
import ../state/review
import ../state/session
import ../state/tour

table icon_of(kind: Kind) -> icons.Drawing {
  :clipping => icons.arrow_up_to_line
  :flat_top => icons.equal
  :click    => icons.zap
  :seam     => icons.scissors
  :silence  => icons.volume_x
}

// Each kind has its own icon as well as its own color. An accepted finding has a tick in their
// place.
pub view Emblem(kind: Kind, status: Status = :open) {
  <span class="emblem kind-{kind.name}" class.accepted={status == :accepted}>
    <Icon name={if status == :accepted { icons.check } else { icon_of(kind) }}/>
  </span>
}

pub view Flags() {
  var strip: Strip? = none
  live pins = if @strip is some(strip) {
    flags.lay_out(tour.findings, review.marked, camera.shown, strip)
  } else {
    []
  }

  fn follow_size(element: HTMLElement) {
    ResizeObserver(_ => @strip = strip_in(element)).observe(element)
  }

  <div class="flags" on.mount={follow_size(element)}>
    for pin in @pins key pin.flag.index {
      flag = pin.flag
      found = tour.findings.get(flag.index) else continue
      name =
        "{flag.kind.label} at {units.timecode(found.span.start, session.rate)}{flag.status.suffix}"
      <button
        class="plain flag"
        class.accepted={flag.status == :accepted}
        tabindex="-1"
        style.left="{pin.left}px"
        aria-label={name}
        data-tip={name}
        on.click={tour.visit(flag.index)}
      >
        <Emblem kind={flag.kind} status={flag.status}/>
      </button>
    }
  </div>
}

// A flag is as wide as the strip is tall, whatever size the text is.
fn strip_in(element: HTMLElement) -> Strip? {
  box = element.get_bounding_client_rect()
  (width, flag_width) = (try box.width.floor().to_int(), try box.height.ceil().to_int())
  if width > 0 { Strip { width, flag_width } } else { none }
}

// A tick on the overview for each finding.
pub view Ticks() {
  for flag in flags.place(tour.findings, review.marked, session.whole) {
    <span
      class="tick kind-{flag.kind.name}"
      class.accepted={flag.status == :accepted}
      style.left="{100.0 * flag.across}%"
    ></span>
  }
}
