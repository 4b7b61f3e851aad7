// The whole recording in miniature, with a window to drag along it.
import ../picture/shapes { across, width }
import ../state/camera
import ../state/session
import ./lanes { Over }
import ./markers { Ticks }

pub view Overview() {
  live outline = shapes.wave(session.checked.recording, session.whole, 1)

  // While it's dragged, this is how many samples the window's middle is ahead of the pointer.
  var grip: F64? = none

  fn grab(event: PointerEvent) {
    if event.button != 0 { return }
    position = position_of(event)
    is_on_window = 0.0 <= across(position, camera.shown) <= 1.0
    @grip = if is_on_window { F64(camera.shown.middle()) - position } else { 0.0 }
    drag(event)
  }

  fn drag(event: PointerEvent) {
    if @grip is some(ahead) { camera.center_on(position_of(event) + ahead) }
  }

  <div
    class="overview"
    role="img"
    aria-label="Overview of the whole recording"
    on.pointerdown={grab(event)}
    on.pointermove={drag(event)}
    on.pointerup={@grip = none}
    on.pointercancel={@grip = none}
  >
    <svg viewBox="0 -1000 {width} 2000" preserveAspectRatio="none" aria-hidden="true">
      <path class="filled" d={@outline.outline}/>
      <path d={@outline.line}/>
    </svg>
    <Over span={camera.shown} shown={session.whole} class="window"/>
    <Ticks/>
  </div>
}

fn position_of(event: PointerEvent) -> F64 { event.x / event.width * F64(session.whole.end) }
