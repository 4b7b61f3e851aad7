// The lanes together, as one surface that takes the pointer and the wheel.
import extra/gestures { Motion }
import ../audio/units
import ../state/camera
import ../state/session
import ./lanes

pub view Stage() {
  live from = units.timecode(camera.shown.start, session.rate)
  live to = units.timecode(camera.shown.end, session.rate)

  <div
    id="stage"
    class="stage"
    role="application"
    tabindex="0"
    aria-label="Waveform from {@from} to {@to}"
    on.wheel.prevent={turn_wheel(event)}
  >
    <lanes.Ruler shown={camera.shown}/>
    <lanes.Waveform shown={camera.shown} gain={camera.gain}/>
    <lanes.Phrases shown={camera.shown}/>
    <lanes.Levels shown={camera.shown}/>
  </div>
}

// The wheel zooms. With Shift, or sideways on a trackpad, it scrolls through the recording.
fn turn_wheel(event: PointerEvent) {
  if event.shift or event.dx.abs() > event.dy.abs() {
    camera.pan((event.dx + event.dy) / event.width)
  } else {
    follow(gestures.wheel(event, always_zooms: true), event.width)
  }
}

fn follow(motion: Motion, width: F64) {
  camera.pan(-motion.dx / width)
  camera.zoom(motion.scale, motion.x / width)
}
