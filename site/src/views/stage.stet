// The lanes together, as one surface that takes the pointer, the wheel and the keys.
import extra/gestures { Motion }
import ../audio/span { Span }
import ../audio/units
import ../state/camera
import ../state/playback
import ../state/practice
import ../state/readiness
import ../state/review
import ../state/selection { Choice }
import ../state/session
import ../state/tour
import ./lanes { Over }
import ./markers { Emblem }

// A selection that's being drawn. `before` is put back if it's interrupted.
data Drag { anchor: Size, before: Choice }

pub view Stage() {
  live from = units.timecode(camera.shown.start, session.rate)
  live to = units.timecode(camera.shown.end, session.rate)
  var pointers = gestures.Pointers.new()
  var taps = gestures.Taps.new()
  var drag: Drag? = none

  fn press(event: PointerEvent) {
    if event.button != 0 { return }
    @pointers.press(event)

    // A second finger turns the drag into a pinch.
    if @pointers.count() > 1 {
      abandon()
    } else {
      @drag = Drag { anchor: edge_at(event), before: selection.choice }
    }
  }

  fn move(event: PointerEvent) {
    motion = @pointers.move(event) else return
    if @drag is some(drag) {
      selection.choose(:range(drag.anchor, edge_at(event)))
    } else if event.touch {
      follow(motion, event.width)
    }
  }

  fn lift(event: PointerEvent) {
    is_tap = @pointers.lift(event) and @drag is not none
    @drag = none
    if not is_tap { return }
    at = sample_at(event)
    if @taps.is_double(event) {
      selection.select_segment_at(at)
    } else {
      selection.choose(:sample(at))
    }
  }

  fn abandon() {
    if @drag is some(drag) { selection.choose(drag.before) }
    @drag = none
  }

  fn press_key(event: KeyEvent) {
    if event.alt or event.ctrl or event.meta { return }
    match event.key {
      "ArrowLeft" => selection.nudge(-1, event.shift)
      "ArrowRight" => selection.nudge(1, event.shift)
      "Enter" => selection.select_segment()
      "Escape" if @drag is not none => abandon()
      else => return
    }

    event.prevent_default()
    event.stop_propagation()
  }

  <div
    id="stage"
    class="stage"
    role="application"
    tabindex="0"
    aria-label="Waveform from {@from} to {@to}"
    on.wheel.prevent={turn_wheel(event)}
    on.pointerdown={press(event)}
    on.pointermove={move(event)}
    on.pointerup={lift(event)}
    on.pointercancel={
      @pointers.cancel(event)
      abandon()
    }
    on.keydown={press_key(event)}
  >
    <lanes.Ruler shown={camera.shown}/>
    <lanes.Waveform shown={camera.shown} gain={camera.gain}/>
    <lanes.Phrases shown={camera.shown}/>
    <lanes.Levels shown={camera.shown}/>
    <Overlays/>
  </div>
}

view Overlays() {
  if readiness.measured.noise_source is :stretch(chosen) {
    <Over span={chosen} shown={camera.shown} class="stretch"><span>"Noise"</span></Over>
  }
  for i, mark in practice.marks key i {
    <Over span={mark.span} shown={camera.shown} class="finding kind-{mark.kind.name}">
      <Emblem kind={mark.kind}/>
    </Over>
  }
  if tour.current is some(found) and tour.place is some(index) {
    <Over
      span={found.span}
      shown={camera.shown}
      class="finding kind-{found.kind.name} {review.marked.at(index).name}"
    />
  }
  if selection.selected is some(selected) {
    <Over span={selected} shown={camera.shown} class="selection"/>
  }
  if selection.cursor is some(at) {
    <Over span={Span(at, at + 1)} shown={camera.shown} class="cursor"/>
  }
  if playback.playhead is some(at) {
    <Over span={Span(at, at + 1)} shown={camera.shown} class="playhead"/>
  }
}

fn position_of(event: PointerEvent) -> F64 {
  F64(camera.shown.start) + event.x / event.width * F64(camera.shown.size())
}

fn edge_at(event: PointerEvent) -> Size {
  position_of(event).round().to_int_clamped(camera.shown.start, camera.shown.end)
}

fn sample_at(event: PointerEvent) -> Size {
  position_of(event).floor().to_int_clamped(camera.shown.start, camera.shown.last())
}

// The wheel zooms. With Shift, or sideways on a trackpad, it scrolls through the recording.
fn turn_wheel(event: PointerEvent) {
  if event.shift or event.dx.abs() > event.dy.abs() {
    camera.pan((event.dx + event.dy) / event.width)
  } else {
    follow(gestures.wheel(event, always_zooms: true), event.width)
  }
}

fn follow(motion: Motion, width: F64) {
  camera.pan(-motion.dx / width)
  camera.zoom(motion.scale, motion.x / width)
}
