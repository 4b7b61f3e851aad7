// What the toolbar and the keyboard can do. One table feeds the buttons, the keys and the help.
import page
import widgets/shortcuts
import ../picture/shapes
import ./camera
import ./playback
import ./practice
import ./readiness
import ./review
import ./selection
import ./tour

pub table Command  | label: Str                    | keys: Str {
  play             | "Play or stop"                | "space"
  zoom_in          | "Zoom in"                     | "plus"
  zoom_out         | "Zoom out"                    | "-"
  show_all         | "Show all"                    | "0"
  show_selection   | "Zoom to the selection"       | "z"
  deselect         | "Clear the selection"         | "escape"
  snap             | "Snap to zero crossings"      | "s"
  next_finding     | "Next finding"                | "n"
  previous_finding | "Previous finding"            | "p"
  accept           | "Accept the finding"          | "a"
  reopen           | "Reopen the finding"          | "r"
  accept_selected  | "Accept all in the selection" | "shift+a"
  reopen_selected  | "Reopen all in the selection" | "shift+r"
  take_noise       | "Take the noise from here"    | "t"
  use_whole        | "Use the whole recording"     | "w"
  pan_back         | "Scroll back"                 | ","
  pan_on           | "Scroll forward"              | "."
  magnify          | "Change the height"           | "h"
}

pub fn listed() -> List<shortcuts.Command<Command>> {
  Command.all.map(command => shortcuts.Command {
    id: command,
    label: command.label,
    keys: command.keys,
  })
}

pub fn can_run(command: Command) -> Bool {
  match command {
    :zoom_in => camera.can_zoom_in
    :zoom_out | :pan_back | :pan_on => camera.can_zoom_out
    :show_all => camera.can_zoom_out or camera.gain > 1
    :show_selection => selection.selected is not none
    :next_finding | :previous_finding => not tour.findings.is_empty()
    :accept | :reopen => tour.current is not none
    :accept_selected => review.count_selected(:open) > 0
    :reopen_selected => review.count_selected(:accepted) > 0
    :take_noise => selection.selected is not none and not practice.is_hunting
    :use_whole => readiness.measured.noise_source != :whole_recording
    :play | :deselect | :snap | :magnify => true
  }
}

pub fn run(command: Command) {
  match command {
    :play => playback.toggle()
    :zoom_in => camera.zoom(2.0, zoom_point())
    :zoom_out => camera.zoom(0.5, zoom_point())
    :show_selection => if selection.selected is some(selected) { camera.glide_to(selected) }
    :deselect => selection.choose(:nothing)
    :next_finding => tour.step(1)
    :previous_finding => tour.step(-1)
    :accept => if tour.place is some(index) { review.set(index, :accepted) }
    :reopen => if tour.place is some(index) { review.set(index, :open) }
    :accept_selected => review.set_selected(:accepted)
    :reopen_selected => review.set_selected(:open)
    :take_noise => readiness.take_noise_from_selection()
    :use_whole => readiness.use_whole_recording()
    :snap => selection.toggle_snapping()
    :show_all => camera.show_all()
    :pan_back => camera.pan(-0.5)
    :pan_on => camera.pan(0.5)
    :magnify => camera.magnify(camera.gains.first_where(gain => gain > camera.gain) else 1)
  }
}

// Zooming holds the cursor in place if it's in view, and otherwise the middle.
fn zoom_point() -> F64 {
  if selection.cursor is some(at) and camera.shown.has(at) {
    return shapes.across(F64(at) + 0.5, camera.shown)
  }

  0.5
}

var listener = shortcuts.Listener()

pub fn press(event: KeyEvent) {
  // Space is left to any control that it would press.
  if event.key == " " and page.exists(":is(button, input):focus") { return }

  // On many keyboards "+" takes Shift, and shares its key with "=".
  also = ["shift+plus", "="].map(keys => shortcuts.Command { id: Command.zoom_in, label: "", keys })
  if @listener.press(event, listed() + also) is some(command) and can_run(command) { run(command) }
}
