// What the toolbar and the keyboard can do. One table feeds the buttons, the keys and the help.
import widgets/shortcuts
import ./camera

pub table Command | label: Str          | keys: Str {
  zoom_in         | "Zoom in"           | "plus"
  zoom_out        | "Zoom out"          | "-"
  show_all        | "Show all"          | "0"
  pan_back        | "Scroll back"       | ","
  pan_on          | "Scroll forward"    | "."
  magnify         | "Change the height" | "h"
}

pub fn listed() -> List<shortcuts.Command<Command>> {
  Command.all.map(command => shortcuts.Command {
    id: command,
    label: command.label,
    keys: command.keys,
  })
}

pub fn can_run(command: Command) -> Bool {
  match command {
    :zoom_in => camera.can_zoom_in
    :zoom_out | :pan_back | :pan_on => camera.can_zoom_out
    :show_all => camera.can_zoom_out or camera.gain > 1
    :magnify => true
  }
}

pub fn run(command: Command) {
  match command {
    :zoom_in => camera.zoom(2.0, 0.5)
    :zoom_out => camera.zoom(0.5, 0.5)
    :show_all => camera.show_all()
    :pan_back => camera.pan(-0.5)
    :pan_on => camera.pan(0.5)
    :magnify => camera.magnify(camera.gains.first_where(gain => gain > camera.gain) else 1)
  }
}

var listener = shortcuts.Listener()

pub fn press(event: KeyEvent) {
  // On many keyboards "+" takes Shift, and shares its key with "=".
  also = ["shift+plus", "="].map(keys => shortcuts.Command { id: Command.zoom_in, label: "", keys })
  if @listener.press(event, listed() + also) is some(command) and can_run(command) { run(command) }
}
