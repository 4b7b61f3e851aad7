import icons { Icon }
import ../audio/units
import ../state/camera
import ../state/commands { Command }
import ../state/playback
import ../state/selection
import ../state/session

pub view Toolbar() {
  <div class="toolbar">
    <button class="small play" on.click={commands.run(:play)}>
      if playback.playhead is none {
        <Icon name={icons.play}/>"Play"
      } else {
        <Icon name={icons.square}/>"Stop"
      }
    </button>
    <div class="group">
      <Tool command={:zoom_out}><Icon name={icons.zoom_out}/></Tool>
      <Tool command={:zoom_in}><Icon name={icons.zoom_in}/></Tool>
      <Tool command={:show_all}><Icon name={icons.unfold_horizontal}/></Tool>
      <Tool command={:show_selection}><Icon name={icons.scan_search}/></Tool>
      <span class="in-view">"{amount_in_view()} in view"</span>
    </div>
    <label>
      <input
        type="checkbox"
        role="switch"
        checked={selection.snaps}
        on.change={commands.run(:snap)}
      />
      {Command.snap.label}
    </label>
    <div class="group">
      <span class="wide-only" aria-hidden="true">"Height"</span>
      <div class="segmented" role="group" aria-label="Height">
        for gain in camera.gains {
          <button class="small" aria-pressed={camera.gain == gain} on.click={camera.magnify(gain)}>
            "×{gain}"
          </button>
        }
      </div>
    </div>
  </div>
}

fn amount_in_view() -> Text {
  size = camera.shown.size()
  if size < 1000 { size.with_noun("sample", "samples") } else { units.length(size, session.rate) }
}

// A button with an icon, and a tooltip that gives its key.
pub view Tool(command: Command, children: view()) {
  <button
    class="ghost icon small"
    aria-label={command.label}
    data-tip={command.label}
    data-tip-keys={if command.keys == "plus" { "+" } else { command.keys.upper_ascii() }}
    disabled={not commands.can_run(command)}
    on.click={commands.run(command)}
  >
    children()
  </button>
}

// A button that's there only while its command can be run.
pub view Offer(command: Command) {
  if commands.can_run(command) {
    <button class="small" on.click={commands.run(command)}>{command.label}</button>
  }
}
