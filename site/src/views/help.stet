import widgets/dialog
import widgets/shortcuts
import ../state/commands

pub view Help(on.close) {
  <dialog.Dialog aria-label="Keys and gestures" on.close={on.close()}>
    <div class="stack">
      <div class="row">
        <h2>"Keys and gestures"</h2>
        <button class="end" on.click={on.close()}>"Close"</button>
      </div>
      <p class="muted">
        "The wheel or a pinch zooms. To move along, drag the overview, or hold Shift and scroll. "
        "On the waveform, the arrow keys move the cursor, and select if you hold Shift. "
        "Enter, or a double click, selects a whole phrase or pause."
      </p>
      <shortcuts.Sheet commands={commands.listed()}/>
    </div>
  </dialog.Dialog>
}
