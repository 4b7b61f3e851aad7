import icons { Icon }
import widgets/toasts
import widgets/tooltips
import ./state/commands
import ./state/session
import ./views/editor { Editor }
import ./views/panel { Panel }
import ./views/paste_dialog { PasteDialog }
import ./views/summary { Summary }

type Dialog = paste

var open_dialog: Dialog? = none

view Page() {
  <div class="app" on.keydown={commands.press(event)}>
    <header class="masthead">
      <Icon name={icons.audio_waveform}/>
      <hgroup>
        <h1>"Narration Waveform Checker"</h1>
        <p>"{session.title} · {session.rate.with_commas()} Hz"</p>
      </hgroup>
      <div class="row">
        <button on.click={@open_dialog = :paste}>
          <Icon name={icons.clipboard_paste}/>"Paste samples"
        </button>
      </div>
    </header>
    <main class="bench">
      <div class="desk">
        <Summary/>
        <Editor/>
      </div>
      <Panel key={session.times_opened}/>
    </main>
    <toasts.ToastList/>
    <tooltips.Tooltips/>
    match @open_dialog {
      some(:paste) => <PasteDialog on.close={@open_dialog = none}/>
      none => {}
    }
  </div>
}
