// The page's title, and the ways to get another recording.
import icons { Icon }
import uploads
import ../state/opening
import ../state/session
import ./help { Help }
import ./paste_dialog { PasteDialog }
import ./practice_dialog { PracticeDialog }

type Dialog = help | paste | practice

pub view Masthead() {
  var open: Dialog? = none

  <header class="masthead">
    <Icon name={icons.audio_waveform}/>
    <hgroup>
      <h1>"Narration Waveform Checker"</h1>
      <p role="status">
        if session.open.running or opening.open_first.running {
          <span class="spinner"></span>
          " Getting the recording ready…"
        } else {
          "{session.title} · {session.rate.with_commas()} Hz"
        }
      </p>
    </hgroup>
    <div class="row">
      <button class="ghost wide-only" on.click={@open = :help}>
        <Icon name={icons.keyboard}/>"Keys"
      </button>
      <button on.click={@open = :paste}><Icon name={icons.clipboard_paste}/>"Paste samples"</button>
      <uploads.FileButton accept=".wav" multiple={false} on.files={opening.open_first(value)}>
        <Icon name={icons.folder_open}/>"Open WAV"
      </uploads.FileButton>
      <button class="primary" on.click={@open = :practice}>
        <Icon name={icons.scan_eye}/>"Practice"
      </button>
    </div>
  </header>
  match @open {
    some(:help) => <Help on.close={@open = none}/>
    some(:paste) => <PasteDialog on.close={@open = none}/>
    some(:practice) => <PracticeDialog on.close={@open = none}/>
    none => {}
  }
}
