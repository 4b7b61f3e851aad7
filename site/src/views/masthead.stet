// The page's title, and the ways to get another recording.
import icons { Icon }
import uploads
import ../state/opening
import ../state/session
import ./paste_dialog { PasteDialog }
import ./practice_dialog { PracticeDialog }

pub view Masthead() {
  var is_pasting = false
  var is_ordering = false

  <header class="masthead">
    <Icon name={icons.audio_waveform}/>
    <hgroup>
      <h1>"Narration Waveform Checker"</h1>
      <p role="status">
        if session.open.running or opening.open_first.running {
          <span class="spinner"></span>
          " Getting the recording ready…"
        } else {
          "{session.title} · {session.rate.with_commas()} Hz"
        }
      </p>
    </hgroup>
    <div class="row">
      <button on.click={@is_pasting = true}><Icon name={icons.clipboard_paste}/>"Paste samples"</button>
      <uploads.FileButton accept=".wav" multiple={false} on.files={opening.open_first(value)}>
        <Icon name={icons.folder_open}/>"Open WAV"
      </uploads.FileButton>
      <button class="primary" on.click={@is_ordering = true}><Icon name={icons.scan_eye}/>"Practice"</button>
    </div>
  </header>
  if @is_ordering { <PracticeDialog on.close={@is_ordering = false}/> }
  if @is_pasting { <PasteDialog on.close={@is_pasting = false}/> }
}
