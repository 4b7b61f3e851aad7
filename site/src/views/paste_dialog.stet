import widgets/dialog
import ../audio/recording { Rate, Recording }
import ../files/pasted
import ../state/session

// A few seconds of samples are megabytes of text, which would freeze a text field.
const longest_shown = 50_000

// These outlast the dialog, so that closing it by mistake loses nothing.
var text = ""
var rate: Rate? = 44_100
var problem = ""

pub view PasteDialog(on.close) {
  fn submit() {
    known_rate = @rate else return
    samples = pasted.read(@text) catch refusal {
      @problem = refusal.reason
      return
    }

    on.close()
    session.open(:pasted(Recording(known_rate, samples)))
  }

  <dialog.Dialog aria-label="Check your own samples" on.close={on.close()}>
    <form on.submit={submit()}>
      <h2>"Check your own samples"</h2>
      if @text.size > longest_shown {
        <p class="alert row">
          "{@text.char_count().with_commas()} characters are pasted, which is too many to show."
          <button type="button" class="small" on.click={clear()}>"Clear"</button>
        </p>
      } else {
        <SamplesField/>
      }
      <label>
        "Sample rate in Hz" <input id="rate" inputmode="numeric" required value={edit @rate}/>
      </label>
      if not @problem.is_empty() { <p class="alert danger" role="alert">{@problem}</p> }
      <footer>
        <button type="button" on.click={on.close()}>"Cancel"</button>
        <button class="primary">"Check samples"</button>
      </footer>
    </form>
  </dialog.Dialog>
}

view SamplesField() {
  <label>
    "Samples"
    <textarea
      aria-label="Samples"
      autofocus
      spellcheck="false"
      placeholder="0, 0.42, 0.87, 1, 1, 1, 0.79, 0.31, -0.2 …"
      value={edit @text}
      on.input={@problem = ""}
      on.paste={take_long_paste(event)}
    ></textarea>
    <small>
      "One channel, as decimals from −1 to 1 or as 16-bit whole numbers. "
      "Separate them with commas, spaces or new lines."
    </small>
  </label>
}

fn take_long_paste(event: TextEvent) {
  if event.text.size <= longest_shown { return }
  event.prevent_default()
  (start, end) = event.selection else (0, @text.size)
  @text = @text[..start] + event.text + @text[end..]
  @problem = ""
  Window.focus("rate")
}

fn clear() {
  @text = ""
  @problem = ""
}
