import widgets/dialog
import ../audio/recording { Rate, Recording }
import ../files/pasted
import ../state/session

// These outlast the dialog, so that closing it by mistake loses nothing.
var text = ""
var rate: Rate? = 44_100

pub view PasteDialog(on.close) {
  var problem = ""

  fn submit() {
    known_rate = @rate else return
    samples = pasted.read(@text) catch refusal {
      @problem = refusal.reason
      return
    }

    session.open("Pasted samples", Recording(known_rate, samples))
    on.close()
  }

  <dialog.Dialog aria-label="Check your own samples" on.close={on.close()}>
    <form on.submit={submit()}>
      <h2>"Check your own samples"</h2>
      <label>
        "Samples"
        <textarea
          aria-label="Samples"
          spellcheck="false"
          placeholder="0, 0.42, 0.87, 1, 1, 1, 0.79, 0.31, -0.2 …"
          value={edit @text}
          on.input={@problem = ""}
        ></textarea>
        <small>
          "One channel, as decimals from −1 to 1 or as 16-bit whole numbers. "
          "Separate them with commas, spaces or new lines."
        </small>
      </label>
      <label>"Sample rate in Hz" <input inputmode="numeric" required value={edit @rate}/></label>
      if not @problem.is_empty() { <p class="alert danger" role="alert">{@problem}</p> }
      <footer>
        <button type="button" on.click={on.close()}>"Cancel"</button>
        <button class="primary">"Check samples"</button>
      </footer>
    </form>
  </dialog.Dialog>
}
