import widgets/dialog
import ../state/session
import ../studio/narration { Difficulty, Length, Order }

// These are remembered for the next take.
var length = Length.page
var difficulty = Difficulty.obvious

pub view PracticeDialog(on.close) {
  var number: Int? = 1000 + Random.below(9000)

  fn submit() {
    chosen = @number else return
    on.close()
    session.open(:practice(Order { number: chosen, length: @length, difficulty: @difficulty }))
  }

  <dialog.Dialog aria-label="Practice on a new take" on.close={on.close()}>
    <form on.submit={submit()}>
      <h2>"Practice on a new take"</h2>
      <p class="muted">
        "You get a fresh recording with faults hidden in it. Mark the ones that you can see, and then find out how you did."
      </p>
      <label>
        "Length"
        <select value={edit @length}>
          for choice in Length.all {
            <option value={choice.name}>"{choice.label}, {choice.faults} faults"</option>
          }
        </select>
      </label>
      <label>
        "Faults"
        <select value={edit @difficulty}>
          for choice in Difficulty.all { <option value={choice.name}>{choice.label}</option> }
        </select>
      </label>
      <label>
        "Take number"
        <input aria-label="Take number" inputmode="numeric" required value={edit @number}/>
        <small>"The same number and choices give the same take, so a class can share one."</small>
      </label>
      <footer>
        <button type="button" on.click={on.close()}>"Cancel"</button>
        <button class="primary">"Start"</button>
      </footer>
    </form>
  </dialog.Dialog>
}
