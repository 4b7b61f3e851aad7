// The verdict, under the summary.
import ../sending/verdict { Verdict }
import ../sending/wording
import ../state/session
import ./toolbar { Offer }

pub view Banner(verdict: Verdict) {
  <div class="verdict" class.ready={verdict.is_ready()}>
    <div role="status">
      <p><strong>{verdict.headline()}</strong>" {wording.tally(verdict)}"</p>
      for caveat in wording.caveats(verdict, session.rate) { <p>{caveat}</p> }
      if wording.gain_advice(verdict) is some(advice) { <p>{advice}</p> }
    </div>
    <Offer command={:use_whole}/>
    <button class="small" on.click={Window.scroll_into_view("checklist")}>"See the lines"</button>
  </div>
}
