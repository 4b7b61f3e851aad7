// The waveform, with the controls above it and the readout below.
import ../state/session
import ./lanes

pub view Editor() {
  <section class="editor dark" aria-label="Editor">
    <lanes.Ruler shown={session.whole}/>
    <lanes.Waveform shown={session.whole} gain={1}/>
    <lanes.Phrases shown={session.whole}/>
    <lanes.Levels shown={session.whole}/>
  </section>
}
