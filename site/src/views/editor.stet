// The waveform, with the controls above it and the readout below.
import ./overview { Overview }
import ./stage { Stage }
import ./toolbar { Toolbar }

pub view Editor() {
  <section class="editor dark" aria-label="Editor">
    <Toolbar/>
    <Overview/>
    <Stage/>
  </section>
}
