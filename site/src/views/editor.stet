// The waveform, with the controls above it and the readout below.
import ../state/session
import ./markers { Flags }
import ./overview { Overview }
import ./readout { Readout }
import ./stage { Stage }
import ./toolbar { Toolbar }

pub view Editor() {
  <section class="editor dark" aria-label="Editor">
    <Toolbar/>
    // The keys end any drag that was begun on the last recording.
    <Overview key={session.times_opened}/>
    <Flags/>
    <Stage key={session.times_opened}/>
    <Readout/>
  </section>
}
