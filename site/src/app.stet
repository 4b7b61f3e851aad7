import icons { Icon }
import ./state/session
import ./views/editor { Editor }
import ./views/summary { Summary }

view Page() {
  <div class="app">
    <header class="masthead">
      <Icon name={icons.audio_waveform}/>
      <hgroup>
        <h1>"Narration Waveform Checker"</h1>
        <p>"{session.title} · {session.rate.with_commas()} Hz"</p>
      </hgroup>
    </header>
    <main class="bench">
      <div class="desk">
        <Summary/>
        <Editor/>
      </div>
    </main>
  </div>
}
