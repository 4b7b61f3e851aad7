// The recording's main figures.
import ../audio/units
import ../checks/offset { Offset }
import ../sending/figures { Figures }
import ../sending/wording
import ../state/practice
import ../state/readiness
import ../state/session

pub view Summary() {
  live pauses = session.checked.timeline.spans_of(:pause).map(pause => pause.size())
  live phrases = session.checked.timeline.spans_of(:phrase).map(phrase => phrase.size())
  live silences =
    session.checked.findings.filter(found => found.kind == :silence).map(found => found.span.size())
  live overall = session.checked.recording.measure(session.whole)
  live shift = session.checked.offset()

  <dl class="summary">
    <Figure name="Length" value={units.timecode(session.whole.end, session.rate)}>
      {session.whole.size().with_noun("sample", "samples")}
    </Figure>
    <Figure name="Phrases" value={@phrases.size.with_commas()}>
      if not @phrases.is_empty() { "{units.length(@phrases.sum(), session.rate)} in all" }
    </Figure>
    <Figure name="Pauses" value={@pauses.size.with_commas()}>
      if @pauses.max() is some(longest) { "longest {units.length(longest, session.rate)}" }
    </Figure>
    <Figure name="Peak" value={units.level(@overall.peak_db())}>
      "RMS {units.level(@overall.rms_db())}"
    </Figure>
    <Noise figures={readiness.measured}/>
    if practice.is_hunting {
      <Figure name="Digital silence" value="?">"yours to find"</Figure>
    } else if @silences.is_empty() {
      <Figure name="Digital silence" value="None"/>
    } else {
      <Figure name="Digital silence" value={units.length(@silences.sum(), session.rate)}>
        "in {@silences.size.with_noun("place", "places")}"
      </Figure>
    }
  </dl>
  if @shift is some(found) { <OffsetNotice found={found}/> }
}

view Noise(figures: Figures) {
  <Figure
    name="Background noise"
    value={figures.noise.level().map(level => units.dbfs(level)) else "Unknown"}
  >
    if figures.noise is :unknown(lack) {
      {wording.lack(lack)}
    } else {
      "from {units.length(figures.room_tone.count, session.rate)} of pauses"
    }
    if wording.stretch(figures, session.rate) is some(stretch) { <div>"in {stretch}"</div> }
  </Figure>
}

view OffsetNotice(found: Offset) {
  <p class="alert warning" role="status">
    <span>
      <strong>"There’s a DC offset of {units.signed(found.mean)}."</strong>
      " Every figure includes it, so remove it and check again."
      match found.remainder {
        :unknown => ""
        :nothing => " Without it, there’s nothing else in the room tone."
        :noise(level) => " Without it, the background noise is {units.level(level)}."
      }
    </span>
  </p>
}

view Figure(name: Str, value: Str, children: view()) {
  <div>
    <dt>{name}</dt>
    <dd class="value">{value}</dd>
    <dd class="detail">children()</dd>
  </div>
}
