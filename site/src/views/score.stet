// How a round of practice went.
import ../audio/units
import ../state/session
import ../state/tour
import ../studio/exercise { Exercise, Grade }
import ../studio/narration { Fault }
import ./markers { Emblem }

table tone_of(grade: Grade) -> Literal {
  :spotted  => "success"
  :misnamed => "warning"
  :missed   => "danger"
}

pub view Score(round: Exercise) {
  live wrong = round.wrong_marks().sorted_by(mark => mark.span.start)

  <div class="score">
    <h2>"You spotted {round.score()} of {round.faults.size}"</h2>
    <p class="muted">
      if round.score() == round.faults.size and @wrong.is_empty() {
        "That’s every fault, with no wrong marks."
      } else {
        "Pick a line to see what was there."
      }
    </p>
    <ul>
      for i, fault in round.faults key i {
        grade = round.grade(fault)
        <Line place={fault} tone={tone_of(grade)} outcome={grade.label}/>
      }
    </ul>
    if not @wrong.is_empty() {
      <h3>{@wrong.size.with_noun("wrong mark", "wrong marks")}</h3>
      <ul>
        for i, mark in @wrong key i { <Line place={mark} tone="warning" outcome="Not there"/> }
      </ul>
    }
  </div>
}

view Line(place: Fault, tone: Literal, outcome: Str) {
  <li>
    <button class="plain" on.click={tour.look_at(place.span, place.kind)}>
      <span class="digits">"{units.timecode(place.span.start, session.rate)} "</span>
      <Emblem kind={place.kind}/>
      "{place.kind.label} "
      <span class="badge end {tone}">{outcome}</span>
    </button>
  </li>
}
