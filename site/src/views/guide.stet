// The field guide, which teaches what each fault looks like and what to do about it.
import ../checks/finding { Kind }
import ../picture/shapes { width }
import ../picture/specimens
import ./markers { Emblem }

pub table how_to_spot(kind: Kind) -> Str {
  :clipping => "A peak hits the dashed line and stays there. Up close, its samples sit in a dead level row."
  :flat_top => "A peak is cut level short of the dashed line. It clipped earlier on, and was then turned down."
  :click    => "A needle that stands alone, often in a pause. Up close, it’s a spike of a few samples, or a mouth click that rings for up to 20 ms."
  :seam     => "The hiss changes thickness or texture all at once. Raise the height, or look for a step in the room tone."
  :silence  => "The hiss stops, and leaves a perfectly straight line. No real room is ever that quiet."
}

table what_to_do(kind: Kind) -> Str {
  :clipping => "Ask for the line again with less gain. Turning it down won’t bring the peak back."
  :flat_top => "Look for the stage that overloaded, and go back to the audio from before it."
  :click    => "In a pause, replace it and its ringing with room tone. In a word, redraw those few samples."
  :seam     => "Match the two takes’ levels, and crossfade the join."
  :silence  => "Fill the hole with room tone from a pause nearby."
}

pub view Guide() {
  <section class="guide">
    <h2>"How to spot them by eye"</h2>
    <div class="entries">
      for kind in Kind.all {
        <article class="kind-{kind.name}">
          <Picture kind={kind}/>
          <h3><Emblem kind={kind}/>{kind.label}</h3>
          <p>{how_to_spot(kind)}</p>
          <p class="muted">{what_to_do(kind)}</p>
        </article>
      }
    </div>
  </section>
}

view Picture(kind: Kind) {
  live specimen = specimens.of(kind)

  <svg viewBox="0 -1250 {width} 2500" preserveAspectRatio="none" aria-hidden="true">
    <path class="limit" d="M0 -1000H{width}M0 1000H{width}"/>
    <path d={shapes.wave(@specimen, @specimen.whole(), 1).line}/>
  </svg>
}
