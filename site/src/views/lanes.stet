// The strips that are stacked in the editor. They all show the same span of the recording.
import ../audio/measure { decibels, full_scale }
import ../audio/span { Span }
import ../audio/units
import ../picture/ruler
import ../picture/shapes { across, level_depth, width }
import ../state/session

// A box that lies over a span of samples, as far as that's in view.
pub view Over(span: Span, shown: Span, children: view(), ...div) {
  part = span.within(shown) else return
  left = 100.0 * across(F64(part.start), shown)
  size = 100.0 * F64(part.size()) / F64(shown.size())
  <div class="over" style.left="{left.round_to(3)}%" style.width="{size.round_to(3)}%" ...>
    children()
  </div>
}

pub view Ruler(shown: Span) {
  <div class="ruler" aria-hidden="true">
    for tick in ruler.ticks(shown, session.rate) {
      <span class.odd={tick.number % 2 == 1} style.left="{100.0 * tick.across}%">{tick.label}</span>
    }
  </div>
}

pub view Waveform(shown: Span, gain: Int) {
  live wave = shapes.wave(session.checked.recording, shown, gain)

  <div class="waveform" class.magnified={gain > 1}>
    <svg viewBox="0 -1100 {width} 2200" preserveAspectRatio="none" aria-hidden="true">
      <path class="grid" d="M0 -500H{width}M0 0H{width}M0 500H{width}"/>
      <path class="grid" class.full-scale={gain == 1} d="M0 -1000H{width}M0 1000H{width}"/>
      <path class="outline" d={@wave.outline}/>
      <path class="body" d={@wave.body}/>
      <path class="stems" d={@wave.stems}/>
      <path class="line" d={@wave.line}/>
      <path class="dots" d={@wave.dots}/>
    </svg>
    <span class="scale top">{units.level(decibels(full_scale / F64(gain)))}</span>
    <span class="scale half">{units.level(decibels(full_scale / F64(2 * gain)))}</span>
  </div>
}

pub view Phrases(shown: Span) {
  <div class="phrases" aria-hidden="true">
    for i, segment in session.checked.timeline.segments key i {
      if not segment.span.overlaps(shown) { continue }
      <Over span={segment.span} shown={shown} class="segment {segment.part.name}">
        <span>
          match segment.part {
            :phrase => {
              <span class="word">"Phrase "</span>
              "{i / 2 + 1}"
            }
            :pause => {
              <span class="word">"Pause "</span>
              {units.length(segment.span.size(), session.rate)}
            }
          }
        </span>
      </Over>
    }
  </div>
}

pub view Levels(shown: Span) {
  <div class="levels">
    <svg viewBox="0 0 {width} {level_depth}" preserveAspectRatio="none" aria-hidden="true">
      <path class="level" d={shapes.levels(session.checked.recording, [session.whole], shown)}/>
      <path
        class="room-tone"
        d={shapes.levels(session.checked.recording, session.checked.room_tone, shown)}
      />
      <path class="grid" d="M0 20H{width}M0 40H{width}M0 60H{width}M0 80H{width}"/>
    </svg>
    for depth in [20, 40, 60, 80] {
      <span class="scale" style.top="{100 * depth / level_depth}%">"−{depth}"</span>
    }
  </div>
}
