// Picks out the room tone, which is the part of the pauses where background noise can be measured.
import ../audio/measure { Measure, square }
import ../audio/recording { Recording }
import ../audio/span { Span, are_in_order, is_covered, size_within }

// Whether a sample is in a pause, and at least `margin` samples from both of its ends.
pub spec fn is_well_inside(pauses: [Span], margin: Int, at: Int) -> Bool {
  any pause in pauses { pause.start + margin <= at < pause.end - margin }
}

// The pauses without the faults in them, and without a margin where speech fades in or out. The
// faults may overlap each other.
pub fn room_tone(pauses: [Span], faults: [Span], margin: Size) -> List<Span> {
  claim every tone in result {
    any pause in pauses { pause.contains(tone) }
  }

  claim every tone in result {
    every fault in faults { not tone.overlaps(fault) }
  }

  claim every at: Int {
    if is_well_inside(pauses, margin, at) { is_covered(faults, at) or is_covered(result, at) }
  }

  claim if are_in_order(pauses) { are_in_order(result) }

  holes = faults.sorted_by(fault => fault.start)
  var tones = List<Span>()
  for pause in pauses {
    if pause.size() > 2 * margin {
      tones += without(Span(pause.start + margin, pause.end - margin), holes)
    }
  }

  tones
}

fn without(span: Span, holes: [Span]) -> List<Span> {
  proved require every later in 0..holes.size {
    every earlier in 0..later { holes[earlier].start <= holes[later].start }
  }

  claim every piece in result { span.contains(piece) }
  claim every piece in result {
    every hole in holes { not piece.overlaps(hole) }
  }

  claim every at in span.start..span.end { is_covered(holes, at) or is_covered(result, at) }
  claim are_in_order(result)

  var pieces = List<Span>()
  var start = span.start
  for hole in holes {
    if hole.start >= span.end { break }
    if start < hole.start { pieces.push(Span(start, hole.start)) }
    start = max(start, hole.end)
  }

  if start < span.end { pieces.push(Span(start, span.end)) }
  pieces
}

// A gate silences the room, and lets through only scraps, such as the ends of words. So in a gated
// pause, or anywhere if most pauses are gated, a stretch is room tone only if it's long.
pub fn without_scraps(
  tones: [Span],
  pauses: [Span],
  silences: [Span],
  shortest: Size,
) -> List<Span> {
  proved require are_in_order(tones) and are_in_order(silences)
  claim every tone in result { tones.has(tone) }
  claim every tone in tones {
    if tone.size() >= shortest { result.has(tone) }
  }

  claim are_in_order(result)

  gated = pauses.filter(pause => size_within(pause, silences) > size_within(pause, tones))
  is_all_gated = 2 * gated.size > pauses.size
  var kept = List<Span>()
  for tone in tones {
    is_scrap = tone.size() < shortest and (is_all_gated or gated.any(pause => pause.contains(tone)))
    if not is_scrap { kept.push(tone) }
  }

  kept
}

// The measure of all the room tone together.
pub fn measure(recording: Recording, tones: [Span]) -> Measure {
  proved require every tone in tones { tone.end <= recording.samples.size }
  claim result.count == tones.sum(tone => tone.size())
  claim result.energy == tones.sum(tone => recording.samples[tone.start..tone.end].sum(square))

  var total = Measure {}
  for tone in tones { total = total.plus(recording.measure(tone)) }

  total
}
