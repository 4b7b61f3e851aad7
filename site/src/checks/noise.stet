// Picks out the room tone, which is the part of the pauses where background noise can be measured.
import ../audio/measure { Measure, square, value }
import ../audio/recording { Recording, samples_in }
import ../audio/span { Span, are_in_order, count_covered, is_covered, overlaps_add_up, size_within }
import ./runs { is_run }

// What a gate lets through at the end of a word is shorter than this.
const shortest_gated_tone_ms = 300

pub spec fn is_silent(recording: Recording, at: Int) -> Bool {
  opaque
  any run: Span { is_run(recording.samples, :at_zero, run) and run.has(at) }
}

// Whether more of a pause's samples are digital silence than are clear.
spec fn is_gated(pause: Span, clear: [Span], recording: Recording) -> Bool {
  range_list(pause.start, pause.end).count(at => is_silent(recording, at))
    > count_covered(clear, pause.start, pause.end)
}

spec fn is_scrap(stretch: Span, clear: [Span], recording: Recording, pauses: [Span]) -> Bool {
  stretch.size() < recording.rate * 3 / 10
    and (2 * pauses.count(pause => is_gated(pause, clear, recording)) > pauses.size
      or any pause in pauses {
        pause.contains(stretch) and is_gated(pause, clear, recording)
      })
}

pub spec fn lacks_just_the_scraps(
  tones: [Span],
  clear: [Span],
  recording: Recording,
  pauses: [Span],
) -> Bool {
  opaque
  every stretch: Span {
    tones.has(stretch) == (clear.has(stretch) and not is_scrap(stretch, clear, recording, pauses))
  }
}

// A gate silences the room, and lets through only scraps, such as the ends of words. So in a gated
// pause, or anywhere if most pauses are gated, a stretch is room tone only if it's long.
pub fn without_scraps(
  clear: [Span],
  recording: Recording,
  pauses: [Span],
  silences: [Span],
) -> List<Span> {
  proved require are_in_order(clear) and are_in_order(silences)
  proved require every at: Int { is_covered(silences, at) == is_silent(recording, at) }
  claim lacks_just_the_scraps(result, clear, recording, pauses)
  claim every tone in result { clear.has(tone) }
  claim are_in_order(result)

  prove every pause in pauses {
    count_covered(silences, pause.start, pause.end)
      == range_list(pause.start, pause.end).count(at => is_silent(recording, at))
  }

  gated = pauses.filter(pause => size_within(pause, silences) > size_within(pause, clear))
  prove gated == pauses.filter(pause => is_gated(pause, clear, recording))
  is_all_gated = 2 * gated.size > pauses.size
  shortest = samples_in(shortest_gated_tone_ms, recording.rate)
  var kept = List<Span>()
  for i, stretch in clear {
    invariant every done: Span {
      kept.has(done) == (clear[..i].has(done) and not is_scrap(done, clear, recording, pauses))
    }

    is_dropped =
      stretch.size() < shortest and (is_all_gated or gated.any(pause => pause.contains(stretch)))
    prove is_dropped == is_scrap(stretch, clear, recording, pauses)
    if not is_dropped { kept.push(stretch) }
  }

  kept
}

// The measure of all the room tone together.
pub fn measure(recording: Recording, tones: [Span]) -> Measure {
  proved require every tone in tones { tone.end <= recording.samples.size }
  claim result.count == tones.sum(tone => tone.size())
  claim result.sum == tones.sum(tone => recording.samples[tone.start..tone.end].sum(value))
  claim result.energy == tones.sum(tone => recording.samples[tone.start..tone.end].sum(square))

  var total = Measure {}
  for tone in tones { total = total.plus(recording.measure(tone)) }

  total
}

// The sum of the squares of the samples from `start` up to `end` that some spans cover.
pub spec fn energy_covered(samples: [i16], spans: [Span], start: Int, end: Int) -> Int {
  range_list(start, end).sum(at => if is_covered(spans, at) and samples.get(at) is some(sample) {
    square(sample)
  } else {
    0
  })
}

// The measure of the room tone that's in a span, which may cut through some of it.
pub fn measure_in(recording: Recording, tones: [Span], span: Span) -> Measure {
  proved require are_in_order(tones) and every tone in tones { tone.end <= recording.samples.size }
  claim result.count == count_covered(tones, span.start, span.end)
  claim result.energy == energy_covered(recording.samples, tones, span.start, span.end)

  own = tones.filter_map(tone => tone.within(span))
  prove every at in span.start..span.end { is_covered(tones, at) == is_covered(own, at) }
  proof overlaps_add_up(own, span)
  prove count_covered(tones, span.start, span.end) == own.sum(tone => tone.size())
  proof energies_add_up(recording.samples, own, span)
  measure(recording, own)
}

proof fn energies_add_up(samples: [i16], tones: [Span], pause: Span) {
  require are_in_order(tones)
    and every tone in tones { pause.contains(tone) and tone.end <= samples.size }
  claim energy_covered(samples, tones, pause.start, pause.end)
    == tones.sum(tone => samples[tone.start..tone.end].sum(square))

  if tones.size > 0 {
    energies_add_up(samples, tones[..tones.size - 1], pause)
    last_adds_its_energy(samples, tones, tones[tones.size - 1], pause.start, pause.end)
  }
}

proof fn last_adds_its_energy(samples: [i16], tones: [Span], last: Span, start: Int, end: Int) {
  require are_in_order(tones) and tones.last() == last and last.end <= samples.size
  require start <= last.start and start <= end
  decreases end - start
  claim energy_covered(samples, tones, start, end)
    == energy_covered(samples, tones[..tones.size - 1], start, end)
      + samples[last.start..max(last.start, min(end, last.end))].sum(square)

  if start < end { last_adds_its_energy(samples, tones, last, start, end - 1) }
}
