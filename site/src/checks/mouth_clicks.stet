// Finds mouth clicks, which are short sounds in a pause that stand far above all that's near them.
//
// Many spans around one click fit the rule. The shortest is its core, which runs from its first
// sample that's over a quarter of its peak to its last.
import ../audio/recording { Recording, block_size, samples_in }
import ../audio/span { Span, are_in_order, first_overlap }
import ../audio/timeline { Timeline }

const longest_ms = 20
const context_ms = 100
const times_higher = 4

// This is the first value above -60 dBFS.
const faintest_peak = 33

// A click of 20 ms can make up to four frames loud, and so be a phrase all by itself.
const longest_lone_phrase_ms = 40

// README.md's rule, with its own numbers.
pub spec fn is_mouth_click(recording: Recording, timeline: Timeline, sound: Span) -> Bool {
  is_clear_of_words(timeline, recording.rate, sound)
    and any top in sound.start..sound.end { stands_alone(recording, sound, top) }
}

spec fn is_clear_of_words(timeline: Timeline, rate: Int, sound: Span) -> Bool {
  every segment in timeline.segments {
    if segment.part == :phrase and segment.span.overlaps(sound) { segment.span.size() <= rate / 25 }
  }
}

// The sound lasts up to 20 ms, and the recording has 20 ms more to compare it with. Its top is
// above -60 dBFS, which is 32.8, and four times as high as anything else within 100 ms.
spec fn stands_alone(recording: Recording, sound: Span, top: Int) -> Bool {
  (samples, rate) = (recording.samples, recording.rate)
  sound.has(top)
    and sound.end <= samples.size
    and sound.size() <= rate / 50 <= samples.size - sound.size()
    and Int(samples[top]).abs() > 32
    and every at in max(0, sound.start - rate / 10)..min(sound.end + rate / 10, samples.size) {
      sound.has(at) or 4 * Int(samples[at]).abs() <= Int(samples[top]).abs()
    }
}

// `zone` is all that the click's 20 ms could cover. `body` is the part to list, and `ringing` is
// all that can be heard of it.
pub data MouthClick { zone: Span, body: Span, ringing: Span }

pub fn find(recording: Recording, timeline: Timeline) -> List<MouthClick> {
  longest_lone = samples_in(longest_lone_phrase_ms, recording.rate)
  words = timeline.spans_of(:phrase).filter(phrase => phrase.size() > longest_lone)
  cores(recording)
    .filter(core => first_overlap(core, words) is none)
    .map(core => click_at(recording, core))
}

// A click's peak is also that of its block, which the recording has already measured.
fn cores(recording: Recording) -> List<Span> {
  var found = List<Span>(), start = 0
  while start < recording.samples.size {
    block = Span(start, min(start + block_size, recording.samples.size))
    if core_peaking_in(recording, block) is some(core) and found.last() != core { found.push(core) }
    start = block.end
  }

  found
}

fn core_peaking_in(recording: Recording, block: Span) -> Span? {
  peak = peak_of(recording, block.start, block.end)
  if peak < faintest_peak { return none }

  longest = samples_in(longest_ms, recording.rate)
  core = part_above(recording.samples, widened(recording, block, longest), peak / times_higher)
  if not (core.size() <= longest <= recording.samples.size - core.size()) { return none }

  context = widened(recording, core, samples_in(context_ms, recording.rate))
  rest =
    max(peak_of(recording, context.start, core.start), peak_of(recording, core.end, context.end))
  if rest * times_higher <= peak and peak_of(recording, core.start, core.end) == peak {
    core
  } else {
    none
  }
}

fn click_at(recording: Recording, core: Span) -> MouthClick {
  longest = samples_in(longest_ms, recording.rate)
  context = widened(recording, core, samples_in(context_ms, recording.rate))

  // The two ends of the context show how high the room is, and hiss never reaches twice that.
  floor = 2 * max(
    peak_of(recording, context.start, min(context.start + longest, core.start)),
    peak_of(recording, max(context.end - longest, core.end), context.end),
  )

  // Unless it's a mere spike, which is over in 0.5 ms, a sound rings on below that floor.
  audible = part_above(recording.samples, context, floor)
  is_spike = audible.size() <= recording.rate / 2000
  MouthClick {
    zone: Span(max(0, core.end - longest), min(core.start + longest, recording.samples.size)),
    body: part_above(recording.samples, core, floor),
    ringing: if is_spike { audible } else { widened(recording, audible, longest) },
  }
}

// From a span's first sample that's higher than a level to its last. There has to be one.
fn part_above(samples: [i16], span: Span, level: Int) -> Span {
  var first = span.start, last = span.last()
  while Int(samples[first]).abs() <= level { first += 1 }
  while Int(samples[last]).abs() <= level { last -= 1 }

  Span(first, last + 1)
}

fn peak_of(recording: Recording, start: Size, end: Size) -> Int {
  if start < end { recording.measure(Span(start, end)).peak() } else { 0 }
}

fn widened(recording: Recording, span: Span, by: Size) -> Span {
  Span(max(0, span.start - by), min(span.end + by, recording.samples.size))
}
