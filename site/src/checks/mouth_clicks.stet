// Finds mouth clicks, which are short sounds outside the speech that stand far above all near them.
//
// Many spans around one click fit the rule. The shortest is its core, which runs from its first
// sample that's over a quarter of its peak to its last.
import ../audio/recording { Recording, block_size, samples_in }
import ../audio/span { Span, are_in_order, first_overlap }

const longest_ms = 20
const context_ms = 100
const times_higher = 4

// This is the first value above -60 dBFS.
const faintest_peak = 33

// README.md's rule, with its own numbers.
pub spec fn is_mouth_click(recording: Recording, speech: [Span], sound: Span) -> Bool {
  is_clear_of_words(speech, sound)
    and any top in sound.start..sound.end { stands_alone(recording, sound, top) }
}

spec fn is_clear_of_words(speech: [Span], sound: Span) -> Bool {
  every spoken in speech { not spoken.overlaps(sound) }
}

// The sound lasts up to 20 ms, and the recording has 20 ms more to compare it with. It peaks at
// `top`, which is above -60 dBFS, or 32.8, and four times as high as anything else within 100 ms.
spec fn stands_alone(recording: Recording, sound: Span, top: Int) -> Bool {
  (samples, rate) = (recording.samples, recording.rate)
  sound.has(top)
    and sound.end <= samples.size
    and sound.size() <= rate / 50 <= samples.size - sound.size()
    and height(samples, top) > 32
    and every at in sound.start - rate / 10..sound.end + rate / 10 {
      if sound.has(at) {
        height(samples, at) <= height(samples, top)
      } else {
        4 * height(samples, at) <= height(samples, top)
      }
    }
}

spec fn height(samples: [i16], at: Int) -> Int {
  if 0 <= at < samples.size { Int(samples[at]).abs() } else { 0 }
}

spec fn is_core(recording: Recording, core: Span, top: Int) -> Bool {
  stands_alone(recording, core, top)
    and 4 * height(recording.samples, core.start) > height(recording.samples, top)
    and 4 * height(recording.samples, core.last()) > height(recording.samples, top)
}

// `zone` is all that the click's 20 ms could cover. `body` is the part to list, and `ringing` is
// all that can be heard of it.
pub data MouthClick { zone: Span, body: Span, ringing: Span }

// Whether each sound that fits the rule holds one click's body, and is inside that click's zone.
pub spec fn has_each_mouth_click(
  found: [MouthClick],
  recording: Recording,
  speech: [Span],
) -> Bool {
  opaque
  every sound: Span {
    if is_mouth_click(recording, speech, sound) {
      any click in found { is_click_of(click, sound, recording.rate) }
    }
  }
}

spec fn is_click_of(click: MouthClick, sound: Span, rate: Int) -> Bool {
  sound.contains(click.body)
    and click.zone.contains(sound)
    and click.zone.start >= sound.start - rate / 50
    and click.zone.end <= sound.end + rate / 50
}

pub spec fn are_separate(found: [MouthClick]) -> Bool {
  (every click in found { click.zone.contains(click.body) }) and every later in 0..found.size {
    every earlier in 0..later { found[earlier].zone.end <= found[later].zone.start }
  }
}

// Whether each mouth click has a ring, and each ring stays within 120 ms of a mouth click.
pub spec fn is_the_ringing(ringing: [Span], recording: Recording, speech: [Span]) -> Bool {
  opaque
  (every ring in ringing {
    any sound: Span {
      is_mouth_click(recording, speech, sound) and is_close(ring, sound, recording.rate)
    }
  })
    and every sound: Span {
      every top in sound.start..sound.end {
        if is_clear_of_words(speech, sound) and stands_alone(recording, sound, top) {
          any ring in ringing { is_ring_of(ring, recording, sound, top) }
        }
      }
    }
}

spec fn is_close(ring: Span, sound: Span, rate: Int) -> Bool {
  sound.start - ring.start <= rate / 10 + rate / 50
    and ring.end - sound.end <= rate / 10 + rate / 50
}

// The ring has each sample that's over half of the peak. If one of those is 0.5 ms from the peak,
// it has the whole sound.
spec fn is_ring_of(ring: Span, recording: Recording, sound: Span, top: Int) -> Bool {
  every at in sound.start..sound.end {
    if 2 * height(recording.samples, at) > height(recording.samples, top) {
      ring.has(at) and ((at - top).abs() < recording.rate / 2000 or ring.contains(sound))
    }
  }
}

pub fn find(recording: Recording, speech: [Span]) -> List<MouthClick> {
  proved require are_in_order(speech)
  claim has_each_mouth_click(result, recording, speech)
  claim are_separate(result) and every click in result { click.zone.end <= recording.samples.size }
  claim is_the_ringing(result.map(click => click.ringing), recording, speech)

  found = cores_outside_speech(recording, speech)
  clicks = found.map(core => click_at(recording, core))
  spec rate = recording.rate

  // What click_at claims holds of each click, and so for each sound around its core.
  prove every i, core in found {
    core.contains(clicks[i].body)
      and is_close(clicks[i].ringing, core, rate)
      and clicks[i].zone.start == max(0, core.end - rate / 50)
      and clicks[i].zone.end == min(core.start + rate / 50, recording.samples.size)
      and core.size() <= rate / 50
      and core.end <= recording.samples.size
      and is_mouth_click(recording, speech, core)
  }

  prove every sound: Span {
    every top in sound.start..sound.end {
      if is_clear_of_words(speech, sound) and stands_alone(recording, sound, top) {
        any i in 0..found.size {
          sound.contains(found[i])
            and is_core(recording, found[i], top)
            and is_click_of(clicks[i], sound, rate)
            and is_ring_of(clicks[i].ringing, recording, sound, top)
        }
      }
    }
  }

  clicks
}

fn cores_outside_speech(recording: Recording, speech: [Span]) -> List<Span> {
  proved require are_in_order(speech)
  claim every core in result {
    is_clear_of_words(speech, core)
      and any top in core.start..core.end { is_core(recording, core, top) }
  }

  claim are_far_apart(result, recording.rate)
  claim every sound: Span {
    every top in sound.start..sound.end {
      if is_clear_of_words(speech, sound) and stands_alone(recording, sound, top) {
        any core in result { sound.contains(core) and is_core(recording, core, top) }
      }
    }
  }

  var kept = List<Span>()
  all = cores(recording)
  for i, core in all {
    invariant every done in all[..i] {
      if is_clear_of_words(speech, done) { kept.has(done) }
    }

    if first_overlap(core, speech) is none { kept.push(core) }
  }

  kept
}

spec fn are_far_apart(spans: [Span], rate: Int) -> Bool {
  every later in 0..spans.size {
    every earlier in 0..later { spans[earlier].end + rate / 10 <= spans[later].start }
  }
}

// A click's peak is also that of its block, which the recording has already measured.
fn cores(recording: Recording) -> List<Span> {
  claim every core in result {
    any top in core.start..core.end { is_core(recording, core, top) }
  }

  claim are_far_apart(result, recording.rate)

  claim every sound: Span {
    every top in sound.start..sound.end {
      if stands_alone(recording, sound, top) {
        any core in result { sound.contains(core) and is_core(recording, core, top) }
      }
    }
  }

  var found = List<Span>(), start = 0
  while start < recording.samples.size {
    invariant every core in found {
      core.start < start and any top in core.start..core.end { is_core(recording, core, top) }
    }

    invariant every sound: Span {
      every top in sound.start..sound.end {
        if top < start and stands_alone(recording, sound, top) {
          any core in found { sound.contains(core) and is_core(recording, core, top) }
        }
      }
    }

    block = Span(start, min(start + block_size, recording.samples.size))
    if core_peaking_in(recording, block) is some(core) and found.last() != core { found.push(core) }
    start = block.end
  }

  found
}

fn core_peaking_in(recording: Recording, block: Span) -> Span? {
  proved require block.end <= recording.samples.size and block.size() <= block_size
  claim if result is some(found) {
    any top in block.start..block.end { is_core(recording, found, top) }
  }

  claim every sound: Span {
    every top in block.start..block.end {
      if stands_alone(recording, sound, top) {
        result is some(found) and sound.contains(found) and is_core(recording, found, top)
      }
    }
  }

  peak = peak_of(recording, block.start, block.end)
  if peak < faintest_peak { return none }

  longest = samples_in(longest_ms, recording.rate)
  core =
    part_above(recording.samples, block.widened_in(recording.whole(), longest), peak / times_higher)
  if not (core.size() <= longest <= recording.samples.size - core.size()) { return none }

  context = core.widened_in(recording.whole(), samples_in(context_ms, recording.rate))
  rest =
    max(peak_of(recording, context.start, core.start), peak_of(recording, core.end, context.end))
  if rest * times_higher <= peak and peak_of(recording, core.start, core.end) == peak {
    core
  } else {
    none
  }
}

fn click_at(recording: Recording, core: Span) -> MouthClick {
  proved require any top in core.start..core.end { is_core(recording, core, top) }
  claim core.contains(result.body) and is_close(result.ringing, core, recording.rate)
  claim result.zone.start == max(0, core.end - recording.rate / 50)
    and result.zone.end == min(core.start + recording.rate / 50, recording.samples.size)
  claim every sound: Span {
    every top in core.start..core.end {
      if sound.contains(core)
          and stands_alone(recording, sound, top)
          and is_core(recording, core, top) {
        is_ring_of(result.ringing, recording, sound, top)
      }
    }
  }

  longest = samples_in(longest_ms, recording.rate)
  reach = samples_in(context_ms, recording.rate)

  // Hiss doesn't reach twice its own nearby peak. That's looked for at two distances, since the
  // click may still be ringing at the nearer one, and there may be a word at the farther one.
  floor = 2 * min(peak_beside(recording, core, 2 * longest), peak_beside(recording, core, reach))

  // Unless it's a mere spike, which is over in 0.5 ms, a sound rings on below that floor.
  audible = part_above(recording.samples, core.widened_in(recording.whole(), reach), floor)
  is_spike = audible.size() <= recording.rate / 2000
  MouthClick {
    zone: Span(max(0, core.end - longest), min(core.start + longest, recording.samples.size)),
    body: part_above(recording.samples, core, floor),
    ringing: if is_spike { audible } else { audible.widened_in(recording.whole(), longest) },
  }
}

// The peak of the last 20 ms that are within reach of a core, on either side.
fn peak_beside(recording: Recording, core: Span, reach: Size) -> Int {
  proved require core.end <= recording.samples.size

  (around, size) =
    (core.widened_in(recording.whole(), reach), samples_in(longest_ms, recording.rate))
  max(
    peak_of(recording, around.start, min(around.start + size, core.start)),
    peak_of(recording, max(around.end - size, core.end), around.end),
  )
}

// From a span's first sample that's higher than a level to its last.
fn part_above(samples: [i16], span: Span, level: Int) -> Span {
  proved require span.end <= samples.size
    and any at in span.start..span.end { height(samples, at) > level }
  claim span.contains(result)
  claim height(samples, result.start) > level and height(samples, result.last()) > level
  claim every at in span.start..span.end { result.has(at) or height(samples, at) <= level }

  var first = span.start, last = span.last()
  while Int(samples[first]).abs() <= level { first += 1 }
  while Int(samples[last]).abs() <= level { last -= 1 }

  Span(first, last + 1)
}

fn peak_of(recording: Recording, start: Size, end: Size) -> Int {
  proved require end <= recording.samples.size
  claim every at in start..end { height(recording.samples, at) <= result }
  claim result == 0 or any at in start..end { height(recording.samples, at) == result }

  if start < end { recording.measure(Span(start, end)).peak() } else { 0 }
}
