// Divides a recording into phrases and pauses, by the level of each hundredth of a second.
import ../audio/pitch { has_pitch }
import ../audio/recording { Recording, samples_in }
import ../audio/span { Span, count_covered, is_covered, size_within }
import ../audio/timeline { Timeline, is_in_one_segment }
import ./frames { Level, is_level_of, is_loud, silence_db }

// A click doesn't make a phrase, and the gap between two words doesn't make a pause.
const shortest_phrase_ms = 25
const shortest_pause_ms = 200

// Speech stands this far above the quiet. It can be nearer if it's plainly a voice.
const clear_contrast_db = 15.0
const least_contrast_db = 8.0

// However quiet the room is, a sound this far below the usual speech, such as a breath, isn't
// speech.
const speech_range_db = 26.0

// This is only for a recording that's all one sound, and so has nothing to compare it with.
const lone_threshold_db = -38.0

// The level above which sound counts as speech. It comes from the recording's own levels, so it
// moves with them when the recording is turned up or down.
pub fn speech_threshold_db(recording: Recording) -> F64 {
  claim result == -38.0 or (has_speech(recording, result) and has_quiet(recording, result))

  spans = frames.all(recording)
  levels = spans.map(frame => F64(frames.level_of(recording, frame)))
  threshold_db = own_threshold_db(recording, spans, levels) else return lone_threshold_db
  proof three_loud_frames_are_speech(recording, spans, levels, threshold_db)
  threshold_db
}

pub spec fn has_speech(recording: Recording, threshold_db: F64) -> Bool {
  opaque
  any sound: Span { is_speech(recording, threshold_db, sound) }
}

pub spec fn has_quiet(recording: Recording, threshold_db: F64) -> Bool {
  opaque
  any at in 0..recording.samples.size { not is_loud(recording, threshold_db, at) }
}

spec fn parts_levels(levels: [F64], threshold_db: F64) -> Bool {
  (any level in levels { level < threshold_db })
    and any i in 0..levels.size - 2 { held_level(levels, i) > threshold_db }
}

proof fn three_loud_frames_are_speech(
  recording: Recording,
  spans: [Span],
  levels: [F64],
  threshold_db: F64,
) {
  require spans.size == levels.size and parts_levels(levels, threshold_db)
  require every i, span in spans {
    frames.is_frame(recording, span)
      and is_level_of(recording, span, levels[i])
      and levels[i] >= silence_db
  }

  require every i in 1..spans.size { spans[i].start == spans[i - 1].end }
  claim has_speech(recording, threshold_db) and has_quiet(recording, threshold_db)

  prove threshold_db >= silence_db
  prove every i, level in levels {
    if level < threshold_db { not is_loud(recording, threshold_db, spans[i].start) }
  }

  prove every i in 0..levels.size - 2 {
    if held_level(levels, i) > threshold_db {
      spans[i].start < spans[i + 1].start < spans[i + 2].end
        and is_speech(recording, threshold_db, Span(spans[i].start, spans[i + 2].end))
    }
  }
}

// There's none if the recording is all one sound.
fn own_threshold_db(recording: Recording, spans: [Span], levels: [F64]) -> F64? {
  proved require every level in levels { silence_db <= level <= 0.0 }
  claim if result is some(threshold_db) { parts_levels(levels, threshold_db) }

  sounding = ascending(levels.filter(level => level > silence_db))
  if sounding.size < 3 { return none }
  quiet = sounding[sounding.size / 20]
  loud = sounding[sounding.size * 19 / 20]

  held = List.filled_by(levels.size - 2, i => held_level(levels, i))
  clear_db = max(quiet + clear_contrast_db, (quiet + loud) / 2.0)
  speech = ascending(held.filter(level => level >= clear_db))
  usual = speech.get(speech.size / 2)
    else return narrow_threshold_db(recording, spans, levels, held, loud)
  threshold_db = between(quiet, max(loud, usual), usual)
  prove levels.has(quiet) and held.has(usual)
  prove usual >= clear_db and usual - quiet >= 7.0
  prove quiet < threshold_db < usual
  threshold_db
}

// Nothing stands clear. That may be hiss with a splice in it, or a voice whose pauses are noisy,
// gated or very few.
fn narrow_threshold_db(
  recording: Recording,
  spans: [Span],
  levels: [F64],
  held: [F64],
  loud: F64,
) -> F64? {
  proved require levels.has(loud) and every level in levels { silence_db <= level <= 0.0 }
  proved require held.size == levels.size - 2
    and every i, level in held { level == held_level(levels, i) }
  claim if result is some(threshold_db) { parts_levels(levels, threshold_db) }

  var loudest = 0, quietest = loud
  for i, level in held {
    invariant quietest <= 0.0 and any other in levels { other <= quietest }

    if level > held[loudest] { loudest = i }
    quietest = min(quietest, max(levels[i], max(levels[i + 1], levels[i + 2])))
  }

  is_narration = held[loudest] - quietest >= least_contrast_db
    and has_pitch(recording, Span(spans[loudest].start, spans[loudest + 2].end))
  if is_narration { between(quietest, held[loudest], held[loudest]) } else { none }
}

// Speech holds its level for three frames, and a click doesn't.
fn held_level(levels: [F64], i: Int) -> F64 { min(levels[i], min(levels[i + 1], levels[i + 2])) }

// The threshold is nearer the quiet frames than the loud ones, so that an "s" is speech too.
fn between(quiet_db: Level, loud_db: Level, usual_speech_db: Level) -> F64 {
  claim result > quiet_db
  claim if usual_speech_db - quiet_db >= 7.0
      and (usual_speech_db >= loud_db or usual_speech_db >= (quiet_db + loud_db) / 2.0) {
    result < usual_speech_db
  }

  contrast_db = max(loud_db - quiet_db, clear_contrast_db)
  max(quiet_db + contrast_db / 3.0, usual_speech_db - speech_range_db)
}

fn ascending(take levels: List<F64>) -> List<F64> {
  levels.sort_with((a, b) => a < b)
  levels
}

// Loud throughout, and either 25 ms long or at an end of the recording.
pub spec fn is_speech(recording: Recording, threshold_db: F64, sound: Span) -> Bool {
  (every at in sound.start..sound.end { is_loud(recording, threshold_db, at) })
    and (sound.size() >= recording.rate / 40 or sound.is_at_an_end(recording.samples.size))
}

// Free of speech, and either with 200 ms of quiet or at an end of the recording.
pub spec fn is_lull(recording: Recording, threshold_db: F64, gap: Span) -> Bool {
  gap.end <= recording.samples.size
    and (every sound: Span {
      if is_speech(recording, threshold_db, sound) { not gap.overlaps(sound) }
    })
    and (count_quiet(recording, threshold_db, gap) >= recording.rate / 5
      or gap.is_at_an_end(recording.samples.size))
}

spec fn count_quiet(recording: Recording, threshold_db: F64, gap: Span) -> Int {
  range_list(gap.start, gap.end).count(at => not is_loud(recording, threshold_db, at))
}

// Each pause is a lull, and each lull is in a pause. Only one timeline does both.
pub spec fn is_divided_at(timeline: Timeline, recording: Recording, threshold_db: F64) -> Bool {
  opaque
  (every segment in timeline.segments {
    if segment.part == :pause { is_lull(recording, threshold_db, segment.span) }
  })
    and every gap: Span {
      if is_lull(recording, threshold_db, gap) {
        any segment in timeline.segments { segment.part == :pause and segment.span.contains(gap) }
      }
    }
}

pub proof fn speech_makes_a_phrase(timeline: Timeline, recording: Recording, threshold_db: F64) {
  require timeline.size == recording.samples.size
    and is_divided_at(timeline, recording, threshold_db)
  claim if has_speech(recording, threshold_db) {
    any segment in timeline.segments { segment.part == :phrase }
  }

  prove every sound: Span {
    if is_speech(recording, threshold_db, sound) { timeline.puts_in(:phrase, sound.start) }
  } by {
    prove is_loud(recording, threshold_db, sound.start) and sound.start < timeline.size
  }
}

pub fn divide(recording: Recording, threshold_db: F64) -> Timeline {
  claim result.size == recording.samples.size
  claim is_divided_at(result, recording, threshold_db)

  by_frame = divide_by_frame(recording, threshold_db)
  gaps = without_bursts(recording, threshold_db, by_frame)

  // A burst stays in its gap, but isn't any of that gap's quiet.
  quiet = by_frame.spans_of(:pause)
  prove every gap in gaps.segments {
    count_covered(quiet, gap.span.start, gap.span.end)
      == count_quiet(recording, threshold_db, gap.span)
  }

  gaps.without_brief(:pause, samples_in(shortest_pause_ms, recording.rate), quiet)
}

proof fn a_wider_gap_has_more_quiet(
  recording: Recording,
  threshold_db: F64,
  wide: Span,
  narrow: Span,
) {
  about count_quiet(recording, threshold_db, wide), count_quiet(recording, threshold_db, narrow)
  claim if wide.contains(narrow) {
    count_quiet(recording, threshold_db, narrow) <= count_quiet(recording, threshold_db, wide)
  }

  if wide.contains(narrow) {
    range_list_join(wide.start, narrow.start, narrow.end)
    range_list_join(wide.start, narrow.end, wide.end)
  }
}

spec fn follows_each_frame(timeline: Timeline, recording: Recording, threshold_db: F64) -> Bool {
  every at in 0..timeline.size {
    timeline.puts_in(:phrase, at) == is_loud(recording, threshold_db, at)
      and timeline.puts_in(:pause, at) != is_loud(recording, threshold_db, at)
  }
}

fn divide_by_frame(recording: Recording, threshold_db: F64) -> Timeline {
  claim result.size == recording.samples.size
    and follows_each_frame(result, recording, threshold_db)

  var by_frame = Timeline()
  while by_frame.size < recording.samples.size {
    frame = frames.around(recording, by_frame.size)
    is_above = frames.is_above(recording, frame, threshold_db)
    by_frame.extend(if is_above { :phrase } else { :pause }, frame.end)
  }

  by_frame
}

fn without_bursts(recording: Recording, threshold_db: F64, by_frame: Timeline) -> Timeline {
  proved require by_frame.size == recording.samples.size
    and follows_each_frame(by_frame, recording, threshold_db)
  claim result.size == by_frame.size
  claim every segment in result.segments {
    every sound: Span {
      if segment.part == :pause and is_speech(recording, threshold_db, sound) {
        not segment.span.overlaps(sound)
      }
    }
  }

  claim every gap: Span {
    if is_lull(recording, threshold_db, gap) {
      any segment in result.segments { segment.part == :pause and segment.span.contains(gap) }
    }
  }

  loud = by_frame.spans_of(:phrase)
  prove every sound in loud { count_covered(loud, sound.start, sound.end) == sound.size() }
  gaps = by_frame.without_brief(:phrase, samples_in(shortest_phrase_ms, recording.rate), loud)
  prove every segment in gaps.segments {
    if segment.part == :phrase { is_speech(recording, threshold_db, segment.span) }
  }

  prove every sound: Span {
    if is_speech(recording, threshold_db, sound) {
      any segment in gaps.segments { segment.part == :phrase and segment.span.contains(sound) }
    }
  } by {
    is_in_one_segment(by_frame, :phrase, sound)
  }

  prove every gap: Span {
    if is_lull(recording, threshold_db, gap) {
      any segment in gaps.segments { segment.part == :pause and segment.span.contains(gap) }
    }
  } by {
    is_in_one_segment(gaps, :pause, gap)
  }

  gaps
}
