// Divides a recording into phrases and pauses, by the level of each hundredth of a second.
import ../audio/recording { Recording, samples_in }
import ../audio/span { Span, count_covered }
import ../audio/timeline { Timeline, is_in_one_segment }
import ./frames { is_loud }

// A click doesn't make a phrase, and the gap between two words doesn't make a pause.
const shortest_phrase_ms = 25
pub const shortest_pause_ms = 200

// Loud throughout, and either 25 ms long or at an end of the recording. It needn't be a word.
pub spec fn is_sustained(recording: Recording, threshold_db: F64, sound: Span) -> Bool {
  (every at in sound.start..sound.end { is_loud(recording, threshold_db, at) })
    and (sound.size() >= recording.rate / 40 or sound.is_at_an_end(recording.samples.size))
}

// Free of sustained sound, and either with 200 ms of quiet or at an end of the recording.
pub spec fn could_be_a_pause(recording: Recording, threshold_db: F64, gap: Span) -> Bool {
  gap.end <= recording.samples.size
    and (every sound: Span {
      if is_sustained(recording, threshold_db, sound) { not gap.overlaps(sound) }
    })
    and (count_quiet(recording, threshold_db, gap) >= recording.rate / 5
      or gap.is_at_an_end(recording.samples.size))
}

spec fn count_quiet(recording: Recording, threshold_db: F64, gap: Span) -> Int {
  range_list(gap.start, gap.end).count(at => not is_loud(recording, threshold_db, at))
}

pub spec fn has_sustained_sound(recording: Recording, threshold_db: F64) -> Bool {
  opaque
  any sound: Span { is_sustained(recording, threshold_db, sound) }
}

pub spec fn has_quiet(recording: Recording, threshold_db: F64) -> Bool {
  opaque
  any at in 0..recording.samples.size { not is_loud(recording, threshold_db, at) }
}

// Each pause fits that rule, and each gap that fits it is in a pause. Only one timeline does both.
pub spec fn is_divided_at(timeline: Timeline, recording: Recording, threshold_db: F64) -> Bool {
  opaque
  (every segment in timeline.segments {
    if segment.part == :pause { could_be_a_pause(recording, threshold_db, segment.span) }
  })
    and every gap: Span {
      if could_be_a_pause(recording, threshold_db, gap) {
        any segment in timeline.segments { segment.part == :pause and segment.span.contains(gap) }
      }
    }
}

pub fn divide(recording: Recording, threshold_db: F64) -> Timeline {
  claim result.size == recording.samples.size
  claim is_divided_at(result, recording, threshold_db)

  by_frame = divide_by_frame(recording, threshold_db)
  gaps = without_bursts(recording, threshold_db, by_frame)

  // A burst stays in its gap, but isn't any of that gap's quiet.
  quiet = by_frame.spans_of(:pause)
  prove every gap in gaps.segments {
    count_covered(quiet, gap.span.start, gap.span.end)
      == count_quiet(recording, threshold_db, gap.span)
  }

  gaps.without_brief(:pause, samples_in(shortest_pause_ms, recording.rate), quiet)
}

spec fn follows_each_frame(timeline: Timeline, recording: Recording, threshold_db: F64) -> Bool {
  every at in 0..timeline.size {
    timeline.puts_in(:phrase, at) == is_loud(recording, threshold_db, at)
      and timeline.puts_in(:pause, at) != is_loud(recording, threshold_db, at)
  }
}

pub fn divide_by_frame(recording: Recording, threshold_db: F64) -> Timeline {
  claim result.size == recording.samples.size
    and follows_each_frame(result, recording, threshold_db)

  var by_frame = Timeline()
  while by_frame.size < recording.samples.size {
    frame = frames.around(recording, by_frame.size)
    is_above = frames.is_above(recording, frame, threshold_db)
    by_frame.extend(if is_above { :phrase } else { :pause }, frame.end)
  }

  by_frame
}

fn without_bursts(recording: Recording, threshold_db: F64, by_frame: Timeline) -> Timeline {
  proved require by_frame.size == recording.samples.size
    and follows_each_frame(by_frame, recording, threshold_db)
  claim result.size == by_frame.size
  claim every segment in result.segments {
    every sound: Span {
      if segment.part == :pause and is_sustained(recording, threshold_db, sound) {
        not segment.span.overlaps(sound)
      }
    }
  }

  claim every gap: Span {
    if could_be_a_pause(recording, threshold_db, gap) {
      any segment in result.segments { segment.part == :pause and segment.span.contains(gap) }
    }
  }

  loud = by_frame.spans_of(:phrase)
  prove every sound in loud { count_covered(loud, sound.start, sound.end) == sound.size() }
  gaps = by_frame.without_brief(:phrase, samples_in(shortest_phrase_ms, recording.rate), loud)
  prove every segment in gaps.segments {
    if segment.part == :phrase { is_sustained(recording, threshold_db, segment.span) }
  }

  prove every sound: Span {
    if is_sustained(recording, threshold_db, sound) {
      any segment in gaps.segments { segment.part == :phrase and segment.span.contains(sound) }
    }
  } by {
    is_in_one_segment(by_frame, :phrase, sound)
  }

  prove every gap: Span {
    if could_be_a_pause(recording, threshold_db, gap) {
      any segment in gaps.segments { segment.part == :pause and segment.span.contains(gap) }
    }
  } by {
    is_in_one_segment(gaps, :pause, gap)
  }

  gaps
}

pub proof fn sustained_sound_makes_a_phrase(
  timeline: Timeline,
  recording: Recording,
  threshold_db: F64,
) {
  require timeline.size == recording.samples.size
    and is_divided_at(timeline, recording, threshold_db)
  claim if has_sustained_sound(recording, threshold_db) {
    any segment in timeline.segments { segment.part == :phrase }
  }
}

proof fn a_wider_gap_has_more_quiet(
  recording: Recording,
  threshold_db: F64,
  wide: Span,
  narrow: Span,
) {
  about count_quiet(recording, threshold_db, wide), count_quiet(recording, threshold_db, narrow)
  claim if wide.contains(narrow) {
    count_quiet(recording, threshold_db, narrow) <= count_quiet(recording, threshold_db, wide)
  }
}
