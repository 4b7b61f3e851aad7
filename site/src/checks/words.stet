// Finds where speech starts and ends, which the phrases can't say. A click or a few ticks can be a
// phrase of their own, or join a word's.
import ../audio/measure { square }
import ../audio/recording { Rate, Recording, samples_in }
import ../audio/span { Span, are_apart, are_in_order, count_covered, first_overlap, is_covered }
import ../audio/timeline { Timeline, is_in_one_segment }
import ./frames { frame_ms, is_loud }
import ./phrases { divide_by_frame, shortest_pause_ms }

// A word holds for twice this many frames.
const frames_a_half = 5

// A consonant may be cut off from the rest of its word. These are counts of frames too.
const shortest_consonant = 4
const widest_dip = 2

// README.md's rule, with its own numbers. The sound is a word itself, or is just beside one.
spec fn is_spoken(recording: Recording, threshold_db: F64, sound: Span) -> Bool {
  frame = recording.rate / 100
  is_unbroken(recording, threshold_db, sound) and sound.size() >= 4 * frame and any word: Span {
    is_word(recording, threshold_db, word) and is_beside(word, sound, 2 * frame)
  }
}

spec fn is_beside(word: Span, sound: Span, dip: Int) -> Bool {
  word.start <= sound.end + dip and sound.start <= word.end + dip
}

spec fn is_word(recording: Recording, threshold_db: F64, sound: Span) -> Bool {
  is_unbroken(recording, threshold_db, sound)
    and any start in sound.start..sound.end { holds_from(recording, sound, start) }
}

spec fn is_unbroken(recording: Recording, threshold_db: F64, sound: Span) -> Bool {
  every at in sound.start..sound.end { is_loud(recording, threshold_db, at) }
}

// Ten frames of the sound start here, and the RMS of the last five is at least half of the first's.
spec fn holds_from(recording: Recording, sound: Span, start: Int) -> Bool {
  (samples, frame) = (recording.samples, recording.rate / 100)
  0 <= start
    and start % frame == 0
    and start + 10 * frame <= sound.end <= samples.size
    and 4 * samples[start + 5 * frame..start + 10 * frame].sum(square)
      >= samples[start..start + 5 * frame].sum(square)
}

// Free of speech, and either 200 ms long or at an end of the recording.
pub spec fn is_wordless(recording: Recording, threshold_db: F64, gap: Span) -> Bool {
  gap.end <= recording.samples.size
    and (every sound: Span {
      if is_spoken(recording, threshold_db, sound) { not gap.overlaps(sound) }
    })
    and (gap.size() >= recording.rate / 5 or gap.is_at_an_end(recording.samples.size))
}

// The speech is each sample that's in no wordless stretch. Only one list of spans does that.
pub spec fn is_the_speech(speech: [Span], recording: Recording, threshold_db: F64) -> Bool {
  opaque
  are_apart(speech)
    and (every spoken in speech { spoken.end <= recording.samples.size })
    and every at in 0..recording.samples.size {
      is_covered(speech, at)
        != any gap: Span { is_wordless(recording, threshold_db, gap) and gap.has(at) }
    }
}

// Each stretch of speech runs from one word to the last that follows it without a gap.
pub fn find_speech(recording: Recording, threshold_db: F64) -> List<Span> {
  claim is_the_speech(result, recording, threshold_db)

  words = just_the_words(recording, threshold_db)
  gaps = words.spans_of(:pause)
  prove every gap in gaps { count_covered(gaps, gap.start, gap.end) == gap.size() }
  prove every gap: Span {
    if is_wordless(recording, threshold_db, gap) {
      any segment in words.segments { segment.part == :pause and segment.span.contains(gap) }
    }
  } by {
    is_in_one_segment(words, :pause, gap)
  }

  joined = words.without_brief(:pause, samples_in(shortest_pause_ms, recording.rate), gaps)

  // Each pause that's left is wordless, and all that's wordless is in one.
  prove every segment in joined.segments {
    if segment.part == :pause { is_wordless(recording, threshold_db, segment.span) }
  }

  prove every gap: Span {
    if is_wordless(recording, threshold_db, gap) {
      any segment in joined.segments { segment.part == :pause and segment.span.contains(gap) }
    }
  }

  prove every at in 0..joined.size { joined.puts_in(:phrase, at) != joined.puts_in(:pause, at) }
  joined.spans_of(:phrase)
}

spec fn is_in_a_word(recording: Recording, threshold_db: F64, at: Int) -> Bool {
  any sound: Span { is_spoken(recording, threshold_db, sound) and sound.has(at) }
}

// Its phrases are single words here, and its pauses are all else, however short.
fn just_the_words(recording: Recording, threshold_db: F64) -> Timeline {
  claim result.size == recording.samples.size
  claim every at in 0..result.size {
    result.puts_in(:pause, at) != is_in_a_word(recording, threshold_db, at)
  }

  by_frame = divide_by_frame(recording, threshold_db)
  prove every sound: Span {
    if is_unbroken(recording, threshold_db, sound) {
      any segment in by_frame.segments { segment.part == :phrase and segment.span.contains(sound) }
    }
  } by {
    is_in_one_segment(by_frame, :phrase, sound)
  }

  words = words_among(recording, threshold_db, by_frame.spans_of(:phrase))
  prove every sound: Span {
    if is_word(recording, threshold_db, sound) {
      any word in words { word.contains(sound) }
    }
  }

  var spoken = Timeline()
  for i, segment in by_frame.segments {
    invariant spoken.size == if i == 0 { 0 } else { by_frame.segments[i - 1].span.end }
    invariant every at in 0..spoken.size {
      spoken.puts_in(:pause, at) != is_in_a_word(recording, threshold_db, at)
    }

    is_speech = segment.part == :phrase and belongs_to_a_word(segment.span, words, recording.rate)

    prove every at in segment.span.start..segment.span.end {
      is_in_a_word(recording, threshold_db, at) == is_speech
    }

    spoken.extend(if is_speech { :phrase } else { :pause }, segment.span.end)
  }

  spoken
}

fn words_among(recording: Recording, threshold_db: F64, sounds: [Span]) -> List<Span> {
  proved require are_in_order(sounds) and every sound in sounds {
    sound.end <= recording.samples.size and is_unbroken(recording, threshold_db, sound)
  }

  claim are_in_order(result) and every word in result { is_word(recording, threshold_db, word) }
  claim every sound in sounds {
    every part: Span {
      if sound.contains(part) and is_word(recording, threshold_db, part) { result.has(sound) }
    }
  }

  var words = List<Span>()
  for sound in sounds {
    if holds(recording, sound) { words.push(sound) }
  }

  words
}

fn belongs_to_a_word(sound: Span, words: [Span], rate: Rate) -> Bool {
  proved require are_in_order(words)
  claim result
    == (sound.size() >= 4 * (rate / 100)
      and any word in words { is_beside(word, sound, 2 * (rate / 100)) })

  frame = samples_in(frame_ms, rate)
  reach = widest_dip * frame + 1
  sound.size() >= shortest_consonant * frame
    and first_overlap(sound.widened(reach), words) is not none
}

// A click is over too soon, or else it's dying away for as long as it rings.
fn holds(recording: Recording, sound: Span) -> Bool {
  proved require sound.end <= recording.samples.size
  claim result == any start in sound.start..sound.end { holds_from(recording, sound, start) }

  frame = samples_in(frame_ms, recording.rate)
  half = frames_a_half * frame
  for start in sound.start..=sound.end - 2 * half {
    if start % frame != 0 { continue }
    first = Span(start, start + half)
    if 4 * recording.measure(first.moved(half)).energy >= recording.measure(first).energy {
      return true
    }
  }

  false
}

// However many clicks a stretch has, and however high they are, they can't split it or shorten it
// if each is under 40 ms, or else is over 20 ms from any sound of 100 ms.
pub proof fn brief_sounds_change_no_time(
  speech: [Span],
  recording: Recording,
  threshold_db: F64,
  gap: Span,
) {
  spec frame = recording.rate / 100

  require is_the_speech(speech, recording, threshold_db) and gap.end <= recording.samples.size
  require gap.size() >= recording.rate / 5 or gap.is_at_an_end(recording.samples.size)
  require every sound: Span {
    if sound.overlaps(gap) and is_unbroken(recording, threshold_db, sound) {
      sound.size() < 4 * frame or every long: Span {
        if is_unbroken(recording, threshold_db, long) and long.size() >= 10 * frame {
          not is_beside(long, sound, 2 * frame)
        }
      }
    }
  }

  claim every spoken in speech { not spoken.overlaps(gap) }
}

// Nothing that's in a pause is ever timed as speech.
pub proof fn a_pause_has_no_speech(
  speech: [Span],
  timeline: Timeline,
  recording: Recording,
  threshold_db: F64,
) {
  require is_the_speech(speech, recording, threshold_db)
    and phrases.is_divided_at(timeline, recording, threshold_db)
  claim every pause in timeline.segments {
    if pause.part == :pause {
      every spoken in speech { not spoken.overlaps(pause.span) }
    }
  }
}
