// Finds mouth clicks, which are short sounds in a pause that stand far above all that's near them.
import ../audio/recording { Recording }
import ../audio/span { Span }
import ../audio/timeline { Timeline }

// README.md's rule, with its own numbers.
pub spec fn is_mouth_click(recording: Recording, timeline: Timeline, sound: Span) -> Bool {
  is_clear_of_words(timeline, recording.rate, sound)
    and any top in sound.start..sound.end { stands_alone(recording, sound, top) }
}

// A click of 20 ms can make up to four frames loud, and so be a phrase all by itself.
spec fn is_clear_of_words(timeline: Timeline, rate: Int, sound: Span) -> Bool {
  every segment in timeline.segments {
    if segment.part == :phrase and segment.span.overlaps(sound) { segment.span.size() <= rate / 25 }
  }
}

// The sound lasts up to 20 ms, and the recording has 20 ms more to compare it with. Its top is
// above -60 dBFS, which is 32.8, and four times as high as anything else within 100 ms.
spec fn stands_alone(recording: Recording, sound: Span, top: Int) -> Bool {
  (samples, rate) = (recording.samples, recording.rate)
  sound.has(top)
    and sound.end <= samples.size
    and sound.size() <= rate / 50 <= samples.size - sound.size()
    and Int(samples[top]).abs() > 32
    and every at in max(0, sound.start - rate / 10)..min(sound.end + rate / 10, samples.size) {
      sound.has(at) or 4 * Int(samples[at]).abs() <= Int(samples[top]).abs()
    }
}
