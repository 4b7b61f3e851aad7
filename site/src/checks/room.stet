// Sorts what's in the pauses into breaths, room tone and the rest.
import ../audio/recording { Rate, Recording, samples_in }
import ../audio/span { Span, are_in_order }
import ./breaths
import ./clicks
import ./finding { Finding }
import ./frames
import ./listing { spans_of }
import ./noise

// The ends of a pause still hold the fading edges of speech.
const pause_margin_ms = 50

// What a gate lets through at the end of a word is shorter than this.
const shortest_gated_tone_ms = 300

// Returns the breaths in the pauses, and then the room tone that's left.
pub fn sift_pauses(
  recording: Recording,
  threshold_db: F64,
  pauses: [Span],
  faults: [Finding],
) -> (List<Span>, List<Span>) {
  proved require are_in_order(pauses) and are_in_order(spans_of(faults, :silence))
  claim are_in_order(result.1)
  claim every tone in result.1 {
    (any pause in pauses { pause.contains(tone) })
      and (every breath in result.0 { not tone.overlaps(breath) })
      and every fault in faults { not tone.overlaps(fault.span) }
  }

  rate = recording.rate
  spoiled = faults.map(found => spoiled_by(found, rate))
  silences = spans_of(faults, :silence)
  breathing = breaths.find(recording, pauses, noise.room_tone(pauses, spoiled, 0))
  bursts = frames.bursts(recording, threshold_db, pauses, spans_of(faults, :click))
  tones = noise.room_tone(pauses, spoiled + breathing + bursts, samples_in(pause_margin_ms, rate))
  shortest = samples_in(shortest_gated_tone_ms, rate)
  (breathing, noise.without_scraps(tones, pauses, silences, shortest))
}

// A click's finding is just its sharpest samples, but its faint ringing would swamp the hiss too.
fn spoiled_by(found: Finding, rate: Rate) -> Span {
  ring = if found.kind == :click { samples_in(clicks.ring_ms, rate) } else { 0 }
  Span(max(0, found.span.start - ring), found.span.end + ring)
}
