// Sorts what's in the pauses into breaths, room tone and the rest.
import ../audio/holes
import ../audio/recording { Rate, Recording, samples_in }
import ../audio/span { Span, are_apart, are_in_order, is_covered, is_in_one_span }
import ./breaths
import ./finding { Finding }
import ./frames { frame_start, is_loud }
import ./listing { lists_each_run, spans_of }
import ./noise
import ./runs { is_run }
import ./spikes

// The ends of a pause still hold the fading edges of speech.
const pause_margin_ms = 50

// Whether the stretches are all of the pauses, apart from their first and last 50 ms, their faults,
// their breaths, their bursts and the ringing of their mouth clicks.
pub spec fn are_the_clear_stretches(
  stretches: [Span],
  recording: Recording,
  threshold_db: F64,
  pauses: [Span],
  findings: [Finding],
  breathing: [Span],
  ringing: [Span],
) -> Bool {
  opaque
  are_apart(stretches) and every at: Int {
    is_covered(stretches, at)
      == (holes.is_well_inside(pauses, recording.rate / 20, at)
        and not is_faulty(findings, recording.rate, at)
        and not is_covered(breathing, at)
        and not is_covered(ringing, at)
        and not is_in_a_burst(recording, threshold_db, findings, at))
  }
}

// A splice spoils no samples, and a click spoils 1 ms on each side of it too.
pub spec fn is_faulty(findings: [Finding], rate: Rate, at: Int) -> Bool {
  any found in findings {
    match found.kind {
      :seam => false
      :click => found.span.start - rate / 1000 <= at < found.span.end + rate / 1000
      :clipping | :flat_top | :silence => found.span.has(at)
    }
  }
}

pub spec fn is_in_a_burst(
  recording: Recording,
  threshold_db: F64,
  findings: [Finding],
  at: Int,
) -> Bool {
  is_loud(recording, threshold_db, at) and every found in findings {
    if found.kind == :click {
      frame_start(recording, found.span.start) != frame_start(recording, at)
    }
  }
}

// Whether each is in a pause, and lasts at most 1.05 s from one fault to the next.
pub spec fn could_be_breaths(
  breathing: [Span],
  rate: Rate,
  pauses: [Span],
  findings: [Finding],
) -> Bool {
  opaque
  every breath in breathing {
    (any pause in pauses { pause.contains(breath) }) and every piece: Span {
      if breath.contains(piece) and is_faultless(findings, rate, piece) {
        piece.size() <= rate * 1050 / 1000
      }
    }
  }
}

spec fn is_faultless(findings: [Finding], rate: Rate, span: Span) -> Bool {
  every at in span.start..span.end { not is_faulty(findings, rate, at) }
}

// `tone` is those of the clear stretches that aren't a gate's scraps.
pub data Sifted { breathing: List<Span>, clear: List<Span>, tone: List<Span> }

pub fn sift_pauses(
  recording: Recording,
  threshold_db: F64,
  pauses: [Span],
  faults: [Finding],
  ringing: [Span],
) -> Sifted {
  proved require are_apart(pauses) and are_in_order(spans_of(faults, :silence))
  proved require every fault in faults {
    fault.kind != :seam and fault.span.end <= recording.samples.size
  }

  proved require lists_each_run(faults, :silence, recording.samples, :at_zero)
  claim are_the_clear_stretches(
    result.clear, recording, threshold_db, pauses, faults, result.breathing, ringing,
  )
  claim could_be_breaths(result.breathing, recording.rate, pauses, faults)
  claim are_in_order(result.tone)
  claim every tone in result.tone {
    (any pause in pauses { pause.contains(tone) })
      and (every breath in result.breathing { not tone.overlaps(breath) })
      and (every ring in ringing { not tone.overlaps(ring) })
      and every fault in faults { not tone.overlaps(fault.span) }
  }

  claim noise.lacks_just_the_scraps(result.tone, result.clear, recording, pauses)

  silences = silences_in(recording, faults)
  breathing = breaths_in(recording, pauses, faults, silences)
  clear = clear_stretches(recording, threshold_db, pauses, faults, breathing, ringing)
  tone = noise.without_scraps(clear, recording, pauses, silences)
  Sifted { breathing, clear, tone }
}

fn breaths_in(
  recording: Recording,
  pauses: [Span],
  faults: [Finding],
  silences: [Span],
) -> List<Span> {
  proved require are_apart(pauses) and are_in_order(silences)
  proved require every fault in faults { fault.kind != :seam }
  claim breaths.are_swells(result, recording, pauses)
  claim could_be_breaths(result, recording.rate, pauses, faults)

  faultless = holes.cut_from(pauses, spoiled_spans(faults, recording.rate), 0)
  prove every piece: Span {
    if is_faultless(faults, recording.rate, piece)
        and any pause in pauses { pause.contains(piece) } {
      any part in faultless { part.contains(piece) }
    }
  } by {
    is_in_one_span(faultless, piece)
  }

  breaths.find(recording, pauses, faultless)
    + breaths.find_beside_silence(recording, pauses, faultless, silences)
}

fn clear_stretches(
  recording: Recording,
  threshold_db: F64,
  pauses: [Span],
  faults: [Finding],
  breathing: [Span],
  ringing: [Span],
) -> List<Span> {
  proved require are_apart(pauses)
  proved require every fault in faults {
    fault.kind != :seam and fault.span.end <= recording.samples.size
  }

  claim are_the_clear_stretches(result, recording, threshold_db, pauses, faults, breathing, ringing)
  claim are_in_order(result)
  claim every stretch in result {
    (any pause in pauses { pause.contains(stretch) })
      and (every breath in breathing { not stretch.overlaps(breath) })
      and (every ring in ringing { not stretch.overlaps(ring) })
      and every fault in faults { not stretch.overlaps(fault.span) }
  }

  spoiled = spoiled_spans(faults, recording.rate)
  bursts = frames.bursts(recording, threshold_db, pauses, spans_of(faults, :click))
  prove every pause in pauses {
    every at in pause.start..pause.end {
      is_covered(bursts, at) == is_in_a_burst(recording, threshold_db, faults, at)
    }
  }

  holes.cut_from(
    pauses,
    spoiled + breathing + ringing + bursts,
    samples_in(pause_margin_ms, recording.rate),
  )
}

fn silences_in(recording: Recording, faults: [Finding]) -> List<Span> {
  proved require lists_each_run(faults, :silence, recording.samples, :at_zero)
  proved require are_in_order(spans_of(faults, :silence))
  claim are_in_order(result)
  claim every at: Int { is_covered(result, at) == noise.is_silent(recording, at) }

  prove every run: Span {
    if is_run(recording.samples, :at_zero, run) {
      any fault in faults { fault.kind == :silence and fault.span == run }
    }
  }

  spans_of(faults, :silence)
}

fn spoiled_spans(faults: [Finding], rate: Rate) -> List<Span> {
  proved require every fault in faults { fault.kind != :seam }
  claim every at: Size { is_covered(result, at) == is_faulty(faults, rate, at) }
  claim every fault in faults {
    any span in result { span.contains(fault.span) }
  }

  faults.map(found => spoiled_by(found, rate))
}

// A click's finding is just its sharpest samples, but its faint ringing would swamp the hiss too.
fn spoiled_by(found: Finding, rate: Rate) -> Span {
  ring = if found.kind == :click { samples_in(spikes.ring_ms, rate) } else { 0 }
  found.span.widened(ring)
}

pub proof fn splices_spoil_nothing(
  recording: Recording,
  threshold_db: F64,
  pauses: [Span],
  sifted: Sifted,
  ringing: [Span],
  faults: [Finding],
  findings: [Finding],
) {
  require are_the_clear_stretches(
    sifted.clear, recording, threshold_db, pauses, faults, sifted.breathing, ringing,
  )
  require could_be_breaths(sifted.breathing, recording.rate, pauses, faults)
  require every fault in faults { findings.has(fault) }
  require every found in findings { found.kind == :seam or faults.has(found) }
  claim could_be_breaths(sifted.breathing, recording.rate, pauses, findings)
  claim are_the_clear_stretches(
    sifted.clear, recording, threshold_db, pauses, findings, sifted.breathing, ringing,
  )

  prove every at: Int {
    is_faulty(findings, recording.rate, at) == is_faulty(faults, recording.rate, at)
  }

  prove every at: Int {
    is_in_a_burst(recording, threshold_db, findings, at)
      == is_in_a_burst(recording, threshold_db, faults, at)
  }
}
