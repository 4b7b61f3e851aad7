// Runs every check on a recording. The page's rules are claims on the Report that it shows.
import ../audio/measure { Measure, square }
import ../audio/recording { Rate, Recording, samples_in }
import ../audio/span { Span, are_in_order }
import ../audio/timeline { Timeline }
import ./breaths
import ./clicks
import ./finding { Finding, Kind }
import ./flat_tops { is_flat_top }
import ./frames
import ./noise
import ./phrases { has_quiet, has_speech }
import ./runs { Stuck, is_run }
import ./seams { Seam }

// The ends of a pause still hold the fading edges of speech.
const pause_margin_ms = 50

// What a gate lets through at the end of a word is shorter than this.
const shortest_gated_tone_ms = 300

pub type Report {
  pub readonly recording: Recording,
  pub readonly threshold_db: F64,
  pub readonly timeline: Timeline,
  pub readonly breathing: List<Span>,
  pub readonly room_tone: List<Span>,
  pub readonly noise: Measure,
  pub readonly findings: List<Finding>,
}
  // A Timeline covers each of its samples exactly once, and this one has all of the recording's.
  claim @timeline.size == @recording.samples.size
  // The pauses are just the gaps in the speech that have 200 ms of quiet, or are at an end.
  claim phrases.is_divided_at(@timeline, @recording, @threshold_db)
  // The threshold can't be so high or so low that everything falls on one side of it.
  claim @threshold_db == -38.0
    or (has_speech(@recording, @threshold_db) and has_quiet(@recording, @threshold_db))
  // Whatever the threshold is, a recording that holds -38 dBFS for 25 ms is never all one pause.
  claim if has_speech(@recording, -38.0) {
    any segment in @timeline.segments { segment.part == :phrase }
  }
  // Each run at full scale is one finding, and so is each run of digital silence.
  claim lists_each_run(@findings, :clipping, @recording.samples, :at_full_scale)
  claim lists_each_run(@findings, :silence, @recording.samples, :at_zero)
  claim lists_each_flat_top(@findings, @recording.samples)
  // Nothing else is listed on top of a run or a flat top, though a splice's range may span one.
  claim lists_no_fault_twice(@findings)
  claim every found in @findings { found.span.end <= @recording.samples.size }
  claim every i in 1..@findings.size { @findings[i - 1].span.start <= @findings[i].span.start }
  // The noise is that of the room tone, with no sample counted twice.
  claim are_in_order(@room_tone)
    and every tone in @room_tone { tone.end <= @recording.samples.size }
  claim @noise.count == @room_tone.sum(tone => tone.size())
  claim @noise.energy
    == @room_tone.sum(tone => @recording.samples[tone.start..tone.end].sum(square))
  // Speech can't make the room seem noisier than it is, and digital silence can't flatter it.
  claim every tone in @room_tone {
    any segment in @timeline.segments { segment.part == :pause and segment.span.contains(tone) }
  }
  claim every tone in @room_tone {
    every run: Span {
      if is_run(@recording.samples, :at_zero, run) { not tone.overlaps(run) }
    }
  }
  // A breath isn't measured as noise, and no splice starts or ends in one.
  claim every breath in @breathing {
    every tone in @room_tone { not tone.overlaps(breath) }
  }
  claim every breath in @breathing {
    every found in @findings {
      if found.kind == :seam {
        not breath.has(found.span.start) and not breath.has(found.span.last())
      }
    }
  }

// Whether the findings of one kind are just the runs, with each run listed once.
spec fn lists_each_run(findings: [Finding], kind: Kind, samples: [i16], stuck: Stuck) -> Bool {
  opaque
  (every found in findings {
    if found.kind == kind { is_run(samples, stuck, found.span) }
  })
    and every run: Span {
      if is_run(samples, stuck, run) { times_listed(findings, kind, run) == 1 }
    }
}

spec fn lists_each_flat_top(findings: [Finding], samples: [i16]) -> Bool {
  opaque
  (every found in findings {
    if found.kind == :flat_top { is_flat_top(samples, found.span) }
  })
    and every top: Span {
      if is_flat_top(samples, top) { times_listed(findings, :flat_top, top) == 1 }
    }
}

spec fn lists_no_fault_twice(findings: [Finding]) -> Bool {
  opaque
  every cut in findings {
    every other in findings {
      if cut.kind is :clipping | :flat_top
          and other.kind != :seam
          and other.span.overlaps(cut.span) {
        other.kind == cut.kind and other.span == cut.span
      }
    }
  }
}

spec fn times_listed(findings: [Finding], kind: Kind, span: Span) -> Int {
  findings.count(found => found.kind == kind and found.span == span)
}

pub fn Report.new(take recording: Recording) -> Report {
  threshold_db = phrases.speech_threshold_db(recording)
  timeline = phrases.divide(recording, threshold_db)
  proof phrases.speech_makes_a_phrase(timeline, recording, threshold_db)
  faults = sample_faults(recording)
  (breathing, room_tone) = sift_pauses(recording, threshold_db, timeline.spans_of(:pause), faults)
  findings = timed_list(recording, faults, seams.find(recording, room_tone))
  Report {
    noise: noise.measure(recording, room_tone),
    recording,
    threshold_db,
    timeline,
    breathing,
    room_tone,
    findings,
  }
}

pub fn Report.noise_in(self, pause: Span) -> Measure {
  noise.measure(@recording, @room_tone.filter(tone => pause.contains(tone)))
}

// Returns the breaths in the pauses, and then the room tone that's left.
fn sift_pauses(
  recording: Recording,
  threshold_db: F64,
  pauses: [Span],
  faults: [Finding],
) -> (List<Span>, List<Span>) {
  proved require are_in_order(pauses) and are_in_order(spans_of(faults, :silence))
  claim are_in_order(result.1)
  claim every tone in result.1 {
    (any pause in pauses { pause.contains(tone) })
      and (every breath in result.0 { not tone.overlaps(breath) })
      and every fault in faults { not tone.overlaps(fault.span) }
  }

  rate = recording.rate
  spoiled = faults.map(found => spoiled_by(found, rate))
  silences = spans_of(faults, :silence)
  breathing = breaths.find(recording, pauses, noise.room_tone(pauses, spoiled, 0))
  bursts = frames.bursts(recording, threshold_db, pauses, spans_of(faults, :click))
  tones = noise.room_tone(pauses, spoiled + breathing + bursts, samples_in(pause_margin_ms, rate))
  shortest = samples_in(shortest_gated_tone_ms, rate)
  (breathing, noise.without_scraps(tones, pauses, silences, shortest))
}

// The faults that show in the samples themselves, wherever the pauses are.
fn sample_faults(recording: Recording) -> List<Finding> {
  claim lists_each_run(result, :clipping, recording.samples, :at_full_scale)
  claim lists_each_run(result, :silence, recording.samples, :at_zero)
  claim lists_each_flat_top(result, recording.samples)
  claim lists_no_fault_twice(result)
  claim are_in_order(spans_of(result, :silence))
  claim every found in result {
    found.kind != :seam and found.span.end <= recording.samples.size
  }

  clipped = runs.find(recording.samples, :at_full_scale)
  silent = runs.find(recording.samples, :at_zero)
  flattened = flat_tops.find(recording.samples)

  // The corners of a flat top are sharp, but they're part of that one fault.
  tops = clipped + flattened
  reach = samples_in(clicks.ring_ms, recording.rate)
  spikes = clicks.find(recording).filter(click => not tops.any(top => top.is_near(click, reach)))

  findings_at(clipped, :clipping, "Stuck at full scale")
    + findings_at(silent, :silence, "Every sample is exactly zero")
    + findings_at(flattened, :flat_top, "Cut flat below full scale")
    + findings_at(spikes, :click, "Far sharper than the sound around it")
}

fn timed_list(recording: Recording, faults: [Finding], splices: [Seam]) -> List<Finding> {
  proved require lists_each_run(faults, :clipping, recording.samples, :at_full_scale)
  proved require lists_each_run(faults, :silence, recording.samples, :at_zero)
  proved require lists_each_flat_top(faults, recording.samples) and lists_no_fault_twice(faults)
  claim lists_each_run(result, :clipping, recording.samples, :at_full_scale)
  claim lists_each_run(result, :silence, recording.samples, :at_zero)
  claim lists_each_flat_top(result, recording.samples) and lists_no_fault_twice(result)
  claim every i in 1..result.size { result[i - 1].span.start <= result[i].span.start }
  claim every found in result {
    faults.has(found) or (found.kind == :seam and any seam in splices { seam.span == found.span })
  }

  var findings = faults + splices.map(seam_finding)
  findings.sort_by(found => found.span.start)
  findings
}

// A click's finding is just its sharpest samples, but its faint ringing would swamp the hiss too.
fn spoiled_by(found: Finding, rate: Rate) -> Span {
  ring = if found.kind == :click { samples_in(clicks.ring_ms, rate) } else { 0 }
  Span(max(0, found.span.start - ring), found.span.end + ring)
}

fn spans_of(findings: [Finding], kind: Kind) -> List<Span> {
  findings.filter(found => found.kind == kind).map(found => found.span)
}

fn findings_at(spans: [Span], kind: Kind, note: Str) -> List<Finding> {
  spans.map(span => Finding { kind, span, note })
}

fn seam_finding(seam: Seam) -> Finding {
  Finding { kind: :seam, span: seam.span, note: seam.describe() }
}
