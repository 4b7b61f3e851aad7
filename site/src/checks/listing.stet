// Makes the timed list, in which each fault is one finding.
import ../audio/recording { Recording, samples_in }
import ../audio/span { Span, are_in_order, first_overlap }
import ../audio/timeline { Timeline }
import ./clicks
import ./finding { Finding, Kind }
import ./flat_tops { is_flat_top }
import ./mouth_clicks { MouthClick, is_mouth_click }
import ./runs { Stuck, is_run }
import ./seams { Seam }

// Whether the findings of one kind are just the runs, with each run listed once.
pub spec fn lists_each_run(findings: [Finding], kind: Kind, samples: [i16], stuck: Stuck) -> Bool {
  opaque
  (every found in findings {
    if found.kind == kind { is_run(samples, stuck, found.span) }
  })
    and every run: Span {
      if is_run(samples, stuck, run) { times_listed(findings, kind, run) == 1 }
    }
}

pub spec fn lists_each_flat_top(findings: [Finding], samples: [i16]) -> Bool {
  opaque
  (every found in findings {
    if found.kind == :flat_top { is_flat_top(samples, found.span) }
  })
    and every top: Span {
      if is_flat_top(samples, top) { times_listed(findings, :flat_top, top) == 1 }
    }
}

pub spec fn lists_no_fault_twice(findings: [Finding]) -> Bool {
  opaque
  every cut in findings {
    every other in findings {
      if cut.kind is :clipping | :flat_top
          and other.kind != :seam
          and other.span.overlaps(cut.span) {
        other.kind == cut.kind and other.span == cut.span
      }
    }
  }
}

// Each is one click. If it's clipped or has a flat top, that's listed in place of the click.
pub spec fn lists_each_mouth_click(
  findings: [Finding],
  recording: Recording,
  timeline: Timeline,
) -> Bool {
  opaque
  every sound: Span {
    if is_mouth_click(recording, timeline, sound) {
      count = findings.count(found => found.kind == :click and found.span.overlaps(sound))
      if is_cut_within(findings, sound, 0) {
        count == 0
      } else {
        count == 1 or (count == 0 and is_cut_within(findings, sound, recording.rate / 50))
      }
    }
  }
}

spec fn is_cut_within(findings: [Finding], sound: Span, reach: Size) -> Bool {
  any cut in findings {
    cut.kind is :clipping | :flat_top and cut.span.is_near(sound, reach)
  }
}

spec fn times_listed(findings: [Finding], kind: Kind, span: Span) -> Int {
  findings.count(found => found.kind == kind and found.span == span)
}

// The faults that show in the samples themselves, which is all but the splices.
pub fn sample_faults(recording: Recording, mouth: [MouthClick]) -> List<Finding> {
  claim lists_each_run(result, :clipping, recording.samples, :at_full_scale)
  claim lists_each_run(result, :silence, recording.samples, :at_zero)
  claim lists_each_flat_top(result, recording.samples)
  claim lists_no_fault_twice(result)
  claim are_in_order(spans_of(result, :silence))
  claim every found in result {
    found.kind != :seam and found.span.end <= recording.samples.size
  }

  clipped = runs.find(recording.samples, :at_full_scale)
  silent = runs.find(recording.samples, :at_zero)
  flattened = flat_tops.find(recording.samples)

  // The corners of a flat top are sharp, but they're part of that one fault.
  tops = clipped + flattened
  reach = samples_in(clicks.ring_ms, recording.rate)
  spikes = clicks.find(recording).filter(click => not tops.any(top => top.is_near(click, reach)))

  findings_at(clipped, :clipping, "Stuck at full scale")
    + findings_at(silent, :silence, "Every sample is exactly zero")
    + findings_at(flattened, :flat_top, "Cut flat below full scale")
    + click_findings(spikes, mouth, clipped, flattened, reach)
}

// A mouth click is one finding, together with any spikes in its zone.
fn click_findings(
  spikes: [Span],
  mouth: [MouthClick],
  clipped: [Span],
  flattened: [Span],
  ring: Size,
) -> List<Finding> {
  zones = mouth.map(click => click.zone)
  var found = List<Finding>(), spiky = Map<Span, Span>()
  for spike in spikes {
    if first_overlap(spike, zones) is some(zone) and spike.within(zone) is some(part) {
      spiky[zone] = part.joined(spiky.get(zone) else part)
    } else {
      found.push(sharp_click(spike))
    }
  }

  for click in mouth {
    is_cut = first_overlap(click.zone, clipped) is not none
      or first_overlap(click.zone, flattened) is not none
    if not is_cut { found.push(one_click(click.body, spiky.get(click.zone), ring)) }
  }

  found
}

// A spike on the click keeps its own samples if it's just one, or if the rest is only its ring.
fn one_click(body: Span, spike: Span?, ring: Size) -> Finding {
  sharp = spike else return Finding { kind: :click, span: body, note: "Far higher than the pause around it" }
  is_exact = sharp.overlaps(body) and (sharp.size() == 1 or body.size() <= ring)
  sharp_click(if is_exact { sharp } else { sharp.joined(body) })
}

fn sharp_click(span: Span) -> Finding {
  Finding { kind: :click, span, note: "Far sharper than the sound around it" }
}

pub fn timed_list(recording: Recording, faults: [Finding], splices: [Seam]) -> List<Finding> {
  proved require lists_each_run(faults, :clipping, recording.samples, :at_full_scale)
  proved require lists_each_run(faults, :silence, recording.samples, :at_zero)
  proved require lists_each_flat_top(faults, recording.samples) and lists_no_fault_twice(faults)
  claim lists_each_run(result, :clipping, recording.samples, :at_full_scale)
  claim lists_each_run(result, :silence, recording.samples, :at_zero)
  claim lists_each_flat_top(result, recording.samples) and lists_no_fault_twice(result)
  claim every i in 1..result.size { result[i - 1].span.start <= result[i].span.start }
  claim every fault in faults { result.has(fault) }
  claim every found in result {
    faults.has(found) or (found.kind == :seam and any seam in splices { seam.span == found.span })
  }

  var findings = faults + splices.map(seam_finding)
  findings.sort_by(found => found.span.start)
  findings
}

pub fn spans_of(findings: [Finding], kind: Kind) -> List<Span> {
  findings.filter(found => found.kind == kind).map(found => found.span)
}

fn findings_at(spans: [Span], kind: Kind, note: Str) -> List<Finding> {
  spans.map(span => Finding { kind, span, note })
}

fn seam_finding(seam: Seam) -> Finding {
  Finding { kind: :seam, span: seam.span, note: seam.describe() }
}
