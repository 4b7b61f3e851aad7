// Makes the timed list, in which each fault is one finding.
import ../audio/recording { Rate, Recording, samples_in }
import ../audio/span { Span, are_in_order, first_overlap }
import ./cut_peaks { CutPeaks }
import ./finding { Finding, Kind }
import ./flat_tops { is_flat_top }
import ./mouth_clicks { MouthClick, are_separate, has_each_mouth_click, is_mouth_click }
import ./runs { Stuck, is_run }
import ./seams { Seam }
import ./spikes { ring_ms }

// Whether the findings of one kind are just the runs, with each run listed once.
pub spec fn lists_each_run(findings: [Finding], kind: Kind, samples: [i16], stuck: Stuck) -> Bool {
  opaque
  (every found in findings {
    if found.kind == kind { is_run(samples, stuck, found.span) }
  })
    and every run: Span {
      if is_run(samples, stuck, run) { times_listed(findings, kind, run) == 1 }
    }
}

pub spec fn lists_each_flat_top(findings: [Finding], samples: [i16]) -> Bool {
  opaque
  (every found in findings {
    if found.kind == :flat_top { is_flat_top(samples, found.span) }
  })
    and every top: Span {
      if is_flat_top(samples, top) { times_listed(findings, :flat_top, top) == 1 }
    }
}

pub spec fn lists_no_fault_twice(findings: [Finding]) -> Bool {
  opaque
  every cut in findings {
    every other in findings {
      if cut.kind is :clipping | :flat_top
          and other.kind != :seam
          and other.span.overlaps(cut.span) {
        other.kind == cut.kind and other.span == cut.span
      }
    }
  }
}

// Each is one click. If it's clipped or has a flat top, that's listed in place of the click.
pub spec fn lists_each_mouth_click(
  findings: [Finding],
  recording: Recording,
  speech: [Span],
) -> Bool {
  opaque
  every sound: Span {
    if is_mouth_click(recording, speech, sound) { is_listed_once(findings, sound, recording.rate) }
  }
}

spec fn is_listed_once(findings: [Finding], sound: Span, rate: Rate) -> Bool {
  count = clicks_on(findings, sound)
  if is_cut_within(findings, sound, 0) {
    count == 0
  } else {
    count == 1 or (count == 0 and is_cut_within(findings, sound, rate / 50))
  }
}

// Whether a click's zone has a clipped run or a flat top and no click, or else just one click,
// which is on its body.
spec fn lists_once(findings: [Finding], click: MouthClick) -> Bool {
  opaque
  count = clicks_on(findings, click.zone)
  if is_cut_within(findings, click.zone, 0) {
    count == 0
  } else {
    count == 1
      and any found in findings { found.kind == :click and found.span.overlaps(click.body) }
  }
}

spec fn clicks_on(findings: [Finding], span: Span) -> Int {
  findings.count(found => found.kind == :click and found.span.overlaps(span))
}

spec fn is_cut_within(findings: [Finding], sound: Span, reach: Size) -> Bool {
  any cut in findings {
    cut.kind is :clipping | :flat_top and cut.span.is_near(sound, reach)
  }
}

spec fn times_listed(findings: [Finding], kind: Kind, span: Span) -> Int {
  findings.count(found => found.kind == kind and found.span == span)
}

// The faults that show in the samples themselves, which is all but the splices.
pub fn sample_faults(recording: Recording, mouth: [MouthClick]) -> List<Finding> {
  proved require are_separate(mouth)
    and every click in mouth { click.zone.end <= recording.samples.size }
  claim every click in mouth { lists_once(result, click) }
  claim lists_each_run(result, :clipping, recording.samples, :at_full_scale)
  claim lists_each_run(result, :silence, recording.samples, :at_zero)
  claim lists_each_flat_top(result, recording.samples)
  claim lists_no_fault_twice(result)
  claim are_in_order(spans_of(result, :silence))
  claim every found in result {
    found.kind != :seam and found.span.end <= recording.samples.size
  }

  cut = CutPeaks.of(recording.samples)
  silent = runs.find(recording.samples, :at_zero)
  ring = samples_in(ring_ms, recording.rate)
  sharp = without_corners(spikes.find(recording), cut, ring)
  clicks = click_findings(sharp, mouth, cut, ring)

  // Neither kind of click is ever on a cut peak.
  prove every click in clicks { not cut.overlap(click.span) }
  findings_at(cut.clipped, :clipping, "Stuck at full scale")
    + findings_at(silent, :silence, "Every sample is exactly zero")
    + findings_at(cut.flattened, :flat_top, "Cut flat below full scale")
    + clicks
}

// The corners of a cut peak are sharp, but they're part of that one fault.
fn without_corners(spikes: [Span], cut: CutPeaks, reach: Size) -> List<Span> {
  claim every spike: Span {
    result.has(spike) == (spikes.has(spike) and not cut.are_near(spike, reach))
  }

  spikes.filter(spike => not cut.overlap(spike.widened(reach)))
}

// A mouth click is one finding, together with any spikes in its zone.
fn click_findings(spikes: [Span], mouth: [MouthClick], cut: CutPeaks, ring: Size) -> List<Finding> {
  proved require are_separate(mouth)
  claim every found in result {
    found.kind == :click
      and (spikes.has(found.span) or any click in mouth {
        click.zone.contains(found.span) and not cut.overlap(click.zone)
      })
  }

  claim every click in mouth {
    if cut.overlap(click.zone) {
      clicks_on(result, click.zone) == 0
    } else {
      clicks_on(result, click.zone) == 1 and any found in result { found.span.overlaps(click.body) }
    }
  }

  // No spike is lost, unless it's part of a sound that's listed as cut.
  claim every spike in spikes {
    (any found in result { found.span.overlaps(spike) })
      or any click in mouth { click.zone.overlaps(spike) and cut.overlap(click.zone) }
  }

  sorted = sort_spikes(spikes, mouth.map(click => click.zone))
  sorted.lone.map(sharp_click) + mouth_findings(mouth, sorted.by_zone, cut, ring)
}

// The spikes that are in no mouth click's zone, and the part of each zone that has the others.
data SortedSpikes { lone: List<Span>, by_zone: Map<Span, Span> }

fn sort_spikes(spikes: [Span], zones: [Span]) -> SortedSpikes {
  proved require are_in_order(zones)
  claim every zone, part in result.by_zone { zone.contains(part) }
  claim every spike in result.lone {
    spikes.has(spike) and every zone in zones { not spike.overlaps(zone) }
  }

  claim every spike in spikes { result.has_kept(spike, zones) }

  var sorted = SortedSpikes { lone: [], by_zone: Map() }
  for i, spike in spikes {
    invariant every done in spikes[..i] { sorted.has_kept(done, zones) }

    if first_overlap(spike, zones) is some(zone) and spike.within(zone) is some(part) {
      sorted.by_zone[zone] = part.joined(sorted.by_zone.get(zone) else part)
    } else {
      sorted.lone.push(spike)
    }
  }

  sorted
}

spec fn SortedSpikes.has_kept(self, spike: Span, zones: [Span]) -> Bool {
  @lone.has(spike)
    or any zone in zones { @by_zone.get(zone) is some(part) and part.overlaps(spike) }
}

// One finding for each mouth click, unless it's listed as a cut peak.
fn mouth_findings(
  mouth: [MouthClick],
  spiky: Map<Span, Span>,
  cut: CutPeaks,
  ring: Size,
) -> List<Finding> {
  proved require are_separate(mouth) and every zone, part in spiky { zone.contains(part) }
  claim every found in result {
    found.kind == :click and any click in mouth {
      click.zone.contains(found.span) and not cut.overlap(click.zone)
    }
  }

  claim every click in mouth {
    clicks_on(result, click.zone) == if cut.overlap(click.zone) { 0 } else { 1 }
  }

  claim every click in mouth {
    cut.overlap(click.zone) or result.has(one_click(click.body, spiky.get(click.zone), ring))
  }

  var findings = List<Finding>()
  for i, click in mouth {
    invariant every j, other in mouth {
      clicks_on(findings, other.zone) == if j >= i or cut.overlap(other.zone) { 0 } else { 1 }
    }

    if not cut.overlap(click.zone) {
      findings.push(one_click(click.body, spiky.get(click.zone), ring))
    }
  }

  findings
}

// A spike on the click keeps its own samples if it's just one, or if the rest is only its ring.
fn one_click(body: Span, spike: Span?, ring: Size) -> Finding {
  sharp = spike
    else return Finding { kind: :click, span: body, note: "Far higher than the pause around it" }
  is_exact = sharp.overlaps(body) and (sharp.size() == 1 or body.size() <= ring)
  sharp_click(if is_exact { sharp } else { sharp.joined(body) })
}

fn sharp_click(span: Span) -> Finding {
  Finding { kind: :click, span, note: "Far sharper than the sound around it" }
}

pub fn timed_list(recording: Recording, faults: [Finding], splices: [Seam]) -> List<Finding> {
  proved require lists_each_run(faults, :clipping, recording.samples, :at_full_scale)
  proved require lists_each_run(faults, :silence, recording.samples, :at_zero)
  proved require lists_each_flat_top(faults, recording.samples) and lists_no_fault_twice(faults)
  claim lists_each_run(result, :clipping, recording.samples, :at_full_scale)
  claim lists_each_run(result, :silence, recording.samples, :at_zero)
  claim lists_each_flat_top(result, recording.samples) and lists_no_fault_twice(result)
  claim every i in 1..result.size { result[i - 1].span.start <= result[i].span.start }
  claim every fault in faults { result.has(fault) }
  claim every span: Span { clicks_on(result, span) == clicks_on(faults, span) }
  claim every found in result {
    faults.has(found) or (found.kind == :seam and any seam in splices { seam.span == found.span })
  }

  var findings = faults + splices.map(seam_finding)
  findings.sort_by(found => found.span.start)
  findings
}

pub fn spans_of(findings: [Finding], kind: Kind) -> List<Span> {
  findings.filter(found => found.kind == kind).map(found => found.span)
}

fn findings_at(spans: [Span], kind: Kind, note: Str) -> List<Finding> {
  spans.map(span => Finding { kind, span, note })
}

fn seam_finding(seam: Seam) -> Finding {
  Finding { kind: :seam, span: seam.span, note: seam.describe() }
}

pub proof fn mouth_clicks_are_listed(
  recording: Recording,
  speech: [Span],
  mouth: [MouthClick],
  faults: [Finding],
  findings: [Finding],
) {
  require has_each_mouth_click(mouth, recording, speech)
  require every click in mouth { lists_once(faults, click) }
  require every fault in faults { findings.has(fault) }
  require every found in findings { found.kind == :seam or faults.has(found) }
  require every span: Span { clicks_on(findings, span) == clicks_on(faults, span) }
  claim lists_each_mouth_click(findings, recording, speech)

  prove every click in mouth { lists_once(findings, click) }
}
