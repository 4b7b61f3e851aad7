// Runs every check on a recording. The page's rules are claims on the Report that it shows.
import ../audio/holes
import ../audio/measure { Measure, square, value }
import ../audio/recording { Recording }
import ../audio/span { Span, are_in_order, count_covered, is_in_one_span }
import ../audio/timeline { Timeline }
import ./breaths
import ./finding { Finding }
import ./frames { is_loud }
import ./listing {
  lists_each_flat_top, lists_each_mouth_click, lists_each_run, lists_no_fault_twice, sample_faults,
  timed_list,
}
import ./mouth_clicks
import ./noise
import ./offset { Offset }
import ./phrases { has_quiet, has_sustained_sound }
import ./room
import ./runs { is_run }
import ./seams
import ./threshold
import ./words

pub type Report {
  pub readonly recording: Recording,
  pub readonly threshold_db: F64,
  pub readonly timeline: Timeline,
  // Unlike a phrase, each of these starts and ends with a word.
  pub readonly speech: List<Span>,
  pub readonly breathing: List<Span>,
  pub readonly ringing: List<Span>,
  pub readonly room_tone: List<Span>,
  pub readonly noise: Measure,
  pub readonly findings: List<Finding>,
  // What the room tone would be if no pause were gated.
  clear: ProofOnly<List<Span>>,
}
  // A Timeline covers each of its samples exactly once, and this one has all of the recording's.
  claim @timeline.size == @recording.samples.size
  // The pauses are just the gaps between sustained sounds that have 200 ms of quiet, or are at an
  // end.
  claim phrases.is_divided_at(@timeline, @recording, @threshold_db)
  // The head, the gaps and the tail are just the stretches that have no word in them.
  claim words.is_the_speech(@speech, @recording, @threshold_db)
  // The threshold can't be so high or so low that everything falls on one side of it.
  claim @threshold_db == -38.0
    or (has_sustained_sound(@recording, @threshold_db) and has_quiet(@recording, @threshold_db))
  // Whatever the threshold is, a recording that holds -38 dBFS for 25 ms is never all one pause.
  claim if has_sustained_sound(@recording, -38.0) {
    any segment in @timeline.segments { segment.part == :phrase }
  }
  // Each run at full scale is one finding, and so is each run of digital silence.
  claim lists_each_run(@findings, :clipping, @recording.samples, :at_full_scale)
  claim lists_each_run(@findings, :silence, @recording.samples, :at_zero)
  claim lists_each_flat_top(@findings, @recording.samples)
  // A short sound that stands alone outside the speech is listed, and never as two clicks.
  claim lists_each_mouth_click(@findings, @recording, @speech)
  // Nothing else is listed on a clipped run or a flat top, though a splice's range may span one.
  claim lists_no_fault_twice(@findings)
  claim every found in @findings { found.span.end <= @recording.samples.size }
  claim every i in 1..@findings.size { @findings[i - 1].span.start <= @findings[i].span.start }
  // The noise is that of the room tone, with no sample counted twice.
  claim are_in_order(@room_tone)
    and every tone in @room_tone { tone.end <= @recording.samples.size }
  claim @noise.count == @room_tone.sum(tone => tone.size())
  claim @noise.sum == @room_tone.sum(tone => @recording.samples[tone.start..tone.end].sum(value))
  claim @noise.energy
    == @room_tone.sum(tone => @recording.samples[tone.start..tone.end].sum(square))
  // The room tone is every clear stretch of the pauses, unless it's one of a gate's scraps.
  claim room.are_the_clear_stretches(
    @clear,
    @recording,
    @threshold_db,
    @timeline.spans(:pause),
    @findings,
    @breathing,
    @ringing,
  )
  claim noise.lacks_just_the_scraps(@room_tone, @clear, @recording, @timeline.spans(:pause))
  // Speech can't make the room seem noisier than it is, and digital silence can't flatter it.
  claim every tone in @room_tone {
    any segment in @timeline.segments { segment.part == :pause and segment.span.contains(tone) }
  }
  claim every tone in @room_tone {
    every run: Span {
      if is_run(@recording.samples, :at_zero, run) { not tone.overlaps(run) }
    }
  }
  // No sample of a listed click is measured as noise.
  claim every tone in @room_tone {
    every found in @findings {
      if found.kind == :click { not tone.overlaps(found.span) }
    }
  }
  // Nor is a mouth click's ringing, even if that click is listed as clipping or as a flat top.
  claim mouth_clicks.is_the_ringing(@ringing, @recording, @speech)
  claim every ring in @ringing {
    every tone in @room_tone { not tone.overlaps(ring) }
  }
  // A breath is in a pause, and is too short to hide much of its room tone.
  claim room.could_be_breaths(@breathing, @recording.rate, @timeline.spans(:pause), @findings)
  // A breath stands 4 dB above some of the pauses' sound on each side of it.
  claim breaths.are_swells(@breathing, @recording, @timeline.spans(:pause))
  // A breath isn't measured as noise, and no splice starts or ends in one.
  claim every breath in @breathing {
    every tone in @room_tone { not tone.overlaps(breath) }
  }
  claim every breath in @breathing {
    every found in @findings {
      if found.kind == :seam {
        not breath.has(found.span.start) and not breath.has(found.span.last())
      }
    }
  }

pub fn Report.new(take recording: Recording) -> Report {
  claim identical(result.recording, old recording)

  threshold_db = threshold.quiet_threshold_db(recording)
  timeline = phrases.divide(recording, threshold_db)
  proof phrases.sustained_sound_makes_a_phrase(timeline, recording, threshold_db)
  speech = words.find_speech(recording, threshold_db)
  mouth = mouth_clicks.find(recording, speech)
  faults = sample_faults(recording, mouth)
  ringing = mouth.map(click => click.ringing)
  pauses = timeline.spans_of(:pause)
  sifted = room.sift_pauses(recording, threshold_db, pauses, faults, ringing)
  findings = timed_list(recording, faults, seams.find(recording, sifted.tone))
  proof listing.mouth_clicks_are_listed(recording, speech, mouth, faults, findings)
  proof room.splices_spoil_nothing(
    recording, threshold_db, pauses, sifted, ringing, faults, findings,
  )
  Report {
    noise: noise.measure(recording, sifted.tone),
    recording,
    threshold_db,
    timeline,
    speech,
    breathing: sifted.breathing,
    ringing,
    room_tone: sifted.tone,
    findings,
    clear: proof_only(sifted.clear),
  }
}

// The noise of one pause or of any other span, which is that of just the room tone in it.
pub fn Report.noise_in(self, span: Span) -> Measure {
  claim result.count == count_covered(@room_tone, span.start, span.end)
  claim result.energy == noise.energy_covered(@recording.samples, @room_tone, span.start, span.end)

  noise.measure_in(@recording, @room_tone, span)
}

// The findings that start in a span are those from the first of these places up to the second.
pub fn Report.places_starting_in(self, span: Span) -> (Size, Size) {
  claim result.0 <= result.1 <= @findings.size
  claim every i, found in @findings { (result.0 <= i < result.1) == span.has(found.span.start) }

  (
    @findings.partition_point(found => found.span.start < span.start),
    @findings.partition_point(found => found.span.start < span.end),
  )
}

// The DC offset of the room tone, or else of the whole recording, if it's worth a notice.
pub fn Report.offset(self) -> Offset? {
  spec samples = @recording.samples[..]
  claim if @room_tone.is_empty() {
    offset.is_notice_for(
      result,
      samples.size,
      samples.sum(value),
      samples.sum(square),
      @recording.rate,
    )
  } else {
    offset.is_notice_for(result, @noise.count, @noise.sum, @noise.energy, @recording.rate)
  }

  claim if result is some(found) { (found.remainder is :unknown) == @room_tone.is_empty() }

  if not @room_tone.is_empty() { return offset.of(@noise, @recording.rate) }
  overall = try offset.of(@recording.measure(@recording.whole()), @recording.rate)
  Offset { ..overall, remainder: :unknown }
}

// The noise can't be unknown if there's a plain pause of 400 ms, whatever else the recording has.
pub proof fn a_plain_pause_is_measured(report: Report, pause: Span) {
  spec rate = report.recording.rate

  require report.timeline.spans(:pause).has(pause) and pause.size() * 1000 >= rate * 400
  require every breath in report.breathing { not breath.overlaps(pause) }
  require every ring in report.ringing { not ring.overlaps(pause) }
  require every found in report.findings { found.kind == :seam or not found.span.overlaps(pause) }
  require every at in pause.start..pause.end {
    not is_loud(report.recording, report.threshold_db, at)
  }

  claim report.noise.count >= pause.size() - rate / 10

  spec middle = Span(pause.start + rate / 20, pause.end - rate / 20)

  // All of the middle is clear, so it's in one clear stretch.
  prove every at in middle.start..middle.end {
    holes.is_well_inside(report.timeline.spans(:pause), rate / 20, at)
      and not room.is_faulty(report.findings, rate, at)
  }

  is_in_one_span(report.clear, middle)

  // That's too long to be a gate's scrap.
  prove middle.size() >= rate * 3 / 10
  prove any tone in report.room_tone { tone.contains(middle) }
}
