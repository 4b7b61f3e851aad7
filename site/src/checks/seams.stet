// Finds likely splices, where steady room tone gives way at once to a different steady room tone.
//
// The room tone is cut into short readings, and those from all the pauses go in one row. So a seam
// that's hidden under a phrase shows too, between the readings on either side of that phrase.
import ../audio/measure
import ../audio/recording { Recording, samples_in }
import ../audio/span { Span, is_covered }
import ./reading {
  Band, Reading, least_step_db, level_db, levels, mean, power, reading_ms, readings_of,
}

const readings_a_side = 5

// A faint swell can have nearly all of its small step at one sample, but not this much.
const least_sudden_db = 3.0

// Steps this close in the level and in the treble are the same step.
const same_step_within_db = 2.0

// The span is one sample if the change is in the open. Otherwise the change is somewhere in it.
pub data Seam { span: Span, band: Band, before_db: F64, after_db: F64 }

fn Seam.rise_db(self) -> F64 { @after_db - @before_db }
fn Seam.step_db(self) -> F64 { @rise_db().abs() }

pub fn Seam.describe(self) -> Text {
  change = match (@band, @after_db > @before_db) {
    (:whole, true) => "rises by {@step_db().to_fixed(0)} dB"
    (:whole, false) => "falls by {@step_db().to_fixed(0)} dB"
    (:treble, true) => "turns brighter"
    (:treble, false) => "turns duller"
  }

  if @span.size() == 1 { "Hiss {change}" } else { "Hiss {change} somewhere in here" }
}

// Whether one sample has all but 2 dB of the step, and 3 dB or more. This reads a little past each
// end.
pub fn Seam.is_sudden(self, recording: Recording) -> Bool {
  at = pinpoint(recording.samples, self).span.start
  size = samples_in(reading_ms, recording.rate)
  just_before = level_db(recording.samples, Span(at - size, at), @band)
  just_after = level_db(recording.samples, Span(at, at + size), @band)
  (just_after - just_before).abs() >= max(@step_db() - 2.0, least_sudden_db)
}

spec fn has_both_ends(room_tone: [Span], span: Span) -> Bool {
  is_covered(room_tone, span.start) and is_covered(room_tone, span.last())
}

pub fn find(recording: Recording, room_tone: [Span]) -> List<Seam> {
  claim every seam in result { has_both_ends(room_tone, seam.span) }

  readings = room_tone.flat_map(tone => readings_of(recording, tone))

  // A seam starts in one reading and ends in another.
  prove every one in readings { has_both_ends(room_tone, one.span) }
  var seams = List<Seam>()
  var at = 0
  while at < readings.size {
    if Band.all.filter_map(band => cleanest_step_at(readings, at, band)).first() is some(seam) {
      is_in_the_open = room_tone.any(tone => tone.contains(seam.span))
      span = if is_in_the_open { pinpoint(recording.samples, seam).span } else { seam.span }
      seams.push(Seam { ..plainest_change(readings, at, seam), span })
      at += readings_a_side
    }

    at += 1
  }

  seams
}

// A step begins to show a reading early, while one side still has some of the other's hiss in it.
fn cleanest_step_at(readings: [Reading], at: Int, band: Band) -> Seam? {
  claim if result is some(found) {
    1 <= at < readings.size - 1
      and found.span.start == readings[at - 1].span.start
      and found.span.end == readings[at + 1].span.end
  }

  seam = try step_at(readings, at, band)
  if step_at(readings, at + 1, band) is some(next) and next.step_db() > seam.step_db() {
    return none
  }

  seam
}

// The treble moves with the level, and may show a step first. The tone has changed only if the
// treble has a step that the level hasn't.
fn plainest_change(readings: [Reading], at: Int, found: Seam) -> Seam {
  level = change_at(readings, at, :whole)
  is_in_the_level = level.step_db() >= least_step_db
    or level.rise_db().is_near(found.rise_db(), same_step_within_db)
  if is_in_the_level { level } else { found }
}

fn step_at(readings: [Reading], at: Int, band: Band) -> Seam? {
  if at < readings_a_side or at + readings_a_side >= readings.size { return none }
  change = change_at(readings, at, band)
  (before, after) = sides(readings, at, band)

  // A fade changes the level too, but it isn't steady on both sides.
  is_steady = max(spread(before), spread(after)) <= change.step_db() / 2.0
  if change.step_db() >= least_step_db and is_steady { change } else { none }
}

fn change_at(readings: [Reading], at: Int, band: Band) -> Seam {
  (before, after) = sides(readings, at, band)
  Seam {
    span: Span(readings[at - 1].span.start, readings[at + 1].span.end),
    band,
    before_db: mean(before),
    after_db: mean(after),
  }
}

// The levels before this reading and those after it, since it may straddle the change.
fn sides(readings: [Reading], at: Int, band: Band) -> (List<F64>, List<F64>) {
  (
    levels(readings[at - readings_a_side..at], band),
    levels(readings[at + 1..at + 1 + readings_a_side], band),
  )
}

fn spread(values: [F64]) -> F64 {
  var low = values[0], high = values[0]
  for value in values { (low, high) = (min(low, value), max(high, value)) }

  high - low
}

// Narrows a seam to the sample that best parts the old hiss from the new. Each sample is evidence
// for one or the other, and the evidence for the old is at its greatest just before the change.
pub fn pinpoint(samples: [i16], seam: Seam) -> Seam {
  require seam.span.size() > 1
  claim seam.span.contains(result.span)

  (before, after) =
    (measure.amplitude(seam.before_db).powi(2), measure.amplitude(seam.after_db).powi(2))
  var evidence = 0.0, most = 0.0, change = seam.span.start + 1
  for at in seam.span.start + 1..seam.span.last() {
    evidence += (after / before).ln() + power(samples, at, seam.band) * (1.0 / after - 1.0 / before)
    if evidence > most { (most, change) = (evidence, at + 1) }
  }

  Seam { ..seam, span: Span(change, change + 1) }
}
