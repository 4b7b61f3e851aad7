// Tells a patch of spliced-in hiss from a swell. Both rise above the hiss around them, but a patch
// is level, and it starts and stops at once.
import ../audio/pitch { has_pitch }
import ../audio/recording { Recording, samples_in }
import ../audio/span { Span }
import ./reading { Band, Reading, least_step_db, level_db, levels, mean, reading_ms }
import ./rises { Places, Rise, Row, window }
import ./seams { Seam, pinpoint }

// A patch lasts 8 readings or more, which is 200 ms, and is this near its loudest at both ends.
const shortest_patch = 8
const level_within_db = 2.0

// Most of a faint swell is that near too. So a patch's ends may sag by only this share of its
// height, and by this much in the treble if it's found by its level.
const sag_share = 0.2
const treble_sag_db = 0.75

// A breath that runs into a patch hides it, so it has to stand higher than a rumble does by chance.
const beside_a_patch_db = 6.0

// A splice seldom falls just between two readings. So this many at each end of a patch may straddle
// it, and so may this many beside it. Those have some of each hiss, and the level of neither.
const straddling = 1

// A splice is looked for in the reading that may straddle it, and in the next one inward.
const edge_readings = straddling + 1

pub type Patch { pub readonly places: Places }

// The readings that have just the patch's own hiss.
fn Patch.inside(self) -> Places { trimmed(@places, straddling) }

// Whether some readings are on the patch, or straddle one of its splices.
fn Patch.touches(self, other: Places) -> Bool { @places.is_near(other, straddling) }

// The level of its own hiss. That's taken at its quieter end, since a breath may be on the other.
pub fn Patch.hiss_db(self, row: Row) -> F64 {
  min(row.mean_from(@inside().start), row.mean_to(@inside().last()))
}

// This is none if the rise is a swell. `bounds` is the readings of its pause.
pub fn of(recording: Recording, row: Row, rise: Rise, bounds: Places) -> Patch? {
  patch = Patch { places: without_faint_ends(row, rise.places) }
  is_spliced_in = patch.places.size() >= shortest_patch
    and patch.is_level(row)
    and patch.has_full_ends(recording, row, rise.hiss_db)
    and [patch.places.start, patch.places.last()].all(
      at => is_hard_edge(recording, row, at, bounds)
    )
    and not patch.hums(recording, row)
  if is_spliced_in { patch } else { none }
}

// Whether a rise is centered on one of the patches, and has no window that stands out beside them.
pub fn account_for(patches: [Patch], row: Row, rise: Rise) -> Bool {
  near = patches.filter(patch => patch.touches(rise.places))
  for first in rise.places.start..=rise.places.end - window {
    is_beside = not near.any(patch => patch.touches(Span(first, first + window)))
    if is_beside and row.mean_from(first) >= rise.hiss_db + beside_a_patch_db { return false }
  }

  near.any(patch => patch.places.has(rise.places.middle()))
}

// By chance, a rise may begin or end with a few readings of the hiss beside it.
fn without_faint_ends(row: Row, places: Places) -> Places {
  least_db = mean(row.levels[places.start..places.end]) - least_step_db
  var first = places.start, last = places.last()
  while row.levels[first] < least_db { first += 1 }
  while row.levels[last] < least_db { last -= 1 }

  Span(first, last + 1)
}

// Whether no window in it is much louder than its ends.
fn Patch.is_level(self, row: Row) -> Bool {
  inside = @inside()
  most_db = min(row.levels[inside.start], row.levels[inside.last()]) + level_within_db
  for first in inside.start..=inside.end - window {
    if row.mean_from(first) > most_db { return false }
  }

  true
}

// Whether it's at nearly its full height in its very first and last 25 ms. This needs no hiss
// beside them, so it also tells a breath that fills a short pause.
fn Patch.has_full_ends(self, recording: Recording, row: Row, hiss_db: F64) -> Bool {
  between = trimmed(@places, edge_readings)
  middle = row.readings[between.start..between.end]
  top_db = mean(levels(middle, row.band))
  start = change_in(recording, row, Span(@places.start, between.start), hiss_db, top_db)
  end = change_in(recording, row, Span(between.end, @places.end), top_db, hiss_db)
  size = samples_in(reading_ms, recording.rate)
  ends = [Span(start, start + size), Span(end - size, end)]
  most_sag_db = min(level_within_db, (top_db - hiss_db) * sag_share)

  // A wavering level can pass by chance. The treble still shows a swell, even if it's too slight
  // to be a rise there.
  sag_db(recording, middle, ends, row.band) <= most_sag_db
    and (row.band == :treble or sag_db(recording, middle, ends, :treble) <= treble_sag_db)
}

// The sample, in some readings, that best parts one level from the other.
fn change_in(recording: Recording, row: Row, edge: Places, before_db: F64, after_db: F64) -> Size {
  seam = Seam { span: row.samples_of(edge), band: row.band, before_db, after_db }
  pinpoint(recording.samples, seam).span.start
}

// How far some ends are below the readings between them, on average.
fn sag_db(recording: Recording, middle: [Reading], ends: [Span], band: Band) -> F64 {
  mean(levels(middle, band)) - mean(ends.map(span => level_db(recording.samples, span, band)))
}

// Whether the hiss jumps at once, in a reading that may straddle a splice or in one beside it.
fn is_hard_edge(recording: Recording, row: Row, at: Int, bounds: Places) -> Bool {
  (before, after) = (at - 1, at + 1)

  // A jump is measured up to a reading further out. So an edge that's at a phrase, or at an end of
  // the recording, has no hiss beside it to tell by.
  if not (bounds.has(before - 1) and bounds.has(after + 1)) { return true }
  seam = Seam {
    span: row.samples_of(Span(before, after + 1)),
    band: row.band,
    before_db: row.mean_to(before),
    after_db: row.mean_from(after),
  }

  seam.is_sudden(recording)
}

// One reading of dull hiss can seem to have a pitch by chance, so both of the middle two have to.
fn Patch.hums(self, recording: Recording, row: Row) -> Bool {
  [@places.middle() - 1, @places.middle()].all(at => has_pitch(recording, row.readings[at].span))
}

fn trimmed(places: Places, by: Size) -> Places { Span(places.start + by, places.end - by) }
