// Finds breaths, where a pause briefly swells above the hiss on both sides. The soft end of a word
// does the same, and isn't room tone either.
//
// This looks at the same readings as the splice check does, so it sees whatever that could.
import ../audio/pitch { has_pitch }
import ../audio/recording { Recording, samples_in }
import ../audio/span { Span, are_in_order, size_within }
import ./frames { silence_db }
import ./reading {
  Band, Reading, are_readings, is_read, level_db, levels, mean, reading_ms, readings_along,
}
import ./seams { Seam, least_step_db, pinpoint }

// These are counts of readings: 1 s, 100 ms and 200 ms.
const longest_breath = 40
const window = 4
const past_a_phrase = 8

// A rise lasts until it's this near the hiss.
const edge_db = 1.5

// A patch of spliced-in hiss lasts 200 ms or more, and is this near its loudest at both ends.
const shortest_patch = 8
const level_within_db = 2.0

// Most of a faint swell is that near too. So a patch's ends may sag by only this share of its
// height, and by this much in the treble if it's found by its level.
const sag_share = 0.2
const treble_sag_db = 0.75

// A breath that runs into a patch hides it, so it has to stand higher than a rumble does by chance.
const beside_a_patch_db = 6.0

// Between faults, a breath lasts at most a second, and 25 ms on each side.
pub spec fn is_brief(breath: Span, faultless: [Span], rate: Int) -> Bool {
  every part in faultless {
    min(part.end, breath.end) - max(part.start, breath.start) <= rate * 1050 / 1000
  }
}

// Whether one of the breath's readings stands out in its level or its treble.
pub spec fn is_swell(breath: Span, readings: [Reading]) -> Bool {
  opaque
  any band: Band {
    any top in 0..readings.size {
      breath.has(readings[top].span.start)
        and stands_out(readings.map(one => one.level_db(band)), top)
    }
  }
}

// A reading, and the four that start with it, are 4 dB above four within a second on each side.
spec fn stands_out(row: [F64], top: Int) -> Bool {
  opaque
  0 <= top < row.size and any before in max(0, top - 40)..=top {
    any after in top + 3..min(top + 44, row.size + 3) {
      min(row[top], mean_up_to(row, top + 3))
        >= max(mean_up_to(row, before), mean_up_to(row, after)) + 4.0
    }
  }
}

// The mean of the four levels that end with this one. They may hang over either end of the row.
spec fn mean_up_to(row: [F64], last: Int) -> F64 {
  require 0 <= last < row.size + 3

  mean(row[max(0, last - 3)..min(last + 1, row.size)])
}

// Whether each breath is a swell among true readings of the pauses.
pub spec fn are_swells(breathing: [Span], recording: Recording, pauses: [Span]) -> Bool {
  opaque
  every breath in breathing {
    any readings: List<Reading> {
      are_read_in(pauses, readings, recording) and is_swell(breath, readings)
    }
  }
}

spec fn are_read_in(pauses: [Span], readings: [Reading], recording: Recording) -> Bool {
  are_readings(readings, recording) and every one in readings {
    any pause in pauses { pause.contains(one.span) }
  }
}

// `faultless` is the pauses without their faults. The breaths that are found may overlap.
pub fn find(recording: Recording, pauses: [Span], faultless: [Span]) -> List<Span> {
  proved require are_in_order(faultless)
  proved require every part in faultless {
    any pause in pauses { pause.contains(part) }
  }

  claim are_swells(result, recording, pauses)
  claim every breath in result {
    any pause in pauses { pause.contains(breath) }
  }

  claim every breath in result { is_brief(breath, faultless, recording.rate) }

  readings = readings_along(recording, faultless)

  // The very ends of a breath are lost in the hiss.
  margin = samples_in(reading_ms, recording.rate)
  (whole, treble) = (Row(readings, :whole), Row(readings, :treble))
  var breaths = List<Span>()
  for pause in pauses {
    invariant every found in breaths { is_swell(found, readings) }

    own = Span.between(
      readings.partition_point(one => one.span.start < pause.start),
      readings.partition_point(one => one.span.start < pause.end),
    ) else continue
    for rise in swells_in(recording, whole, treble, own) {
      heard = Span(readings[rise.start].span.start, readings[rise.last()].span.end)
      breath = heard.widened_in(pause, margin)
      proof a_short_rise_is_brief(recording, faultless, readings, rise, breath)
      breaths.push(breath)
    }
  }

  breaths
}

// The rises in either band that weren't spliced in. The level of dull hiss wavers too much to show
// a patch's hard edges, but its treble holds steady. So a patch in the treble is one in both,
// though a dull breath on it shows only in the level.
fn swells_in(recording: Recording, whole: Row, treble: Row, pause: Span) -> List<Span> {
  claim every rise in result { whole.is_rise(rise, pause) or treble.is_rise(rise, pause) }

  var swells = List<Span>(), patches = List<Span>()
  for rise in treble.rises_in(pause) {
    if treble.is_spliced_in(recording, rise, pause) {
      patches.push(treble.without_faint_ends(rise.span))
    } else {
      swells.push(rise.span)
    }
  }

  var rises = whole.rises_in(pause).filter(rise => not whole.is_just_a_patch(rise, patches))
  for patch in patches { rises += whole.rises_on(patch, pause) }
  for rise in rises {
    if not whole.is_spliced_in(recording, rise, pause) { swells.push(rise.span) }
  }

  swells
}

// Beside digital silence, the nearest readings may be a gate's scraps, and not hiss. So a short
// part there is compared with its own two ends as well.
pub fn find_beside_silence(
  recording: Recording,
  pauses: [Span],
  faultless: [Span],
  silences: [Span],
) -> List<Span> {
  proved require are_in_order(silences)
  proved require every part in faultless {
    any pause in pauses { pause.contains(part) }
  }

  claim are_swells(result, recording, pauses)
  claim every breath in result {
    breath.size() <= recording.rate and any pause in pauses { pause.contains(breath) }
  }

  longest = longest_breath * samples_in(reading_ms, recording.rate)
  var breaths = List<Span>()
  for part in faultless {
    invariant are_swells(breaths, recording, pauses)

    touches_silence = size_within(part.widened(1), silences) > 0
    if touches_silence and part.size() <= longest { breaths += find(recording, [part], [part]) }
  }

  breaths
}

// One band's levels in all the pauses, end to end. Its methods' spans count readings, not samples.
// `means[i]` is the mean of the window that ends with reading i, which may hang over either end.
type Row { readings: [Reading], band: Band, levels: List<F64>, means: List<F64> }
  claim identical(@levels[..], @readings.map(one => one.level_db(@band)))
  claim @means.size == @levels.size + 3
    and every i, level in @means { identical(level, mean_up_to(@levels, i)) }

fn Row.new(readings: [Reading], band: Band) -> Row {
  all = levels(readings, band)
  means = List.filled_by(
    all.size + window - 1,
    i => mean(all[max(0, i + 1 - window)..min(i + 1, all.size)]),
  )
  Row { readings, band, levels: all, means }
}

// Some readings in a row, and the level of the hiss that they stand above.
type Rise { span: Span, hiss_db: F64 }

spec fn Row.is_rise(self, rise: Span, pause: Span) -> Bool {
  pause.contains(rise)
    and rise.size() <= 40
    and any top in rise.start..rise.end { stands_out(@levels, top) }
}

// The hiss is taken to be no lower than `floor_db`.
fn Row.rises_in(self, pause: Span, floor_db: F64 = silence_db) -> List<Rise> {
  claim every rise in result { @is_rise(rise.span, pause) }

  var rises = List<Rise>()
  for at in pause.start..pause.end {
    if rises.last() is some(latest) and latest.span.has(at) { continue }

    // Between two splices, the far hiss isn't the hiss that a breath rises from.
    found = @rise_at(at, pause, longest_breath, floor_db)
      else @rise_at(at, pause, longest_breath / 2, floor_db)
    if found is some(rise) { rises.push(rise) }
  }

  rises
}

// What stands above a patch's own hiss, which is that of its quieter end. It may run off the patch.
fn Row.rises_on(self, patch: Span, pause: Span) -> List<Rise> {
  claim every rise in result { @is_rise(rise.span, pause) }

  // The first and last readings may each straddle a splice.
  floor_db = min(@means[patch.start + window], @means[patch.last() - 1])
  near = patch.widened_in(pause, longest_breath)
  @rises_in(near, floor_db: floor_db).filter(rise => rise.span.overlaps(patch))
}

// A breath may run into a phrase, so the hiss on that side is looked for just past the phrase too.
fn Row.rise_at(self, at: Int, pause: Span, reach: Int, floor_db: F64) -> Rise? {
  proved require pause.has(at) and reach <= 40
  claim if result is some(found) { @is_rise(found.span, pause) }

  first = max(0, max(at - reach, pause.start - past_a_phrase + window - 1))
  end = min(@means.size, min(at + reach + window, pause.end + past_a_phrase))
  ahead = at + window - 1
  hiss_db = max(floor_db, max(lowest(@means[first..at + 1]), lowest(@means[ahead..end])))
  is_raised = min(@levels[at], @means[ahead]) >= hiss_db + least_step_db
  if not is_raised { return none }
  prove stands_out(@levels, at)

  span = Span(@foot(at, -1, pause, hiss_db), @foot(at, 1, pause, hiss_db) + 1)
  if span.size() > longest_breath { none } else { Rise { span, hiss_db } }
}

// Walks outward to a rise's last reading. Where the hiss is lower on this side, it goes on
// downhill.
fn Row.foot(self, from: Int, step: Int, pause: Span, hiss_db: F64) -> Int {
  proved require pause.has(from)
  claim pause.has(result) and if step < 0 { result <= from } else { result >= from }

  var at = from
  while pause.has(at + step) {
    beyond_db = @levels.get(at + 2 * step) else hiss_db
    if @levels[at + step] < min(hiss_db, beyond_db) + edge_db { break }
    at += step
  }

  at
}

// Whether a rise is centered on a patch, and has no window that stands out beside the patches.
fn Row.is_just_a_patch(self, rise: Rise, patches: [Span]) -> Bool {
  near = patches.filter(patch => patch.is_near(rise.span, 1))
  for end in rise.span.start + window..=rise.span.end {
    is_beside = not near.any(patch => patch.is_near(Span(end - window, end), 1))
    if is_beside and @means[end - 1] >= rise.hiss_db + beside_a_patch_db { return false }
  }

  near.any(patch => patch.has(rise.span.middle()))
}

// Louder hiss between two splices rises too, but it's level, and it starts and stops at once.
fn Row.is_spliced_in(self, recording: Recording, found: Rise, pause: Span) -> Bool {
  rise = @without_faint_ends(found.span)
  if rise.size() < shortest_patch { return false }

  // The first and last readings may each straddle a splice.
  ends_db = min(@levels[rise.start + 1], @levels[rise.last() - 1])
  open_ends = [rise.start, rise.last()].filter(at => pause.has(at - 2) and pause.has(at + 2))

  // One reading of dull hiss can seem to have a pitch by chance.
  middle = @readings[rise.middle() - 1..rise.middle() + 1]
  @means[rise.start + window..rise.last()].all(level => level <= ends_db + level_within_db)
    and @has_full_ends(recording, rise, found.hiss_db)
    and open_ends.all(at => @seam_at(at).is_sudden(recording))
    and not middle.all(one => has_pitch(recording, one.span))
}

// Whether a rise is at nearly its full height in its very first and last 25 ms. This needs no hiss
// beside them, so it also tells a breath that fills a short pause.
fn Row.has_full_ends(self, recording: Recording, rise: Span, hiss_db: F64) -> Bool {
  middle = @readings[rise.start + 2..rise.end - 2]
  top_db = mean(levels(middle, @band))
  start = @change_in(recording, rise.start, hiss_db, top_db)
  end = @change_in(recording, rise.end - 2, top_db, hiss_db)
  size = samples_in(reading_ms, recording.rate)
  ends = [Span(start, start + size), Span(end - size, end)]
  most_sag_db = min(level_within_db, (top_db - hiss_db) * sag_share)

  // A wavering level can pass by chance. The treble still shows a swell, even if it's too slight
  // to be a rise there.
  sag_db(recording, middle, ends, @band) <= most_sag_db
    and (@band == :treble or sag_db(recording, middle, ends, :treble) <= treble_sag_db)
}

// How far some ends are below the readings between them, on average.
fn sag_db(recording: Recording, middle: [Reading], ends: [Span], band: Band) -> F64 {
  mean(levels(middle, band)) - mean(ends.map(span => level_db(recording.samples, span, band)))
}

// The sample, in this reading or the next, that best parts one level from the other.
fn Row.change_in(self, recording: Recording, at: Int, before_db: F64, after_db: F64) -> Size {
  span = @readings[at].span.joined(@readings[at + 1].span)
  pinpoint(recording.samples, Seam { span, band: @band, before_db, after_db }).span.start
}

// By chance, a rise may begin or end with a few readings of the hiss beside it.
fn Row.without_faint_ends(self, rise: Span) -> Span {
  least_db = mean(@levels[rise.start..rise.end]) - least_step_db
  var first = rise.start, last = rise.last()
  while @levels[first] < least_db { first += 1 }
  while @levels[last] < least_db { last -= 1 }

  Span(first, last + 1)
}

fn Row.seam_at(self, at: Int) -> Seam {
  Seam {
    span: Span(@readings[at - 1].span.start, @readings[at + 1].span.end),
    band: @band,
    before_db: @means[at - 1],
    after_db: @means[at + window],
  }
}

fn lowest(values: [F64]) -> F64 { values.min() else panic("there's always a window") }

proof fn a_short_rise_is_brief(
  recording: Recording,
  faultless: [Span],
  readings: [Reading],
  rise: Span,
  breath: Span,
) {
  spec size = recording.rate / 40

  require are_readings(readings, recording) and rise.end <= readings.size and rise.size() <= 40
  require every part in faultless {
    every at in part.start..part.end - size { is_read(readings, at) }
  }

  require breath.start >= readings[rise.start].span.start - size
  require breath.end <= readings[rise.last()].span.end + size

  claim is_brief(breath, faultless, recording.rate)

  prove every part in faultless {
    min(part.end, breath.end) - max(part.start, breath.start) <= 42 * size
  } by {
    spec start = max(part.start, breath.start) + size
    spec end = min(part.end, breath.end) - size
    readings_reach_only_so_far(recording, readings, rise.start, rise.last(), start, end)
  }
}

proof fn readings_reach_only_so_far(
  recording: Recording,
  readings: [Reading],
  first: Int,
  last: Int,
  start: Int,
  end: Int,
) {
  require are_readings(readings, recording) and 0 <= first <= last < readings.size
  require readings[first].span.start <= start and end <= readings[last].span.end
  require every at in start..end { is_read(readings, at) }
  decreases last
  claim end - start <= (last + 1 - first) * (recording.rate / 40)

  if first < last {
    spec cut = min(end, readings[last].span.start)

    if start < cut {
      readings_reach_only_so_far(recording, readings, first, last - 1, start, cut)
    }
  }
}
