// Finds rises, where a pause's readings stand above the hiss on both sides for up to a second.
// Whether a rise is a breath or a patch of spliced-in hiss is for breaths.stet and patches.stet.
import ../audio/span { Span }
import ./frames { silence_db }
import ./reading { Band, Reading, least_step_db, levels, mean }

// These are counts of readings: 1 s, 100 ms and 200 ms.
pub const longest_rise = 40
pub const window = 4
const past_a_phrase = 8

// A rise lasts until it's this near the hiss.
const edge_db = 1.5

// Some neighboring readings, by their places in a Row. It counts readings, and not samples.
pub type Places = Span

// `hiss_db` is the level that it stands above.
pub data Rise { places: Places, hiss_db: F64 }

// A reading, and the four that start with it, are 4 dB above four within a second on each side.
pub spec fn stands_out(row: [F64], top: Int) -> Bool {
  opaque
  0 <= top < row.size and any before in max(0, top - 40)..=top {
    any after in top + 3..min(top + 44, row.size + 3) {
      min(row[top], mean_up_to(row, top + 3))
        >= max(mean_up_to(row, before), mean_up_to(row, after)) + 4.0
    }
  }
}

// The mean of the four levels that end with this one. They may hang over either end of the row.
spec fn mean_up_to(row: [F64], last: Int) -> F64 {
  require 0 <= last < row.size + 3

  mean(row[max(0, last - 3)..min(last + 1, row.size)])
}

// One band's levels in all the pauses, end to end. `means[i]` is the mean of the window that ends
// with reading i, which may hang over either end.
pub type Row {
  pub readonly readings: [Reading],
  pub readonly band: Band,
  pub readonly levels: List<F64>,
  means: List<F64>,
}
  claim identical(@levels[..], @readings.map(one => one.level_db(@band)))
  claim @means.size == @levels.size + 3
    and every i, level in @means { identical(level, mean_up_to(@levels, i)) }

pub fn Row.new(readings: [Reading], band: Band) -> Row {
  all = levels(readings, band)
  means = List.filled_by(
    all.size + window - 1,
    i => mean(all[max(0, i + 1 - window)..min(i + 1, all.size)]),
  )
  Row { readings, band, levels: all, means }
}

// The mean level of the window that starts with a reading, and of the one that ends with it.
pub fn Row.mean_from(self, first: Int) -> F64 { @means[first + window - 1] }
pub fn Row.mean_to(self, last: Int) -> F64 { @means[last] }

// The samples from the first of some readings to the last.
pub fn Row.samples_of(self, places: Places) -> Span {
  Span(@readings[places.start].span.start, @readings[places.last()].span.end)
}

pub spec fn Row.is_rise(self, rise: Rise, bounds: Places) -> Bool {
  bounds.contains(rise.places)
    and rise.places.size() <= 40
    and any top in rise.places.start..rise.places.end { stands_out(@levels, top) }
}

// `bounds` is a pause's readings, or some of them. The hiss is taken to be no lower than
// `floor_db`.
pub fn Row.rises_in(self, bounds: Places, floor_db: F64 = silence_db) -> List<Rise> {
  claim every rise in result { @is_rise(rise, bounds) }

  var rises = List<Rise>()
  for at in bounds.start..bounds.end {
    if rises.last() is some(latest) and latest.places.has(at) { continue }

    // Between two splices, the far hiss isn't the hiss that a breath rises from.
    found = @rise_at(at, bounds, longest_rise, floor_db)
      else @rise_at(at, bounds, longest_rise / 2, floor_db)
    if found is some(rise) { rises.push(rise) }
  }

  rises
}

// A breath may run into a phrase, so the hiss on that side is looked for just past the phrase too.
fn Row.rise_at(self, at: Int, bounds: Places, reach: Int, floor_db: F64) -> Rise? {
  proved require bounds.has(at) and reach <= 40
  claim if result is some(found) { @is_rise(found, bounds) }

  // Each of these is a window, by its last reading. `ahead` is the one that starts here.
  first = max(0, max(at - reach, bounds.start - past_a_phrase + window - 1))
  end = min(@means.size, min(at + reach + window, bounds.end + past_a_phrase))
  ahead = at + window - 1
  hiss_db = max(floor_db, max(lowest(@means[first..at + 1]), lowest(@means[ahead..end])))
  is_raised = min(@levels[at], @means[ahead]) >= hiss_db + least_step_db
  if not is_raised { return none }
  prove stands_out(@levels, at)

  places = Span(@foot(at, -1, bounds, hiss_db), @foot(at, 1, bounds, hiss_db) + 1)
  if places.size() > longest_rise { none } else { Rise { places, hiss_db } }
}

// Walks outward to a rise's last reading. Where the hiss is lower on this side, it goes on
// downhill.
fn Row.foot(self, from: Int, step: Int, bounds: Places, hiss_db: F64) -> Int {
  proved require bounds.has(from)
  claim bounds.has(result) and if step < 0 { result <= from } else { result >= from }

  var at = from
  while bounds.has(at + step) {
    beyond_db = @levels.get(at + 2 * step) else hiss_db
    if @levels[at + step] < min(hiss_db, beyond_db) + edge_db { break }
    at += step
  }

  at
}

fn lowest(values: [F64]) -> F64 { values.min() else panic("there's always a window") }
