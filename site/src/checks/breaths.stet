// Finds breaths, where a pause briefly swells above the hiss on both sides. The soft end of a word
// does the same, and isn't room tone either.
//
// This looks at the same readings as the splice check does, so it sees whatever that could.
import ../audio/recording { Recording, samples_in }
import ../audio/span { Span, are_in_order, size_within }
import ./patches { Patch }
import ./reading { Band, Reading, are_readings, is_read, reading_ms, readings_along }
import ./rises { Places, Rise, Row, longest_rise, stands_out }

// Between faults, a breath lasts at most a second, and 25 ms on each side.
pub spec fn is_brief(breath: Span, faultless: [Span], rate: Int) -> Bool {
  every part in faultless {
    min(part.end, breath.end) - max(part.start, breath.start) <= rate * 1050 / 1000
  }
}

// Whether one of the breath's readings stands out in its level or its treble.
pub spec fn is_swell(breath: Span, readings: [Reading]) -> Bool {
  opaque
  any band: Band {
    any top in 0..readings.size {
      breath.has(readings[top].span.start)
        and stands_out(readings.map(one => one.level_db(band)), top)
    }
  }
}

// Whether each breath is a swell among true readings of the pauses.
pub spec fn are_swells(breathing: [Span], recording: Recording, pauses: [Span]) -> Bool {
  opaque
  every breath in breathing {
    any readings: List<Reading> {
      are_read_in(pauses, readings, recording) and is_swell(breath, readings)
    }
  }
}

spec fn are_read_in(pauses: [Span], readings: [Reading], recording: Recording) -> Bool {
  are_readings(readings, recording) and every one in readings {
    any pause in pauses { pause.contains(one.span) }
  }
}

// `faultless` is the pauses without their faults. The breaths that are found may overlap.
pub fn find(recording: Recording, pauses: [Span], faultless: [Span]) -> List<Span> {
  proved require are_in_order(faultless)
  proved require every part in faultless {
    any pause in pauses { pause.contains(part) }
  }

  claim are_swells(result, recording, pauses)
  claim every breath in result {
    any pause in pauses { pause.contains(breath) }
  }

  claim every breath in result { is_brief(breath, faultless, recording.rate) }

  readings = readings_along(recording, faultless)

  // The very ends of a breath are lost in the hiss.
  margin = samples_in(reading_ms, recording.rate)
  (whole, treble) = (Row(readings, :whole), Row(readings, :treble))
  var breaths = List<Span>()
  for pause in pauses {
    bounds: Places = Span.between(
      readings.partition_point(one => one.span.start < pause.start),
      readings.partition_point(one => one.span.start < pause.end),
    ) else continue
    for rise in swells_in(recording, whole, treble, bounds) {
      breath = whole.samples_of(rise.places).widened_in(pause, margin)
      proof a_short_rise_is_brief(recording, faultless, readings, rise.places, breath)
      breaths.push(breath)
    }
  }

  breaths
}

// The rises in either band that weren't spliced in. `bounds` is the readings of one pause.
//
// The treble is judged first, since the level of dull hiss wavers too much to show a patch's hard
// edges. The level can add swells and set its own patches aside, but never undoes the treble's.
fn swells_in(recording: Recording, whole: Row, treble: Row, bounds: Places) -> List<Rise> {
  claim every rise in result { whole.is_rise(rise, bounds) or treble.is_rise(rise, bounds) }

  var swells = List<Rise>(), treble_patches = List<Patch>()
  for rise in treble.rises_in(bounds) {
    match patches.of(recording, treble, rise, bounds) {
      some(patch) => treble_patches.push(patch)
      none => swells.push(rise)
    }
  }

  for rise in rises_apart_from(treble_patches, whole, bounds) {
    if patches.of(recording, whole, rise, bounds) is none { swells.push(rise) }
  }

  swells
}

// The rises in the level that the treble's patches don't explain. A patch explains only its own
// hiss, so what stands above that is a rise too, as a dull breath is. It may run off the patch.
fn rises_apart_from(treble_patches: [Patch], whole: Row, bounds: Places) -> List<Rise> {
  claim every rise in result { whole.is_rise(rise, bounds) }

  var found =
    whole.rises_in(bounds).filter(rise => not patches.account_for(treble_patches, whole, rise))
  for patch in treble_patches {
    near = patch.places.widened_in(bounds, longest_rise)
    found += whole.rises_in(near, floor_db: patch.hiss_db(whole))
      .filter(rise => rise.places.overlaps(patch.places))
  }

  found
}

// Beside digital silence, the nearest readings may be a gate's scraps, and not hiss. So a short
// part there is compared with its own two ends as well.
pub fn find_beside_silence(
  recording: Recording,
  pauses: [Span],
  faultless: [Span],
  silences: [Span],
) -> List<Span> {
  proved require are_in_order(silences)
  proved require every part in faultless {
    any pause in pauses { pause.contains(part) }
  }

  claim are_swells(result, recording, pauses)
  claim every breath in result {
    breath.size() <= recording.rate and any pause in pauses { pause.contains(breath) }
  }

  longest = longest_rise * samples_in(reading_ms, recording.rate)
  var breaths = List<Span>()
  for part in faultless {
    touches_silence = size_within(part.widened(1), silences) > 0
    if touches_silence and part.size() <= longest { breaths += find(recording, [part], [part]) }
  }

  breaths
}

proof fn a_short_rise_is_brief(
  recording: Recording,
  faultless: [Span],
  readings: [Reading],
  places: Places,
  breath: Span,
) {
  spec size = recording.rate / 40

  require are_readings(readings, recording) and places.end <= readings.size and places.size() <= 40
  require every part in faultless {
    every at in part.start..part.end - size { is_read(readings, at) }
  }

  require breath.start >= readings[places.start].span.start - size
  require breath.end <= readings[places.last()].span.end + size

  claim is_brief(breath, faultless, recording.rate)

  prove every part in faultless {
    min(part.end, breath.end) - max(part.start, breath.start) <= 42 * size
  } by {
    spec start = max(part.start, breath.start) + size
    spec end = min(part.end, breath.end) - size
    readings_reach_only_so_far(recording, readings, places.start, places.last(), start, end)
  }
}

proof fn readings_reach_only_so_far(
  recording: Recording,
  readings: [Reading],
  first: Int,
  last: Int,
  start: Int,
  end: Int,
) {
  require are_readings(readings, recording) and 0 <= first <= last < readings.size
  require readings[first].span.start <= start and end <= readings[last].span.end
  require every at in start..end { is_read(readings, at) }
  decreases last
  claim end - start <= (last + 1 - first) * (recording.rate / 40)

  if first < last {
    spec cut = min(end, readings[last].span.start)

    if start < cut {
      readings_reach_only_so_far(recording, readings, first, last - 1, start, cut)
    }
  }
}
