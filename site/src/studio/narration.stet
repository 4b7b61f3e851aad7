// Makes a long narration with hidden faults, and keeps a list of where they were put.
import random { Rng }
import ../audio/measure { amplitude, full_scale }
import ../audio/recording { Recording }
import ../audio/span { Span }
import ../checks/finding { Kind }
import ./damage
import ./hiss { Hiss }
import ./voice { rate, some_ms }

const quiet_room_db = -66.0
const flat_top_ceiling = 19_000.0

pub table Length | label: Str         | phrases: Int | faults: Int {
  page           | "About 1 minute"   | 18           | 6
  scene          | "About 3 minutes"  | 56           | 10
  chapter        | "About 10 minutes" | 186          | 20
}

pub table Difficulty | label: Str | flat_samples: Int | click: F64 | seam_db: F64 | mute_ms: Int {
  obvious            | "Obvious"  | 8                 | 14_000.0   | 13.0         | 220
  moderate           | "Moderate" | 6                 | 5000.0     | 9.0          | 90
  subtle             | "Subtle"   | 5                 | 1200.0     | 6.0          | 25
}

// The same order always gives the same narration.
pub data Order { number: Int, length: Length, difficulty: Difficulty }
pub data Fault { kind: Kind, span: Span }
pub data Narration { recording: Recording, faults: List<Fault> }

data Booth { rng: Rng, room: Hiss, difficulty: Difficulty, pitch: F64, is_noisy: Bool = false }

pub fn record(order: Order) -> Narration {
  var rng = random.new(order.number)
  plan = plan_faults(edit rng, order.length)
  pitch = 100.0 + 90.0 * rng.float()
  room = Hiss(rng.below(1 << 32))
  var booth = Booth { rng, room, difficulty: order.difficulty, pitch }

  var lead_in = List.filled(rate * 3 / 4, 0.0)
  booth.add_room_tone(edit lead_in)
  var samples = lead_in.map(to_sample), faults = List<Fault>()
  for planned in plan {
    (sound, fault) = booth.read_line(planned)
    if fault is some(made) {
      faults.push(Fault { ..made, span: made.span.moved(samples.size) })
    }

    samples += sound.map(to_sample)
  }

  Narration { recording: Recording(rate, samples), faults }
}

// Says which fault each phrase gets, if any. Every kind is used at least once.
fn plan_faults(edit rng: Rng, length: Length) -> List<Kind?> {
  var plan: List<Kind?> = Kind.all.map(kind => some(kind))
  while plan.size < length.faults { plan.push(rng.choice(Kind.all)) }
  while plan.size < length.phrases { plan.push(none) }
  rng.shuffle(edit plan)
  plan
}

fn to_sample(value: F64) -> i16 { i16((value + 0.5).floor().to_int_clamped(-32_768, 32_767)) }

// One phrase and the pause after it.
fn Booth.read_line(edit self, planned: Kind?) -> (List<F64>, Fault?) {
  var sound = voice.say_phrase(edit @rng, @pitch)
  pause = some_ms(edit @rng, 600, 1200)
  mid_pause = sound.size + @rng.between(pause * 2 / 5, pause * 3 / 5)
  sound.grow_by(pause, 0.0)

  @add_room_tone(edit sound[..mid_pause])
  if planned is some(:seam) { @is_noisy = not @is_noisy }
  @add_room_tone(edit sound[mid_pause..])

  kind = planned else return (sound, none)
  half_mute = @difficulty.mute_ms * rate / 2000
  span = match kind {
    :clipping => damage.overdrive(edit sound, full_scale, @difficulty.flat_samples)
    :flat_top => damage.overdrive(edit sound, flat_top_ceiling, @difficulty.flat_samples)
    :click => damage.click(edit sound, mid_pause, @difficulty.click * (0.7 + 0.6 * @rng.float()))
    :seam => Span(mid_pause, mid_pause + 1)
    :silence => damage.mute(edit sound, Span(mid_pause - half_mute, mid_pause + half_mute))
  }

  (sound, Fault { kind, span })
}

fn Booth.add_room_tone(edit self, edit sound: [F64]) {
  level = amplitude(quiet_room_db + (if @is_noisy { @difficulty.seam_db } else { 0.0 }))
  for edit value in sound { value += level * @room.soft() }
}
