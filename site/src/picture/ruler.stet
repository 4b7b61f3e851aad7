// Chooses round times to mark along the top of the waveform.
import ../audio/recording { Rate }
import ../audio/span { Span }
import ../audio/units
import ./shapes { across }

const most_ticks = 8
const microseconds = 1_000_000

// `number` counts the ticks from the start of the recording.
pub data Tick { key number: Int, across: F64, label: Text }

pub fn ticks(view: Span, rate: Rate) -> List<Tick> {
  step = round_step(view.size() * microseconds / rate / most_ticks)
  first = (view.start * microseconds).ceil_div(rate * step)
  end = (view.end * microseconds).ceil_div(rate * step)
  List.filled_by(end - first, i => {
    time = (first + i) * step
    Tick {
      number: first + i,
      across: across(F64(time) * F64(rate) / F64(microseconds), view),
      label: units.timecode(time, microseconds, places: max(0, 7 - "{step}".size)),
    }
  })
}

// The first of 1, 2, 5, 10, 20, 50 and so on that's at least this large. From ten seconds on, the
// steps are those of a clock.
fn round_step(least: Int) -> Int {
  for power in 0..=6 {
    for digit in [1, 2, 5] {
      if digit * Int(10).pow(power) >= least { return digit * Int(10).pow(power) }
    }
  }

  seconds = least.ceil_div(microseconds)
  ([10, 15, 30].first_where(step => step >= seconds) else seconds.ceil_div(60) * 60) * microseconds
}
