// Turns the samples in view into SVG paths. Every picture is `width` units wide, and is stretched
// to fit the screen.
import ../audio/measure { Measure, full_scale }
import ../audio/recording { Recording, samples_in }
import ../audio/span { Span }

pub const width = 1200

// A waveform has zero at y = 0, and full scale this far above and below it.
pub const reach = 1000

// The level lane has 0 dBFS at y = 0, and goes down one unit for each decibel, as far as this.
pub const level_depth = 100

const most_dots = 160
const level_window_ms = 20

// Zoomed out, a waveform is the outline of its peaks, with its RMS level as a body inside that.
// Zoomed in, it's a line through every sample, and at last each sample has a stem and a dot.
pub data Wave {
  outline: Text = "",
  body: Text = "",
  line: Text = "",
  stems: Text = "",
  dots: Text = "",
}

pub fn wave(recording: Recording, view: Span, gain: Int) -> Wave {
  if view.size() > 4 * width { return envelope(recording, view, gain) }

  var drawn = Wave {}
  for at in view.start..view.end {
    x = (across(F64(at) + 0.5, view) * F64(width)).to_fixed(2)
    y = height_of(F64(recording.samples[at]), gain)
    drawn.line += "{if at == view.start { "M" } else { "L" }}{x} {y}"
    if view.size() <= most_dots {
      drawn.stems += "M{x} 0V{y}"
      drawn.dots += "M{x} {y}h0"
    }
  }

  drawn
}

// How far across the view a position is, from 0 to 1.
pub fn across(position: F64, view: Span) -> F64 { (position - F64(view.start)) / F64(view.size()) }

// The samples under one column. Each column starts where the last ended, so no click falls between.
fn column(view: Span, index: Int) -> Span {
  Span(view.start + view.size() * index / width, view.start + view.size() * (index + 1) / width)
}

fn envelope(recording: Recording, view: Span, gain: Int) -> Wave {
  columns = List.filled_by(width, i => recording.measure(column(view, i)))
  outline =
    band(columns.map(part => (height_of(F64(part.high), gain), height_of(F64(part.low), gain))))

  // An RMS level means little until a column holds most of a cycle.
  if view.size() < 100 * width { return Wave { outline } }
  Wave { outline, body: band(columns.map(part => body_of(part, gain))) }
}

fn body_of(part: Measure, gain: Int) -> (Int, Int) {
  (low, high) = (F64(part.low), F64(part.high))
  (height_of(part.rms().clamp(low, high), gain), height_of((-part.rms()).clamp(low, high), gain))
}

// Goes along the top of each column, and comes back along the bottom.
fn band(columns: [(Int, Int)]) -> Text {
  var path = "M"
  for x, (top, _) in columns { path += " {x}.5 {top}" }
  for x, (_, bottom) in reverse columns { path += " {x}.5 {bottom}" }

  path + " Z"
}

// What's magnified out of the picture stops just past its edge.
fn height_of(amplitude: F64, gain: Int) -> Int {
  (-amplitude * F64(gain * reach) / full_scale).round().to_int_clamped(-2 * reach, 2 * reach)
}

// The area under the RMS level of each span, which shows hiss that's too quiet to see in the
// waveform. Only a span's own samples are measured, so speech never leaks into room tone.
pub fn levels(recording: Recording, spans: [Span], view: Span) -> Text {
  step = max(1, view.size() * 2 / width)
  half = max(samples_in(level_window_ms, recording.rate), step) / 2
  var path = ""
  for span in spans {
    shown = span.within(view) else continue
    path += "M{x_of(shown.start, view)} {level_depth}"
    for i in 0..=shown.size().ceil_div(step) {
      at = min(shown.start + i * step, shown.end)
      around = Span(max(span.start, at - half), min(span.end, at + half))
      path += "L{x_of(at, view)} {depth_of(recording.measure(around)).to_fixed(1)}"
    }

    path += "V{level_depth}Z"
  }

  path
}

fn x_of(edge: Int, view: Span) -> Text { (across(F64(edge), view) * F64(width)).to_fixed(1) }

fn depth_of(level: Measure) -> F64 {
  bottom = F64(level_depth)
  min(-(level.rms_db() else -bottom), bottom)
}
