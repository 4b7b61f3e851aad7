// Which part of a recording is in view.
import ../audio/span { Span }

// At the closest zoom, this many samples fill the view.
pub const fewest_samples = 16

// This keeps fractions of a sample, or a slow gesture would be rounded away up close.
pub type Viewport { total: Size, start: F64, size: F64 } where total > 0

pub fn Viewport.of(whole: Span) -> Viewport {
  Viewport { total: whole.end, start: 0.0, size: F64(whole.end) }
}

pub fn Viewport.span(self) -> Span {
  claim result.end <= @total

  size = @size.round().to_int_clamped(1, @total)
  start = @start.round().to_int_clamped(0, @total - size)
  Span(start, start + size)
}

// The view of `size` samples that has `position` at `across`, or the nearest to it that fits.
fn Viewport.placing(self, position: F64, across: F64, size: F64) -> Viewport {
  fitted = min(max(size, F64(fewest_samples)), F64(@total))
  start = max(0.0, min(position - across * fitted, F64(@total) - fitted))
  Viewport { total: @total, start, size: fitted }
}

// What's at `across`, which runs from 0 to 1, stays where it is.
pub fn Viewport.zoomed(self, scale: F64, across: F64) -> Viewport {
  @placing(@start + across * @size, across, @size / scale)
}

pub fn Viewport.panned(self, screens: F64) -> Viewport {
  @placing(@start + screens * @size, 0.0, @size)
}

pub fn Viewport.centered_on(self, position: F64) -> Viewport { @placing(position, 0.5, @size) }

// Shows a span with some room on each side, and at least `least` samples in all.
pub fn Viewport.framing(self, span: Span, least: Size = 0) -> Viewport {
  @placing(F64(span.start + span.end) / 2.0, 0.5, max(1.5 * F64(span.size()), F64(least)))
}

// Partway to another view. The zoom changes at an even rate, and the pan keeps step with it, so
// that a place which is in both views is in sight all the way.
pub fn Viewport.toward(self, target: Viewport, progress: F64) -> Viewport {
  size = @size * (target.size / @size).pow(progress)
  share = if @size.is_near(target.size, 1.0) {
    progress
  } else {
    (size - @size) / (target.size - @size)
  }

  @placing(@start + (target.start - @start) * share, 0.0, size)
}
