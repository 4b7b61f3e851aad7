// What the editor is looking at, and how much it's magnified.
import ../audio/measure { full_scale }
import ../audio/span { Span }
import ../picture/viewport { Viewport, fewest_samples }
import ./session

pub const gains = [1, 4, 16, 64]
const glide_ms = 600.0

var frame = Viewport.of(session.whole)
pub var gain = 1

pub live shown = @frame.span()
pub live can_zoom_in = @shown.size() > fewest_samples
pub live can_zoom_out = @shown != session.whole

pub fn show_all() {
  move_to(Viewport.of(session.whole))
  @gain = 1
}

pub fn zoom(scale: F64, across: F64) { move_to(@frame.zoomed(scale, across)) }
pub fn pan(screens: F64) { move_to(@frame.panned(screens)) }
pub fn center_on(position: F64) { move_to(@frame.centered_on(position)) }
pub fn magnify(times: Int) { @gain = times }

fn move_to(next: Viewport) {
  glide_to.stop()
  @frame = next
}

// Moves there smoothly, so that the eye can follow where in the recording it is.
pub action glide_to(span: Span, least: Size = 0) {
  restart if running

  (from, target) = (@frame, @frame.framing(span, least: least))
  fitting = gain_to_fit(target.span())
  @gain = min(@gain, fitting)
  Window.scroll_into_view("stage")
  if not Window.matches_media("(prefers-reduced-motion: reduce)") {
    began = await Window.next_frame()
    loop {
      progress = (await Window.next_frame() - began) / glide_ms
      if progress >= 1.0 { break }
      @frame = from.toward(target, progress * progress * (3.0 - 2.0 * progress))
    }
  }

  @frame = target
  @gain = fitting
}

// The most that a span can be magnified without going out of the picture.
fn gain_to_fit(span: Span) -> Int {
  peak = session.checked.recording.measure(span).peak()
  gains.last_where(times => F64(peak * times) <= full_scale) else 1
}
