// Plays the recording, so that what the eye has found can be heard.
import browser
import widgets/toasts
import ../audio/recording { samples_in }
import ../audio/span { Span }
import ./camera
import ./selection
import ./session
import ./tour

// The browser needs its own copy of what it plays, which is large for a long recording.
const longest_play_seconds = 900
const lead_ms = 1500

// The sample that's being heard.
pub var playhead: Size? = none

// A browser allows sound only after a click or a key press, so this is made for the first play.
var audio: AudioContext? = none
var sounding: AudioBufferSourceNode? = none

pub fn toggle() {
  if @playhead is not none { return stop() }
  if not window.supports("AudioContext") { return toasts.show("This browser can’t play sound.") }
  context = @audio else AudioContext()
  @audio = context
  play(context, span_to_play())
}

pub fn stop() {
  play.stop()
  if @sounding.take() is some(source) { source.stop() }
  @playhead = none
}

// The selection, or from the cursor, or around the finding that's in view, or from the left edge.
fn span_to_play() -> Span {
  (start, end) = if selection.selected is some(selected) {
    (selected.start, selected.end)
  } else if selection.cursor is some(at) {
    (at, session.whole.end)
  } else if tour.current is some(found)
      and camera.can_zoom_out
      and found.span.overlaps(camera.shown) {
    around = found.span.widened_in(session.whole, samples_in(lead_ms, session.rate))
    (around.start, around.end)
  } else {
    (camera.shown.start, session.whole.end)
  }

  Span(start, min(end, start + longest_play_seconds * session.rate))
}

action play(context: AudioContext, span: Span) {
  restart if running

  @playhead = span.start
  await context.resume() catch _ {
    @playhead = none
    return toasts.show("The browser couldn’t start its sound.", kind: :error)
  }

  source = AudioBufferSourceNode(context, buffer: buffer_of(span))
  source.connect(context.destination)
  began = await Window.next_frame()
  source.start()
  @sounding = source

  var at = span.start
  while at < span.end {
    move_playhead(at)
    seconds = (await Window.next_frame() - began) / 1000.0
    at = span.start + (seconds * F64(session.rate)).to_int_clamped(0, span.size())
  }

  // The speakers lag a little behind the screen, so the sound is left to end by itself.
  @playhead = none
}

fn buffer_of(span: Span) -> AudioBuffer {
  buffer = AudioBuffer(length: span.size(), sample_rate: session.rate)
  samples = session.checked.recording.samples[span.start..span.end]
  buffer.copy_to_channel(samples.map(sample => F32(sample) / 32_768.0), 0)
  buffer
}

// Turns the page as the playhead leaves it, unless the view is so close that it would flicker.
fn move_playhead(at: Size) {
  was_in_view = @playhead is some(last) and camera.shown.has(last)
  if was_in_view and at >= camera.shown.end and camera.shown.size() >= session.rate {
    camera.pan(1.0)
  }

  @playhead = at
}
