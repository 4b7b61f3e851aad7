// The recording that's open.
import worker
import ../audio/recording { Recording }
import ../checks/report { Report }
import ../studio/narration { Order }
import ./camera
import ./playback
import ./selection
import ./tour

// This one has every kind of fault, well spread out.
const example = Order { number: 15, length: :page, difficulty: :obvious }

pub var title = "Worked example"
pub var checked = Frozen.of(Report(narration.record(example).recording))
pub var times_opened = 0

pub live rate = @checked.recording.rate
pub live whole = @checked.recording.whole()

// Checks a recording off the page's own thread, if the browser can, and then shows it.
pub action open(name: Text, recording: Recording) {
  restart if running

  made = await worker.run(() => Report(recording)) else Report(recording)
  @title = name
  @checked = Frozen.of(made)
  @times_opened += 1
  playback.stop()
  camera.show_all()
  selection.choose(:nothing)
  tour.reset()
}
