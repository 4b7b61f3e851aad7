// The recording that's open.
import worker
import ../audio/recording { Recording }
import ../checks/report { Report }
import ../studio/narration { Order }
import ./camera

// This one has every kind of fault, well spread out.
const example = Order { number: 15, length: :page, difficulty: :obvious }

pub var title = "Worked example"
pub var checked = Frozen.of(Report(narration.record(example).recording))

pub live rate = @checked.recording.rate
pub live whole = @checked.recording.whole()

// Checks a recording off the page's own thread, if the browser can, and then shows it.
pub action open(name: Text, recording: Recording) {
  restart if running

  made = await worker.run(() => Report(recording)) else Report(recording)
  @title = name
  @checked = Frozen.of(made)
  camera.show_all()
}
