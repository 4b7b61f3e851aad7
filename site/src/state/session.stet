// The recording that's open.
import worker
import ../audio/recording { Recording }
import ../checks/report { Report }
import ../files/facts { FileFacts }
import ../files/wav { Opened }
import ../studio/narration { Fault, Order }
import ./camera
import ./playback
import ./practice
import ./readiness
import ./review
import ./selection
import ./tour

// This one has every kind of fault, well spread out.
const example = Order { number: 15, length: :page, difficulty: :obvious }

pub type Source = file(name: Text, opened: Opened) | pasted(Recording) | practice(Order)

data Prepared {
  title: Text,
  checked: Report,
  file: FileFacts = FileFacts {},
  hidden_faults: List<Fault>? = none,
}

pub var title = "Worked example"
pub var checked = Frozen.of(Report(narration.record(example).recording))
pub var file = FileFacts {}
pub var times_opened = 0

pub live rate = @checked.recording.rate
pub live whole = @checked.recording.whole()

// Checks a recording off the page's own thread, if the browser can, and then shows it.
pub action open(source: Source) {
  restart if running

  prepared = await worker.run(() => prepare(source)) else prepare(source)
  if not await review.may_leave() { return }
  if not await practice.begin(prepared.hidden_faults) { return }
  playback.stop()
  selection.choose(:nothing)
  tour.reset()
  review.reset()
  readiness.use_whole_recording()
  @title = prepared.title
  @checked = Frozen.of(prepared.checked)
  @file = prepared.file
  @times_opened += 1
  camera.show_all()
}

fn prepare(source: Source) -> Prepared {
  match source {
    :file(name, opened) => Prepared {
      title: if opened.file.channels == 1 { name } else { "{name}, first channel" },
      checked: Report(opened.recording),
      file: opened.file,
    }
    :pasted(recording) => Prepared { title: "Pasted samples", checked: Report(recording) }
    :practice(order) => {
      made = narration.record(order)
      Prepared {
        title: "Take {order.number}, {order.difficulty.name} faults",
        checked: Report(made.recording),
        hidden_faults: made.faults,
      }
    }
  }
}
