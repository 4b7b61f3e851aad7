// The recording that's open.
import ../checks/report { Report }
import ../studio/narration { Order }

// This one has every kind of fault, well spread out.
const example = Order { number: 15, length: :page, difficulty: :obvious }

pub var title = "Worked example"
pub var checked = Frozen.of(Report(narration.record(example).recording))

pub live rate = @checked.recording.rate
pub live whole = @checked.recording.whole()
