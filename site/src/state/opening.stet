// Opens a file that was chosen or dropped.
import widgets/toasts
import ../files/wav
import ./session

// This is about an hour of 16-bit mono. A tab holds a few copies of it while it's being checked.
const most_megabytes = 320

pub action open_first(files: List<File>) {
  restart if running

  file = files.first() else return
  name = Files.name(file)
  if Files.size(file) > most_megabytes * 1_000_000 {
    return refuse(name, "It’s over {most_megabytes} MB.")
  }

  bytes = await Files.read_bytes(file) else return refuse(name, "The browser couldn’t read it.")
  opened = wav.read(bytes) catch refusal { return refuse(name, refusal.reason) }
  session.open(:file(name, opened))
}

fn refuse(name: Str, reason: Str) {
  toasts.show("{name} wasn’t opened. {reason}", kind: :error, duration: 10s)
}
