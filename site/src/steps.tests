// Steps that the page tests share.
import test_tabs { BrowserTab, css, open_tab, wait }
import ./files/wav
import ./takes { faulty_take }

pub fn paste_samples(tab: BrowserTab, samples: [i16], rate: Int = 8000) {
  tab.click("Paste samples")
  if tab.is_visible("Clear") { tab.click("Clear") } else { tab.type("Samples", "") }
  tab.paste("Samples", samples.map(sample => "{sample}").join(" "))
  tab.type("Sample rate in Hz", "{rate}")
  tab.click("Check samples")
  wait(1s)
}

// The page, with the five seconds that takes.tests describes.
pub fn open_faulty_take() -> BrowserTab {
  tab = open_tab("/")
  paste_samples(tab, faulty_take())
  tab
}

pub fn figures(tab: BrowserTab) -> List<Text> { tab.texts(css(".summary > div")) }

// The times at the two ends of the view, as in "0:00.000 to 0:05.000".
pub fn in_view(tab: BrowserTab) -> Text { tab.name_of(css(".stage")).replace("Waveform from ", "") }

// Moves the pointer some of the way across an element, from 0 to 1.
pub fn point_across(tab: BrowserTab, selector: Str, across: F64) {
  box = tab.bounding_box(css(selector))
  tab.point_at(css(selector), box.width * across, box.height / 2.0)
}

pub fn readout(tab: BrowserTab) -> Text { tab.texts(css(".readout dl > div")).join(", ") }

// Moves the pointer to a sample of the faulty take, while all of that is in view. A pixel there
// covers about 50 samples.
pub fn point_at_sample(tab: BrowserTab, at: Int) { point_across(tab, ".stage", F64(at) / 40_000.0) }

// The worked example's recording, with its faults hidden. It lasts 60.392 seconds.
pub fn start_practice(tab: BrowserTab) {
  tab.click("Practice")
  tab.type("Take number", "15")
  tab.click("Start")
  wait(1s)
}

pub fn open_practice() -> BrowserTab {
  tab = open_tab("/")
  start_practice(tab)
  tab
}

pub fn mark(tab: BrowserTab, seconds: F64, kind: Str) {
  point_across(tab, ".stage", seconds / 60.392)
  tab.pointer_down()
  tab.pointer_up()
  tab.click("Mark as {kind}")
}

// A 16-bit file, whose channels are all alike.
pub fn wav_of(samples: [i16], channels: u16 = 1) -> List<u8> {
  var body = List<u8>()
  for sample in samples {
    for _ in 0..channels { body.put_le16(u16.wrap(sample)) }
  }

  wav.file_of(body, channels: channels, rate: 44_100)
}

pub fn drop_file(tab: BrowserTab, file: [u8]) {
  tab.add_file("take.wav", "audio/wav", file)
  tab.drop_files(css(".stage"), ["take.wav"])
  wait(1s)
}

// Drops a 44,100 Hz file on the page, which is quicker than pasting it.
pub fn drop_take(tab: BrowserTab, samples: [i16]) { drop_file(tab, wav_of(samples)) }

// The page with such a take, where a flight is over at once.
pub fn open_take(samples: [i16]) -> BrowserTab {
  tab = open_tab("/")
  tab.set_reduced_motion(true)
  drop_take(tab, samples)
  tab
}

pub fn verdict_shown(tab: BrowserTab) -> List<Text> { tab.texts(css(".verdict p")) }
pub fn lines_shown(tab: BrowserTab) -> List<Text> { tab.texts(css(".lines tr:has(.badge)")) }

pub fn set_limit(tab: BrowserTab, label: Str, typed: Str) {
  tab.type(label, typed)
  tab.press("enter")
}

pub fn copied_text(tab: BrowserTab) -> List<Text> {
  tab.click("Export")
  tab.click("Copy as text")
  (tab.copied() else "").lines().map(line => copy line)
}

// Drags between two shares of the waveform's width, and keeps the pointer down.
pub fn start_drag(tab: BrowserTab, from: F64, to: F64) {
  point_across(tab, ".stage", from)
  tab.pointer_down()
  point_across(tab, ".stage", to)
}

// Selects from one time to another, while all of a recording of `length` seconds is in view.
pub fn select(tab: BrowserTab, from: F64, to: F64, length: F64 = 7.0) {
  start_drag(tab, from / length, to / length)
  tab.pointer_up()
}
