import test_tabs { css, open_tab, wait }
import ../files/wav

test "a dropped WAV is checked, and any other file leaves the recording open" with test_tabs {
  tab = open_tab("/")
  tab.add_file(
    "one.wav",
    "audio/wav",
    wav.file_of([0xff, 0x7f, 0, 0, 0xff, 0x7f, 0, 0], channels: 2),
  )
  tab.add_file("two.mp3", "audio/mpeg", "ID3".bytes)
  tab.drop_files(css(".stage"), ["one.wav"])
  wait(1s)
  expect tab.is_visible("Samples 0–1")
  tab.drop_files(css(".stage"), ["two.mp3"])
  wait(1s)
  expect tab.is_visible("two.mp3 wasn’t opened. It isn’t a WAV file, or it’s damaged.")
  expect tab.is_visible("one.wav, first channel · 8,000 Hz")
}
