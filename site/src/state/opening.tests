import test_tabs { css, open_tab, wait }
import ../files/wav
import ../steps {
  copied_text, drop_file, figures, lines_shown, paste_samples, verdict_shown, wav_of,
}
import ../takes { two_part_take }

test "a dropped WAV is checked, and any other file leaves the recording open" with test_tabs {
  tab = open_tab("/")
  tab.add_file(
    "one.wav",
    "audio/wav",
    wav.file_of([0xff, 0x7f, 0, 0, 0xff, 0x7f, 0, 0], channels: 2),
  )
  tab.add_file("two.mp3", "audio/mpeg", "ID3".bytes)
  tab.drop_files(css(".stage"), ["one.wav"])
  wait(1s)
  expect tab.is_visible("Samples 0–1")
  tab.drop_files(css(".stage"), ["two.mp3"])
  wait(1s)
  expect tab.is_visible("two.mp3 wasn’t opened. It isn’t a WAV file, or it’s damaged.")
  expect tab.is_visible("one.wav, first channel · 8,000 Hz")
}

// Half of the two-part take is 330,750 samples, of two bytes each.
const half_in_bytes = 661_500

test "a file that's cut short is checked, but says so, and its tail is unknown" with test_tabs {
  set_time_limit(120s)
  (tab, file) = (open_tab("/"), wav_of(two_part_take().samples()))
  drop_file(tab, file[..file.size - half_in_bytes])
  note = "This file is cut short, so its tail is unknown. It has 7.5 s of 15 s, or 330,750 of the 661,500 samples that its header states."
  expect verdict_shown(tab) == ["Not ready 1 of 8 lines doesn’t pass: Tail.", note]
  expect figures(tab)[1].starts_with("Phrases 3 ")
  expect lines_shown(tab)[2..6] == [
    "Background noise −65.0 dBFS at most −60 dBFS Pass",
    "Head 1.00 s 0.5 to 1 s Pass",
    "Tail Unknown 1 to 5 s Unknown",
    "Longest gap 1.00 s at most 3 s Pass",
  ]
  expect tab.is_visible("Go to the head") and not tab.is_visible("Go to the tail")
  text = copied_text(tab)
  expect text[1] == note and text.has("Tail: Unknown. Limit: 1 to 5 s. Unknown.")

  drop_file(tab, file)
  expect verdict_shown(tab) == ["Ready to send All 8 lines pass."]
  expect tab.is_visible("Go to the tail") and not copied_text(tab).join("\n").contains("cut short")
}

test "so is one that lacks just its last sample, and a paste ends the warning" with test_tabs {
  set_time_limit(120s)
  (tab, file) = (open_tab("/"), wav_of(two_part_take().samples()))
  drop_file(tab, file[..file.size - 2])
  expect verdict_shown(tab) == [
    "Not ready 1 of 8 lines doesn’t pass: Tail.",
    "This file is cut short, so its tail is unknown. It has 14.999 s of 15 s, or 661,499 of the 661,500 samples that its header states.",
  ]
  paste_samples(tab, [1, 2])
  expect not tab.screen().contains("cut short")
}

test "a streaming recorder's file states no length, and so isn't cut short" with test_tabs {
  set_time_limit(120s)
  var file = wav_of(two_part_take().samples())
  file.truncate(file.size - half_in_bytes)
  for at in [4, file.size - half_in_bytes - 4] { file[at..at + 4].fill(0xff) }
  tab = open_tab("/")
  drop_file(tab, file)
  expect verdict_shown(tab) == ["Ready to send All 8 lines pass."]
  expect lines_shown(tab)[4] == "Tail 1.50 s 1 to 5 s Pass"
}
