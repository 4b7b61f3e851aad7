import test_tabs { css, open_tab, wait }
import ../files/wav
import ../steps {
  copied_text, drop_file, figures, lines_shown, open_take, paste_samples, select, start_practice,
  verdict_shown, wav_of,
}
import ../takes { good_take, two_part_take }

with test_tabs

test "a dropped WAV is checked, and any other file leaves the recording open" {
  tab = open_tab("/")
  tab.add_file(
    "one.wav",
    "audio/wav",
    wav.file_of([0xff, 0x7f, 0, 0, 0xff, 0x7f, 0, 0], channels: 2),
  )
  tab.add_file("two.mp3", "audio/mpeg", "ID3".bytes)
  tab.drop_files(css(".stage"), ["one.wav"])
  wait(1s)
  expect tab.is_visible("Samples 0–1")
  tab.drop_files(css(".stage"), ["two.mp3"])
  wait(1s)
  expect tab.is_visible("two.mp3 wasn’t opened. It isn’t a WAV file, or it’s damaged.")
  expect tab.is_visible("one.wav, first channel · 8,000 Hz")
}

// Half of the two-part take is 330,750 samples, of two bytes each.
const half_in_bytes = 661_500

test "a file that's cut short is checked, but says so, and its tail is unknown" {
  set_time_limit(120s)
  (tab, file) = (open_tab("/"), wav_of(two_part_take().samples()))
  drop_file(tab, file[..file.size - half_in_bytes])
  note = "This file is cut short, so its tail is unknown. It has 7.5 s of 15 s, or 330,750 of the 661,500 samples that its header states."
  expect verdict_shown(tab) == ["Not ready 1 of 8 lines doesn’t pass: Tail.", note]
  expect figures(tab)[1].starts_with("Phrases 3 ")
  expect lines_shown(tab)[2..6] == [
    "Background noise −65.0 dBFS at most −60 dBFS Pass",
    "Head 1.00 s 0.5 to 1 s Pass",
    "Tail Unknown 1 to 5 s Unknown",
    "Longest gap 1.00 s at most 3 s Pass",
  ]
  expect tab.is_visible("Go to the head") and not tab.is_visible("Go to the tail")
  text = copied_text(tab)
  expect text[1] == note and text.has("Tail: Unknown. Limit: 1 to 5 s. Unknown.")

  drop_file(tab, file)
  expect verdict_shown(tab) == ["Ready to send All 8 lines pass."]
  expect tab.is_visible("Go to the tail") and not copied_text(tab).join("\n").contains("cut short")
}

test "so is one that lacks just its last sample, and a paste ends the warning" {
  set_time_limit(120s)
  (tab, file) = (open_tab("/"), wav_of(two_part_take().samples()))
  drop_file(tab, file[..file.size - 2])
  expect verdict_shown(tab) == [
    "Not ready 1 of 8 lines doesn’t pass: Tail.",
    "This file is cut short, so its tail is unknown. It has 14.999 s of 15 s, or 661,499 of the 661,500 samples that its header states.",
  ]
  paste_samples(tab, [1, 2])
  expect not tab.screen().contains("cut short")
}

test "a streaming recorder's file states no length, and so isn't cut short" {
  set_time_limit(120s)
  var file = wav_of(two_part_take().samples())
  file.truncate(file.size - half_in_bytes)
  for at in [4, file.size - half_in_bytes - 4] { file[at..at + 4].fill(0xff) }
  tab = open_tab("/")
  drop_file(tab, file)
  expect verdict_shown(tab) == ["Ready to send All 8 lines pass."]
  expect lines_shown(tab)[4] == "Tail 1.50 s 1 to 5 s Pass"
}

test "the verdict and the copied text give all three notes in order, and practice has none of them" {
  set_time_limit(120s)
  (tab, file) = (open_tab("/"), wav_of(two_part_take(tone_db: -20.0).samples(), channels: 2))
  drop_file(tab, file[..file.size - 2 * half_in_bytes])
  select(tab, 2.2, 2.8, length: 7.5)
  tab.press("t")
  notes: List<Text> = [
    "This file is cut short, so its tail is unknown. It has 7.5 s of 15 s, or 330,750 of the 661,500 samples that its header states.",
    "Only the first of its 2 channels was checked.",
    "The noise was taken from a chosen stretch, 0:02.200 to 0:02.800.",
  ]
  advice = "Apply a gain of +1.0 dB to bring the RMS, peak and noise within their limits."
  expect verdict_shown(tab) == ["Not ready 2 of 8 lines don’t pass: RMS, Tail."] + notes + [advice]
  text = copied_text(tab)
  expect text[1..4] == notes and text[12..] == [advice]
  expect text[4] == "RMS: −24.0 dBFS. Limit: −23 to −18 dBFS. Fail."
  expect text[8] == "Tail: Unknown. Limit: 1 to 5 s. Unknown."

  start_practice(tab)
  tab.click("Check my marks")
  expect verdict_shown(tab) == [
    "Not ready 3 of 8 lines don’t pass: Peak, Background noise, Open findings.",
    "No gain helps: the peak and the noise can’t pass while the RMS does.",
  ]
}

test "a 24-bit file has the same figures with a plain header and with an extensible one" {
  set_time_limit(120s)
  var body = List<u8>()
  for sample in good_take().deep_samples() {
    body.push(u8.wrap(sample))
    body.put_le16(u16.wrap(sample >> 8))
  }

  var shown = List<List<Text>>()
  for is_extensible in [false, true] {
    tab = open_tab("/")
    drop_file(tab, wav.file_of(body, bits: 24, rate: 44_100, is_extensible: is_extensible))
    expect verdict_shown(tab) == ["Ready to send All 8 lines pass."]
    expect lines_shown(tab)[..3] == [
      "RMS −21.7 dBFS −23 to −18 dBFS Pass",
      "Peak −14.9 dBFS at most −3 dBFS Pass",
      "Background noise −65.0 dBFS at most −60 dBFS Pass",
    ]
    shown.push(figures(tab) + lines_shown(tab))
  }

  expect shown[0] == shown[1]
}

const three_samples: List<u8> = [1, 0, 2, 0, 3, 0]

test "an RF64 file, one that states no samples and one at an odd rate leave the good take open" {
  set_time_limit(120s)
  unsupported = "It has to be 16, 24 or 32-bit, and from 8,000 to 192,000 Hz."
  (file, reason) = each(
    (concat(["RF64", wav.file_of(three_samples)[4..]]), "It isn’t a WAV file, or it’s damaged."),
    (wav.file_of([]) + three_samples, "It has no samples."),
    (wav.file_of(three_samples, rate: 7999), unsupported),
    (wav.file_of(three_samples, rate: 192_001), unsupported),
  )
  tab = open_take(good_take().samples())
  before = figures(tab)
  drop_file(tab, file)
  expect tab.is_visible("take.wav wasn’t opened. {reason}")
  expect figures(tab) == before and verdict_shown(tab) == ["Ready to send All 8 lines pass."]
}

test "a file at the lowest rate opens, and so does one at the highest" {
  tab = open_tab("/")
  for rate in [u32(8000), 192_000] {
    drop_file(tab, wav.file_of(three_samples, rate: rate))
    expect tab.is_visible("take.wav · {Int(rate).with_commas()} Hz")
  }
}

test "floats over full scale are one run of clipping" {
  var body = List<u8>()
  for value in [0.0, 0.5, 1.2, 1.4, 1.2, 0.5, 0.0] { body.put_le32(F32(value).bits()) }

  tab = open_tab("/")
  drop_file(tab, wav.file_of(body, tag: 3, bits: 32, rate: 44_100))
  expect tab.texts(css(".entry")) == ["Clipping Stuck at full scale Samples 2–4"]
  expect figures(tab)[3].starts_with("Peak 0.0 dBFS ")
}
