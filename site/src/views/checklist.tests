import test_tabs { css, open_tab, wait }
import ../files/wav
import ../mixing { Tick }
import ../signals { shifted, tone, zeros }
import ../steps {
  drop_take, figures, in_view, lines_shown, open_take, paste_samples, readout, verdict_shown,
}
import ../takes { gappy_take, good_take, slow_take }

with test_tabs

const ready = "Ready to send All 8 lines pass."
const long_gap = "Not ready 1 of 8 lines doesn’t pass: Longest gap."

test "the good take is ready to send, until it has a DC offset" {
  set_time_limit(120s)
  tab = open_take(good_take().samples())
  expect verdict_shown(tab) == [ready]
  expect lines_shown(tab) == [
    "RMS −21.7 dBFS −23 to −18 dBFS Pass",
    "Peak −14.9 dBFS at most −3 dBFS Pass",
    "Background noise −65.0 dBFS at most −60 dBFS Pass",
    "Head 1.00 s 0.5 to 1 s Pass",
    "Tail 1.00 s 1 to 5 s Pass",
    "Longest gap 1.00 s at most 3 s Pass",
    "DC offset No notice no notice Pass",
    "Open findings 0 none Pass",
  ]

  drop_take(tab, shifted(good_take().samples(), 10))
  expect verdict_shown(tab) == ["Not ready 1 of 8 lines doesn’t pass: DC offset."]
  expect lines_shown(tab)[6] == "DC offset +10 no notice Fail"
}

test "a recording of zeros has six unknown lines, which fit a phone" {
  set_time_limit(120s)
  tab = open_take(zeros(500))
  expect verdict_shown(tab)[0].starts_with("Not ready 7 of 8 lines don’t pass: RMS, Peak,")
  expect lines_shown(tab)[0] == "RMS Unknown −23 to −18 dBFS Unknown"
  expect tab.texts(css(".lines .badge")) == List<Text>.filled(6, "Unknown") + ["Pass", "Fail"]
  expect tab.count(css(".lines button, .gaps")) == 0
  tab.resize(360, 740)
  expect not tab.overflows_horizontally(css(".lines"))
}

test "a gap that a click splits is listed whole, and it, the head and the tail can be flown to" {
  set_time_limit(120s)
  tab = open_take(gappy_take().samples())
  expect figures(tab)[1].starts_with("Phrases 5 ") and figures(tab)[2].ends_with("longest 2.00 s")
  expect tab.texts(css(".entry strong")) == ["Click", "Click"]
  expect verdict_shown(tab) == ["Not ready 2 of 8 lines don’t pass: Longest gap, Open findings."]
  expect lines_shown(tab)[3..] == [
    "Head 1.00 s 0.5 to 1 s Pass",
    "Tail 1.00 s 1 to 5 s Pass",
    "Longest gap 4.00 s at most 3 s Fail",
    "DC offset No notice no notice Pass",
    "Open findings 2 none Fail",
  ]
  expect tab.texts(css(".gaps tr:has(.row-link)")) == ["0:04.000 4.00 s"]

  tab.click("Gap at 0:04.000")
  expect in_view(tab) == "0:03.000 to 0:09.000" and readout(tab).contains("Length 4.00 s")
  tab.click("Go to the head")
  expect in_view(tab) == "0:00.000 to 0:01.500"
  tab.click("Go to the tail")
  expect in_view(tab) == "0:08.500 to 0:10.000"
}

test "a sound of 90 ms is a phrase, but it takes 100 ms to split a gap" {
  set_time_limit(120s)
  (end, gap, verdict) = each((6.09, "4.00", long_gap), (6.1, "2.00", ready))
  var made = slow_take()
  made.add_tone(6.0, end, -17.0)
  tab = open_take(made.samples())
  expect figures(tab)[1].starts_with("Phrases 4 ") and tab.is_visible("No faults were found.")
  expect lines_shown(tab)[5].starts_with("Longest gap {gap} s ") and verdict_shown(tab) == [verdict]
}

test "a thump splits a gap only if it dies away slowly enough to be a word" {
  set_time_limit(120s)
  (decay, gap, verdict) = each((0.06, "4.00", long_gap), (0.08, "2.00", ready))
  var made = slow_take()
  made.add_tick(6.0, Tick { height: 8000.0, decay, pitch: 1000.0, length: 10.0 * decay })
  tab = open_take(made.samples())
  expect tab.is_visible("No faults were found.")
  expect lines_shown(tab)[5].starts_with("Longest gap {gap} s ") and verdict_shown(tab) == [verdict]
}

test "a sound of 40 ms shortens the tail if it's 20 ms after the last word, but not 60 ms after" {
  set_time_limit(120s)
  (start, line, verdict) = each(
    (6.02, "Tail 0.94 s 1 to 5 s Fail", "Not ready 1 of 8 lines doesn’t pass: Tail."),
    (6.06, "Tail 1.00 s 1 to 5 s Pass", ready),
  )
  var made = good_take()
  made.add_tone(start, start + 0.04, -18.0)
  tab = open_take(made.samples())
  expect lines_shown(tab)[4] == line and verdict_shown(tab) == [verdict]
}

test "the peak can be flown to, and so can a head or a tail that's empty" {
  set_time_limit(120s)
  var samples = tone(11_025)
  samples[44_110] = -9000
  tab = open_take(samples)
  tab.click("Go to the peak")
  expect in_view(tab) == "0:00.998 to 0:01.001"
  expect readout(tab).contains("Sample 44,110, Value −9,000")
  tab.click("Go to the head")
  expect in_view(tab) == "0:00.000 to 0:01.000" and readout(tab).contains("Sample 0,")
  tab.click("Go to the tail")
  expect in_view(tab) == "0:01.000 to 0:02.000" and readout(tab).contains("Sample 88,199,")
}

test "a take that's too soft is told its gain" {
  set_time_limit(120s)
  expect verdict_shown(open_take(good_take(tone_db: -20.0).samples())) == [
    "Not ready 1 of 8 lines doesn’t pass: RMS.",
    "Apply a gain of +0.7 dB to bring the RMS, peak and noise within their limits.",
  ]
}

test "the verdict on a stereo file says that only its first channel was checked" {
  set_time_limit(120s)
  note = "Only the first of its 2 channels was checked."
  tab = open_tab("/")
  tab.add_file("two.wav", "audio/wav", wav.file_of([1, 0, 2, 0], channels: 2))
  tab.drop_files(css(".stage"), ["two.wav"])
  wait(1s)
  expect verdict_shown(tab)[1] == note
  paste_samples(tab, [1, 2])
  expect not verdict_shown(tab).has(note)
}
