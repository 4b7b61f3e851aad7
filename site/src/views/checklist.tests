import test_tabs { css, open_tab, wait }
import ../files/wav
import ../signals { shifted, tone, zeros }
import ../steps {
  drop_take, figures, in_view, lines_shown, open_take, paste_samples, readout, verdict_shown,
}
import ../takes { gappy_take, good_take }

with test_tabs

test "the good take is ready to send, until it has a DC offset" {
  set_time_limit(120s)
  tab = open_take(good_take().samples())
  expect verdict_shown(tab) == ["Ready to send All 8 lines pass."]
  expect lines_shown(tab) == [
    "RMS −21.7 dBFS −23 to −18 dBFS Pass",
    "Peak −14.9 dBFS at most −3 dBFS Pass",
    "Background noise −65.0 dBFS at most −60 dBFS Pass",
    "Head 1.00 s 0.5 to 1 s Pass",
    "Tail 1.00 s 1 to 5 s Pass",
    "Longest gap 1.00 s at most 3 s Pass",
    "DC offset No notice no notice Pass",
    "Open findings 0 none Pass",
  ]

  drop_take(tab, shifted(good_take().samples(), 10))
  expect verdict_shown(tab) == ["Not ready 1 of 8 lines doesn’t pass: DC offset."]
  expect lines_shown(tab)[6] == "DC offset +10 no notice Fail"
}

test "a recording of zeros has six unknown lines, which fit a phone" {
  set_time_limit(120s)
  tab = open_take(zeros(500))
  expect verdict_shown(tab)[0].starts_with("Not ready 7 of 8 lines don’t pass: RMS, Peak,")
  expect lines_shown(tab)[0] == "RMS Unknown −23 to −18 dBFS Unknown"
  expect tab.texts(css(".lines .badge")) == List<Text>.filled(6, "Unknown") + ["Pass", "Fail"]
  expect tab.count(css(".lines button, .gaps")) == 0
  tab.resize(360, 740)
  expect not tab.overflows_horizontally(css(".lines"))
}

test "a gap that a click splits is listed whole, and it, the head and the tail can be flown to" {
  set_time_limit(120s)
  tab = open_take(gappy_take().samples())
  expect figures(tab)[1].starts_with("Phrases 5 ") and figures(tab)[2].ends_with("longest 2.00 s")
  expect tab.texts(css(".entry strong")) == ["Click", "Click"]
  expect verdict_shown(tab) == ["Not ready 2 of 8 lines don’t pass: Longest gap, Open findings."]
  expect lines_shown(tab)[3..] == [
    "Head 1.00 s 0.5 to 1 s Pass",
    "Tail 1.00 s 1 to 5 s Pass",
    "Longest gap 4.00 s at most 3 s Fail",
    "DC offset No notice no notice Pass",
    "Open findings 2 none Fail",
  ]
  expect tab.texts(css(".gaps tr:has(.row-link)")) == ["0:04.000 4.00 s"]

  tab.click("Gap at 0:04.000")
  expect in_view(tab) == "0:03.000 to 0:09.000" and readout(tab).contains("Length 4.00 s")
  tab.click("Go to the head")
  expect in_view(tab) == "0:00.000 to 0:01.500"
  tab.click("Go to the tail")
  expect in_view(tab) == "0:08.500 to 0:10.000"
}

test "the peak can be flown to, and so can a head or a tail that's empty" {
  set_time_limit(120s)
  var samples = tone(11_025)
  samples[44_110] = -9000
  tab = open_take(samples)
  tab.click("Go to the peak")
  expect in_view(tab) == "0:00.998 to 0:01.001"
  expect readout(tab).contains("Sample 44,110, Value −9,000")
  tab.click("Go to the head")
  expect in_view(tab) == "0:00.000 to 0:01.000" and readout(tab).contains("Sample 0,")
  tab.click("Go to the tail")
  expect in_view(tab) == "0:01.000 to 0:02.000" and readout(tab).contains("Sample 88,199,")
}

test "a take that's too soft is told its gain" {
  set_time_limit(120s)
  expect verdict_shown(open_take(good_take(tone_db: -20.0).samples())) == [
    "Not ready 1 of 8 lines doesn’t pass: RMS.",
    "Apply a gain of +0.7 dB to bring the RMS, peak and noise within their limits.",
  ]
}

test "the verdict on a stereo file says that only its first channel was checked" {
  set_time_limit(120s)
  note = "Only the first of its 2 channels was checked."
  tab = open_tab("/")
  tab.add_file("two.wav", "audio/wav", wav.file_of([1, 0, 2, 0], channels: 2))
  tab.drop_files(css(".stage"), ["two.wav"])
  wait(1s)
  expect verdict_shown(tab)[1] == note
  paste_samples(tab, [1, 2])
  expect not verdict_shown(tab).has(note)
}
