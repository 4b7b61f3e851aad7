import test_tabs { css, open_tab }
import ../chapters { good_take }
import ../signals { shifted, zeros }
import ../steps { drop_take, lines_shown, open_take, verdict_shown }

with test_tabs

test "the good take is ready to send, until it has a DC offset" {
  set_time_limit(120s)
  tab = open_take(good_take().samples())
  expect verdict_shown(tab) == ["Ready to send All 8 lines pass."]
  expect lines_shown(tab) == [
    "RMS −21.7 dBFS −23 to −18 dBFS Pass",
    "Peak −14.9 dBFS at most −3 dBFS Pass",
    "Background noise −65.0 dBFS at most −60 dBFS Pass",
    "Head 1.00 s 0.5 to 1 s Pass",
    "Tail 1.00 s 1 to 5 s Pass",
    "Longest gap 1.00 s at most 3 s Pass",
    "DC offset No notice no notice Pass",
    "Open findings 0 none Pass",
  ]

  drop_take(tab, shifted(good_take().samples(), 10))
  expect verdict_shown(tab) == ["Not ready 1 of 8 lines doesn’t pass: DC offset."]
  expect lines_shown(tab)[6] == "DC offset +10 no notice Fail"
}

test "a recording of zeros has six unknown lines, which fit a phone" {
  set_time_limit(120s)
  tab = open_take(zeros(500))
  expect verdict_shown(tab)[0].starts_with("Not ready 7 of 8 lines don’t pass: RMS, Peak,")
  expect lines_shown(tab)[0] == "RMS Unknown −23 to −18 dBFS Unknown"
  expect tab.texts(css(".lines .badge")) == List<Text>.filled(6, "Unknown") + ["Pass", "Fail"]
  tab.resize(360, 740)
  expect not tab.overflows_horizontally(css(".lines"))
}
