import test_tabs { BrowserTab, css, wait }
import ../steps {
  figures, lines_shown, mark, open_faulty_take, open_practice, open_take, paste_samples,
  verdict_shown,
}
import ../takes { clipped_take, hissless_take }

with test_tabs

fn open_line(tab: BrowserTab) -> Text { lines_shown(tab)[7] }

test "a finding is accepted and reopened by a button or a key, and stays in sight, marked" {
  set_time_limit(120s)
  tab = open_faulty_take()
  tab.press("a")
  expect open_line(tab) == "Open findings 5 none Fail"
  tab.click("Accept Click at 0:01.750")
  expect open_line(tab) == "Open findings 4 none Fail" and tab.is_visible("See each up close")
  expect tab.texts(css(".listing tr:has(.accepted)"))
    == ["0:01.750 Reopen Click Accepted Far sharper than the sound around it Sample 14,000"]
  expect tab.count(css(".flag")) == 5 and tab.count(css(".tick.accepted")) == 1
  expect tab.name_of(css(".flag.accepted")) == "Click at 0:01.750 (accepted)"

  tab.press("n")
  wait(1s)
  tab.press("a")
  expect open_line(tab) == "Open findings 3 none Fail" and tab.count(css(".finding.accepted")) == 1
  tab.click("Reopen this finding")
  expect open_line(tab) == "Open findings 4 none Fail" and tab.count(css(".finding.accepted")) == 0
  tab.press("n")
  tab.press("r")
  expect open_line(tab) == "Open findings 5 none Fail"
}

test "a row's button accepts that row's finding, however the list is sorted" {
  set_time_limit(120s)
  tab = open_faulty_take()
  tab.click(css(".listing th button", showing: "Time"))
  tab.click("Accept Flat top at 0:02.751")
  expect tab.name_of(css(".flag.accepted")) == "Flat top at 0:02.751 (accepted)"
}

test "with its silences accepted, a take with no hiss still isn't ready, though no line fails" {
  set_time_limit(120s)
  tab = open_take(hissless_take().samples())
  expect tab.texts(css(".entry strong")) == List<Text>.filled(4, "Digital silence")
  before = figures(tab)
  for _ in 0..4 {
    tab.press("n")
    tab.press("a")
  }

  expect verdict_shown(tab) == ["Not ready 1 of 8 lines doesn’t pass: Background noise."]
  expect lines_shown(tab).filter(line => not line.ends_with(" Pass"))
    == ["Background noise Unknown at most −60 dBFS Unknown"]
  expect figures(tab) == before
}

test "the page asks before another recording loses accepted findings, and then starts afresh" {
  set_time_limit(120s)
  tab = open_faulty_take()
  tab.click("Accept Clipping at 0:00.751")
  paste_samples(tab, [32_767, 32_767])
  tab.click("Keep reviewing")
  expect open_line(tab) == "Open findings 4 none Fail"
  paste_samples(tab, [32_767, 32_767])
  tab.click("Leave")
  expect open_line(tab) == "Open findings 1 none Fail" and tab.count(css(".accepted")) == 0
}

test "a finding that's accepted while the next recording is checked is asked about too" {
  set_time_limit(120s)
  tab = open_faulty_take()
  tab.click("Practice")
  tab.click("Start")
  expect tab.has_text(css("hgroup"), "Getting the recording ready")
  tab.click("Accept Clipping at 0:00.751")
  wait(1s)
  tab.click("Keep reviewing")
  expect open_line(tab) == "Open findings 4 none Fail"
}

test "a reload asks only while a finding is accepted" {
  set_time_limit(120s)
  tab = open_faulty_take()
  is_reopened = each(false, true)
  tab.click("Accept Clipping at 0:00.751")
  if is_reopened { tab.click("Reopen Clipping at 0:00.751") }
  tab.reload()
  expect tab.browser_messages() == if is_reopened { [] } else { ["Leave site?"] }
}

test "practice hides the verdict until the marks are checked, and accepting keeps the score" {
  set_time_limit(120s)
  tab = open_practice()
  mark(tab, 4.8, "Clipping")
  tab.press_in(css(".stage"), "enter")
  expect tab.count(css(".selection")) == 1
  for key in ["shift+a", "n", "a"] { tab.press(key) }
  expect tab.count(css(".verdict, .checklist")) == 0 and not tab.screen().contains("Accept")

  tab.click("Check my marks")
  expect verdict_shown(tab) == [
    "Not ready 3 of 8 lines don’t pass: Peak, Background noise, Open findings.",
    "No gain helps: the peak and the noise can’t pass while the RMS does.",
  ]
  expect open_line(tab) == "Open findings 6 none Fail"
  score = tab.texts(css(".score"))
  tab.click(css(".score button", showing: "Clipping"))
  wait(1s)
  tab.click("Accept this finding")
  expect open_line(tab) == "Open findings 5 none Fail"
  expect tab.texts(css(".score")) == score and tab.is_visible("You spotted 1 of 6")
}

test "an overloaded phrase's 400 findings are accepted at once, and its levels still fail" {
  set_time_limit(120s)
  tab = open_take(clipped_take().samples())
  expect lines_shown(tab).filter(line => not line.ends_with(" Pass")) == [
    "RMS −10.3 dBFS −23 to −18 dBFS Fail",
    "Peak 0.0 dBFS at most −3 dBFS Fail",
    "Open findings 400 none Fail",
  ]
  expect verdict_shown(tab)[1].starts_with("Apply a gain of −7.7 dB ")

  tab.press_in(css(".stage"), "enter")
  tab.click("Accept 400 findings")
  expect verdict_shown(tab)[0] == "Not ready 2 of 8 lines don’t pass: RMS, Peak."
  expect open_line(tab) == "Open findings 0 none Pass" and tab.is_visible("Findings (400)")
  tab.press("shift+r")
  expect open_line(tab) == "Open findings 400 none Fail"
}

test "only the findings that start in the selection are accepted or reopened with it" {
  set_time_limit(120s)
  tab = open_faulty_take()
  tab.click("Accept Clipping at 0:00.751")
  tab.click("Accept Click at 0:01.750")
  tab.click("Pauses (3)")
  tab.click("Pause at 0:01.500")
  expect tab.texts(css(".readout button"))
    == ["Take the noise from here", "Accept 1 finding", "Reopen 1 finding"]
  tab.press("shift+a")
  expect open_line(tab) == "Open findings 2 none Fail"
  tab.click("Reopen 2 findings")
  expect open_line(tab) == "Open findings 4 none Fail"
}
