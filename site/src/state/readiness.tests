import test_tabs { BrowserTab, css }
import ../signals { shifted }
import ../steps {
  copied_text, drop_take, figures, lines_shown, mark, open_practice, open_take, select,
  verdict_shown,
}
import ../takes { humming_take, pickup_take }

with test_tabs

const take_noise = "Take the noise from here"
const use_whole = "Use the whole recording"
const no_gain = "No gain helps: the noise can’t pass while the RMS does."

// The selection's times, as the readout gives them. They're within a pixel and a snap of the drag.
fn select_times(tab: BrowserTab, from: F64, to: F64) -> Text {
  select(tab, from, to)
  times = tab.texts(css(".readout dd"))[0]
  (start, end) = (times[2..8], times[14..])
  expect (start.to_float() else 0.0).is_near(from, 0.02)
  expect (end.to_float() else 0.0).is_near(to, 0.02)
  times
}

// The summary, the verdict, its line and the copied text all give this level, and name the stretch
// with these times, or else none.
fn expect_noise(tab: BrowserTab, level: Str, outcome: Str, times: Str?) {
  (summary, line, text) = (figures(tab)[4], lines_shown(tab)[2], copied_text(tab))
  expect summary.starts_with("Background noise {level} ")
  expect text.has("Background noise: {level}. Limit: at most −60 dBFS. {outcome}.")
  if times is some(ends) {
    stretch = "a chosen stretch, {ends}"
    expect summary.ends_with(" in {stretch}")
    expect line == "Background noise from {stretch} {level} at most −60 dBFS {outcome}"
    expect text[1].starts_with("The noise was taken from {stretch}")
    expect verdict_shown(tab)[1] == text[1]
  } else {
    expect line == "Background noise {level} at most −60 dBFS {outcome}"
    expect tab.count(css(".stretch")) == 0
    expect not (tab.screen() + text.join("\n")).contains("stretch")
  }

  expect tab.is_visible(use_whole) == (times is not none)
}

// The one mark on the waveform lies between these shares of its width.
fn expect_mark(tab: BrowserTab, from: F64, to: F64) {
  (stage, box) = (tab.bounding_box(css(".stage")), tab.bounding_box(css(".stretch")))
  expect tab.count(css(".stretch")) == 1
  expect (box.x - stage.x).is_near(from * stage.width, 2.0)
  expect box.width.is_near((to - from) * stage.width, 2.0)
}

// All that choosing a stretch mustn't change.
fn lists(tab: BrowserTab) -> List<Text> {
  tab.click("Pauses (4)")
  pauses = tab.texts(css(".listing tr"))
  tab.click("Findings (2)")
  pauses + tab.texts(css(".listing tr")) + tab.texts(css(".segment")) + figures(tab)[..4]
}

test "a noisy pickup fails the whole recording, and with no selection the key does nothing" {
  set_time_limit(120s)
  tab = open_take(pickup_take().samples())
  expect figures(tab)[1].starts_with("Phrases 3 ") and figures(tab)[2].starts_with("Pauses 4 ")
  expect tab.texts(css(".entry strong")) == ["Likely splice", "Likely splice"]
  before = tab.screen()
  tab.press("t")
  expect tab.screen() == before and not tab.is_visible(take_noise)
  expect_noise(tab, "−58.3 dBFS", "Fail", none)
  expect verdict_shown(tab)[1] == no_gain
}

test "the noise is taken from one stretch, then from another, and then from the whole again" {
  set_time_limit(120s)
  tab = open_take(pickup_take().samples())
  open_lists = lists(tab)
  usual_room = select_times(tab, 2.2, 2.8)
  tab.click(take_noise)
  expect_noise(tab, "−65.0 dBFS", "Pass", usual_room)
  expect verdict_shown(tab) == [
    "Not ready 1 of 8 lines doesn’t pass: Open findings.",
    "The noise was taken from a chosen stretch, {usual_room}.",
  ]
  expect lists(tab) == open_lists
  select(tab, 0.5, 6.5)
  tab.click("Accept 2 findings")
  expect verdict_shown(tab)[0] == "Ready to send All 8 lines pass."
  expect_mark(tab, 2.2 / 7.0, 2.8 / 7.0)
  accepted_lists = lists(tab)

  pickup = select_times(tab, 4.2, 4.8)
  tab.press("t")
  expect_noise(tab, "−53.0 dBFS", "Fail", pickup)
  expect verdict_shown(tab)[0] == "Not ready 1 of 8 lines doesn’t pass: Background noise."
  expect verdict_shown(tab)[2] == no_gain and copied_text(tab).has(no_gain)
  expect_mark(tab, 4.2 / 7.0, 4.8 / 7.0)
  for key in ["z", "escape"] { tab.press(key) }
  expect tab.count(css(".selection")) == 0
  expect_mark(tab, 1.0 / 6.0, 5.0 / 6.0)
  expect_noise(tab, "−53.0 dBFS", "Fail", pickup)

  tab.press("0")
  select(tab, 2.3, 2.6)
  tab.click(take_noise)
  expect tab.is_visible("That’s too short to take the noise from. Select at least half a second.")
  expect_noise(tab, "−53.0 dBFS", "Fail", pickup)
  expect lists(tab) == accepted_lists

  tab.click(use_whole)
  expect_noise(tab, "−58.3 dBFS", "Fail", none)
  expect lines_shown(tab)[7] == "Open findings 0 none Pass" and lists(tab) == accepted_lists
}

test "a stretch of speech has no noise to measure, and so the chapter isn't ready" {
  set_time_limit(120s)
  tab = open_take(pickup_take().samples())
  speech = select_times(tab, 1.2, 1.8)
  tab.press("t")
  expect_noise(tab, "Unknown", "Unknown", speech)
  expect verdict_shown(tab) == [
    "Not ready 2 of 8 lines don’t pass: Background noise, Open findings.",
    "The noise was taken from a chosen stretch, {speech}, which has no room tone to measure.",
  ]
  tab.press("w")
  expect_noise(tab, "−58.3 dBFS", "Fail", none)
}

test "a stretch with a scrap of room tone says that there's too little" {
  set_time_limit(120s)
  tab = open_take(humming_take().samples())
  scrap = select_times(tab, 1.2, 2.3)
  tab.press("t")
  expect_noise(tab, "Unknown", "Unknown", scrap)
  lack = "too little room tone to measure (under 300 ms)"
  expect figures(tab)[4] == "Background noise Unknown {lack} in a chosen stretch, {scrap}"
  expect verdict_shown(tab) == [
    "Not ready 1 of 8 lines doesn’t pass: Background noise.",
    "The noise was taken from a chosen stretch, {scrap}, which has {lack}.",
  ]
  tab.press("escape")
  enough = select_times(tab, 1.2, 2.4)
  tab.press("t")
  expect_noise(tab, "−55.9 dBFS", "Fail", enough)
}

test "the gain goes by the stretch, until the file is opened again" {
  set_time_limit(120s)
  samples = pickup_take(tone_db: -20.0).samples()
  tab = open_take(samples)
  expect lines_shown(tab)[0].starts_with("RMS −23.7 dBFS") and verdict_shown(tab)[1] == no_gain
  select(tab, 6.2, 6.8)
  tab.press("t")
  advice = "Apply a gain of +0.7 dB to bring the RMS, peak and noise within their limits."
  expect verdict_shown(tab)[2] == advice and copied_text(tab).has(advice)
  drop_take(tab, samples)
  expect tab.count(css("dialog")) == 0
  expect_noise(tab, "−58.3 dBFS", "Fail", none)
}

test "a reload forgets the stretch without asking" {
  set_time_limit(120s)
  tab = open_take(pickup_take().samples())
  select(tab, 2.2, 2.8)
  tab.press("t")
  expect tab.is_visible(use_whole)
  tab.reload()
  expect tab.browser_messages() == [] and not tab.screen().contains("stretch")
}

test "the DC offset's notice goes by the whole recording" {
  set_time_limit(120s)
  tab = open_take(shifted(pickup_take().samples(), 20))
  (notices, noise) = (tab.texts(css(".desk .alert")), figures(tab)[4])
  expect notices[0].ends_with("Without it, the background noise is −58.3 dBFS.")
  select(tab, 2.2, 2.8)
  tab.press("t")
  expect figures(tab)[4] != noise and tab.texts(css(".desk .alert")) == notices
  expect lines_shown(tab)[6] == "DC offset +20 no notice Fail"
}

test "practice offers it only once the marks are checked, and it keeps the score" {
  set_time_limit(120s)
  tab = open_practice()
  mark(tab, 4.8, "Clipping")
  select(tab, 10.0, 20.0, length: 60.392)
  tab.press("t")
  expect tab.count(css(".selection")) == 1 and not tab.is_visible(take_noise)
  tab.click("Check my marks")
  expect not tab.screen().contains("stretch")
  score = tab.texts(css(".score"))
  tab.click(take_noise)
  expect figures(tab)[4].contains("a chosen stretch")
  expect tab.texts(css(".score")) == score and tab.is_visible("You spotted 1 of 6")
}
