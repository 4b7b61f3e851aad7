import test_tabs { css, open_tab }
import ./steps { copied_text }

with test_tabs

test "the page opens on a worked example, divided into phrases and pauses" {
  tab = open_tab("/")
  expect tab.is_visible("Worked example · 24,000 Hz")
  expect tab.count(css(".segment.phrase")) == 18 and tab.count(css(".segment.pause")) == 19
  expect tab.texts(css(".guide h3"))
    == ["Clipping", "Flat top", "Click", "Likely splice", "Digital silence"]
}

const readme: Str = embed "../../README.md"

test "the worked example gives the text that README.md prints" {
  text = copied_text(open_tab("/")).join("\n")
  expect readme.contains("```text\n{text}\n```")
}

test "the help lists the keys, and they do nothing behind it or in a field" {
  tab = open_tab("/")
  tab.click("Keys")
  expect tab.is_visible("Scroll forward")
  tab.press("=")
  tab.click("Close")
  tab.click("Paste samples")
  tab.type("Samples", "= ")
  tab.click("Cancel")
  expect tab.is_visible("60.39 s in view") and tab.is_visible("Play")
}

test "the page fits a phone" {
  tab = open_tab("/")
  tab.resize(360, 740)
  expect not tab.overflows_horizontally(css("html"))
  expect not tab.overflows_horizontally(css(".listing"))
}

test "random use never breaks the page" {
  set_time_limit(120s)
  open_tab("/").run_random_steps(60)
}
