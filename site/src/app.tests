import test_tabs { css, open_tab }

with test_tabs

test "the page opens on a worked example, divided into phrases and pauses" {
  tab = open_tab("/")
  expect tab.is_visible("Worked example · 24,000 Hz")
  expect tab.count(css(".segment.phrase")) == 18 and tab.count(css(".segment.pause")) == 19
}
