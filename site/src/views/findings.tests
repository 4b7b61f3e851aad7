import test_tabs { BrowserTab, css, open_tab, wait }
import ../signals { buzz, dithered, tone }
import ../steps { figures, in_view, open_faulty_take, paste_samples }
import ../takes { clipped_take }

with test_tabs

test "the findings are a timed list, with each one's first and last sample" {
  tab = open_faulty_take()
  expect tab.texts(css(".listing tr:has(.entry)")) == [
    "0:00.751 Accept Clipping Stuck at full scale Samples 6,009–6,011",
    "0:01.750 Accept Click Far sharper than the sound around it Sample 14,000",
    "0:02.000 Accept Likely splice Hiss rises by 10 dB Sample 16,000",
    "0:02.751 Accept Flat top Cut flat below full scale Samples 22,008–22,012",
    "0:04.400 Accept Digital silence Every sample is exactly zero Samples 35,200–36,799",
  ]
  (stage, flag) = (tab.bounding_box(css(".stage")), tab.bounding_box("Digital silence at 0:04.400"))
  expect (flag.x + flag.width / 2.0).is_near(stage.x + 0.9 * stage.width, 1.0)
}

test "a mouth click is listed and shown whole, isn't in the noise, and is in the field guide" {
  set_time_limit(120s)
  tab = open_tab("/")
  paste_samples(tab, tone(500) + buzz(500, 30) + tone(10, peak: 500.0) + buzz(490, 30) + tone(500))
  expect tab.texts(css(".listing tr:has(.entry)"))
    == ["0:01.000 Accept Click Far higher than the pause around it Samples 8,002–8,078"]
  expect figures(tab)[4].contains("−60.8 dBFS")
  tab.press("n")
  wait(1s)
  expect in_view(tab) == "0:00.997 to 0:01.012"
  expect tab.texts(css(".guide .kind-click p"))[0].contains("mouth click")
}

test "picking a splice zooms to it, and magnifies the hiss" {
  set_time_limit(120s)
  tab = open_faulty_take()
  tab.click(each(css(".entry", showing: "Likely splice"), "Likely splice at 0:02.000"))
  wait(1s)
  expect in_view(tab) == "0:01.850 to 0:02.150" and tab.is_visible("Finding 3 of 5")
  expect tab.attribute("×64", "aria-pressed") == "true"
}

test "the keys step through the findings, and around at the ends" {
  set_time_limit(120s)
  tab = open_faulty_take()
  tab.press("p")
  expect tab.is_visible("Finding 5 of 5")
  tab.press("n")
  wait(1s)
  expect tab.is_visible("Finding 1 of 5") and tab.is_visible("24 samples in view")
  expect (tab.attribute(css(".finding"), "style") else "").contains("width: 12.5%")
  expect tab.attribute("×1", "aria-pressed") == "true"
}

test "a recording that's opened during a glide is shown whole, with its own findings" {
  tab = open_faulty_take()
  tab.press("p")
  paste_samples(tab, tone(100))
  expect in_view(tab) == "0:00.000 to 0:00.100"
  expect tab.is_visible("No faults were found.") and tab.is_disabled("Next finding")
  expect tab.texts(css(".panel footer")) == ["Export"]
}

// The time in the current finding's row, if all of that row shows under the list's header.
fn row_in_view(tab: BrowserTab) -> Text {
  wait(1s)
  current = `.listing tr:has([aria-current="true"])`
  if tab.count(css(current)) == 0 { return "not drawn" }
  row = tab.bounding_box(css(current))
  (header, list) =
    (tab.bounding_box(css(".listing thead th:first-child")), tab.bounding_box(css(".listing")))
  is_whole =
    row.y >= header.y + header.height - 1.0 and row.y + row.height <= list.y + list.height + 1.0
  if is_whole { tab.texts(css("{current} .digits"))[0] } else { "out of view" }
}

test "the list follows a jump from one end of 400 findings to the other" {
  set_time_limit(120s)
  tab = open_tab("/")
  paste_samples(tab, clipped_take(tone_db: -20.0).samples(), rate: 44_100)
  tab.click("Previous finding")
  expect tab.is_visible("Finding 400 of 400")
  expect row_in_view(tab) == "0:03.998"
  tab.click("Next finding")
  expect row_in_view(tab) == "0:03.000"
}

table Sorting      | presses: List<Text> {
  by_time          | []
  latest_first     | ["Time"]
  by_kind          | ["Finding"]
  by_kind_reversed | ["Finding", "Finding"]
}

// 200 flat tops and then 200 clipped runs, one every 2.5 ms.
fn open_many_findings() -> BrowserTab {
  tab = open_tab("/")
  clipped = tone(500, peak: 50_000.0)
  paste_samples(tab, dithered(clipped, 3.0) + clipped)
  tab.set_reduced_motion(true)
  tab
}

test "however a finding is reached, and however the list is sorted, its row comes into view" {
  set_time_limit(120s)
  tab = open_many_findings()
  for header in Sorting.all[each(0..Sorting.all.size)].presses {
    tab.click(css(".listing th button", showing: header))
  }

  tab.press("p")
  expect row_in_view(tab) == "0:00.998"
  tab.press("n")
  expect row_in_view(tab) == "0:00.000"

  // By a flag in the middle, and by the same flag once the list has been scrolled away.
  tab.press("0")
  flag = tab.name_of(css(".flag:nth-of-type(10)"))
  for _ in 0..2 {
    tab.click(flag)
    expect flag.ends_with(" at {row_in_view(tab)}")
    tab.scroll_by(css(".listing"), 0.0, 3000.0)
    expect row_in_view(tab) == "not drawn"
  }
}

test "a finding that's reached behind another tab is in view once the list is opened" {
  set_time_limit(120s)
  tab = open_many_findings()
  tab.resize(each(1280, 390), 800)
  tab.click("Pauses (0)")
  tab.click("Previous finding")
  tab.click("Findings (400)")
  expect row_in_view(tab) == "0:00.998"
}

test "the current row stays in view when the list is sorted again" {
  set_time_limit(120s)
  tab = open_many_findings()
  tab.press("n")
  for header in ["Time", "Finding", "Finding"] {
    tab.click(css(".listing th button", showing: header))
    expect row_in_view(tab) == "0:00.000"
  }
}
