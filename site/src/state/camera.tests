import test_tabs { css, open_tab }
import ../steps { in_view, open_faulty_take, paste_samples, point_across }

with test_tabs

test "the buttons zoom down to single samples, and back out" {
  set_time_limit(120s)
  tab = open_faulty_take()
  expect tab.is_disabled("Zoom out")
  tab.click("Zoom in")
  expect in_view(tab) == "0:01.250 to 0:03.750" and tab.is_visible("2.50 s in view")
  expect tab.texts(css(".ruler span")) == ["0:01.5", "0:02.0", "0:02.5", "0:03.0", "0:03.5"]
  for _ in 0..11 { tab.click("Zoom in") }
  expect tab.is_visible("16 samples in view") and tab.is_disabled("Zoom in")
  expect (tab.attribute(css(".dots"), "d") else "").bytes.count(letter => letter == 'M') == 16
  tab.click("Show all")
  expect in_view(tab) == "0:00.000 to 0:05.000"
}

test "the keys zoom and scroll" {
  tab = open_faulty_take()
  for key in ["+", "+", ".", ".", ","] { tab.press(key) }
  expect in_view(tab) == "0:02.500 to 0:03.750"
}

test "the drawing is of the pasted samples, at the chosen height" {
  tab = open_tab("/")
  tab.click("Zoom in")
  tab.click("×64")
  paste_samples(tab, [0, 3277, -6554])
  expect tab.attribute(css(".dots"), "d") == "M200.00 0h0M600.00 -100h0M1000.00 200h0"
  tab.click("×4")
  expect tab.attribute(css(".dots"), "d") == "M200.00 0h0M600.00 -400h0M1000.00 800h0"
  expect tab.texts(css(".waveform .scale")) == ["−12.0 dBFS", "−18.1 dBFS"]
}

test "the wheel zooms about the pointer, and scrolls sideways" {
  tab = open_faulty_take()
  tab.scroll_by(css(".stage"), 0.0, -300.0)
  expect tab.is_enabled("Zoom out") and not in_view(tab).ends_with("0:05.000")
  tab.scroll_by(css(".stage"), 5000.0, 0.0)
  expect in_view(tab).ends_with("0:05.000")
}

test "the overview's window follows a drag, and stays where it's let go" {
  tab = open_faulty_take()
  tab.click("Zoom in")
  (strip, box) = (tab.bounding_box(css(".overview")), tab.bounding_box(css(".window")))
  expect box.x.is_near(strip.x + strip.width / 4.0, 1.0)
  expect box.width.is_near(strip.width / 2.0, 1.0)
  point_across(tab, ".overview", 0.7)
  tab.pointer_down()
  expect in_view(tab) == "0:01.250 to 0:03.750"
  point_across(tab, ".overview", 0.1)
  tab.pointer_up()
  point_across(tab, ".overview", 0.9)
  expect in_view(tab) == "0:00.000 to 0:02.500"
}
