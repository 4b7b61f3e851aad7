import test_tabs { BrowserTab, css, open_tab, wait }
import ../steps {
  in_view, open_faulty_take, paste_samples, point_across, point_at_sample, readout, start_drag,
}

with test_tabs

// Ten samples, which cross zero at the edges 2 and 7.
fn open_ten() -> BrowserTab {
  tab = open_tab("/")
  paste_samples(tab, [900, 500, -4096, -8192, -16_384, -8192, -4096, 700, 20_000, 800])
  tab
}

test "a drag either way snaps to zero crossings and shows its level, until snapping is off" {
  tab = open_ten()
  (from, to) = each((0.3, 0.8), (0.8, 0.3))
  start_drag(tab, from, to)
  tab.pointer_up()
  expect readout(tab)
    == "Selection 0:00.000 to 0:00.000, Samples 2–6, Length 0.63 ms, Peak −6.0 dBFS, RMS −10.9 dBFS"
  (stage, box) = (tab.bounding_box(css(".stage")), tab.bounding_box(css(".selection")))
  expect box.x.is_near(stage.x + 0.2 * stage.width, 1.0)
    and box.width.is_near(0.5 * stage.width, 1.0)
  tab.click("Snap to zero crossings")
  expect readout(tab).contains("Samples 3–7,")
}

test "a click reads one sample, and the arrows move and select from it" {
  tab = open_ten()
  point_across(tab, ".stage", 0.38)
  tab.pointer_down()
  tab.pointer_up()
  tab.press("right")
  expect readout(tab) == "Cursor 0:00.000500, Sample 4, Value −16,384, Level −6.0 dBFS"
  for _ in 0..9 { tab.press("shift+right") }
  expect readout(tab).contains("Samples 2–9,")
  tab.press("escape")
  expect readout(tab) == ""
}

test "Escape during a drag puts the last selection back" {
  tab = open_ten()
  start_drag(tab, 0.7, 1.2)
  tab.pointer_up()
  start_drag(tab, 0.2, 0.7)
  expect readout(tab).contains("Samples 2–6,")
  tab.press("escape")
  point_across(tab, ".stage", 0.6)
  tab.pointer_up()
  expect readout(tab).contains("Samples 7–9,")
}

test "a double click selects a pause, which can be zoomed to, and a new recording clears it" {
  set_time_limit(120s)
  tab = open_faulty_take()
  point_at_sample(tab, 18_000)
  tab.double_click(css(".stage"))
  expect readout(tab).starts_with(
    "Selection 0:01.500 to 0:02.500, Samples 12,000–19,999, Length 1.00 s, Peak −8.7 dBFS"
  )
  tab.click("Zoom to the selection")
  wait(1s)
  expect in_view(tab) == "0:01.250 to 0:02.750"
  paste_samples(tab, [1, 2])
  expect readout(tab) == ""
}

test "a second finger pinches, and a canceled touch selects nothing" {
  tab = open_faulty_take()
  stage = css(".stage")
  tab.finger_down(stage, 200.0, 100.0)
  tab.finger_move(stage, 300.0, 100.0)
  expect readout(tab).starts_with("Selection")
  if each(true, false) {
    tab.finger_down(stage, 400.0, 100.0, finger: 2)
    tab.finger_move(stage, 500.0, 100.0, finger: 2)
    expect tab.is_visible("2.50 s in view")
  } else {
    tab.cancel_touch()
  }

  expect readout(tab) == ""
}

test "Enter selects the phrase at the cursor, as a double click does" {
  set_time_limit(120s)
  tab = open_faulty_take()
  tab.press_in(css(".stage"), "right")
  tab.press("enter")
  expect readout(tab).contains("Samples 20,000–31,999,")
}

test "the keys alone select each phrase and pause in turn" {
  set_time_limit(120s)
  tab = open_faulty_take()
  for _ in 0..41 { tab.press_in(css(".stage"), "left") }
  for samples in ["0–3,999", "4,000–11,999", "12,000–19,999", "20,000–31,999", "32,000–39,999"] {
    tab.press("enter")
    expect readout(tab).contains("Samples {samples},")
    tab.press("right")
  }
}
