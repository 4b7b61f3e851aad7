import test_tabs { css, wait }
import ../steps { in_view, open_faulty_take, paste_samples }

with test_tabs

test "a selection plays once, and then stops by itself" {
  set_time_limit(120s)
  tab = open_faulty_take()
  tab.click("Pauses (3)")
  tab.click("Pause at 0:01.500")
  tab.click("Play")
  wait(800ms)
  expect tab.is_visible("Stop") and tab.count(css(".playhead")) == 1
  wait(400ms)
  expect tab.is_visible("Play") and tab.count(css(".playhead")) == 0
}

test "Space plays, the view follows, and another recording stops it" {
  set_time_limit(120s)
  tab = open_faulty_take()
  for key in ["=", "=", "space"] { tab.press_in(css(".stage"), key) }
  wait(1500ms)
  expect in_view(tab) == "0:03.125 to 0:04.375"
  paste_samples(tab, [1, 2, 3])
  expect tab.is_visible("Play")
}

test "Space still presses a button that has the focus" {
  tab = open_faulty_take()
  tab.press_in("Zoom in", "space")
  expect tab.is_visible("2.50 s in view") and tab.is_visible("Play")
}
