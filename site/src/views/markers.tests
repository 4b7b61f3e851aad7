import test_tabs { BrowserTab, css, open_blank_tab, wait }
import ../steps { drop_take, open_faulty_take }
import ../takes { clipped_take }

with test_tabs

// The middle of each flag, as a share of the waveform's width. None may overlap or be cut off.
fn flags_across(tab: BrowserTab) -> List<F64> {
  wait(100ms)
  stage = tab.bounding_box(css(".stage"))
  var middles = List<F64>(), edge = stage.x
  for number in 1..=tab.count(css(".flag")) {
    box = tab.bounding_box(css(".flag:nth-of-type({number})"))
    expect box.x >= edge
    edge = box.x + box.width
    middles.push((box.x + box.width / 2.0 - stage.x) / stage.width)
  }

  expect edge <= stage.x + stage.width
  middles
}

test "on a phone, an overloaded phrase has flags, and none overlaps another" {
  set_time_limit(120s)
  tab = open_blank_tab()
  tab.add_touch_screen()
  tab.resize(375, 740)
  tab.visit("/")
  drop_take(tab, clipped_take().samples())
  middles = flags_across(tab)
  expect middles.size == 2 and middles.all(middle => 2.99 <= 7.0 * middle <= 4.0)
}

test "flags of different kinds stay apart as the window narrows" {
  set_time_limit(120s)
  tab = open_faulty_take()
  for width in [1280, 375, 320] {
    tab.resize(width, 740)
    expect flags_across(tab).size == 5
  }
}
