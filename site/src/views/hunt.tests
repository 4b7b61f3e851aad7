import test_tabs { BrowserTab, css, open_tab, role, wait }
import ../files/wav
import ../steps { figures, in_view, mark, open_practice, paste_samples }

with test_tabs

test "nothing gives the faults away until the marks are checked" {
  set_time_limit(120s)
  tab = open_practice()
  tab.press("n")
  wait(1s)
  expect in_view(tab) == "0:00.000 to 1:00.392"
  expect tab.count(css(".flag, .tick, .entry")) == 0
  expect figures(tab)[5] == "Digital silence ? yours to find"
  tab.click("Check my marks")
  expect tab.count(css(".flag")) == 6 and tab.count(css(".tick")) == 6
  expect figures(tab)[5] == "Digital silence 220 ms in 1 place"
}

test "a mark needs a place, isn't made twice, and can be removed" {
  set_time_limit(120s)
  tab = open_practice()
  tab.click("Mark as Click")
  expect tab.is_visible("Click the place in the waveform first.")
  mark(tab, 10.0, "Click")
  tab.click("Mark as Click")
  expect tab.is_visible("You’ve marked that already.") and tab.is_visible("1 mark")
  tab.click(css(".marks .icon.ghost"))
  expect tab.is_visible("0 marks")
}

test "unchecked marks aren't thrown away without asking" {
  set_time_limit(120s)
  tab = open_practice()
  mark(tab, 10.0, "Click")
  paste_samples(tab, [1, 2])
  tab.click("Keep practicing")
  expect tab.is_visible("1 mark")
  tab.click("Practice")
  tab.click("Start")
  wait(1s)
  tab.click("Leave")
  wait(1s)
  expect tab.is_visible("0 marks")
}

test "a mark from too far out zooms in, so that it can be aimed" {
  set_time_limit(120s)
  tab = open_tab("/")
  tab.click("Practice")
  tab.type(role(:field, "Length"), "About 3 minutes, 10 faults")
  tab.click("Start")
  wait(100ms)
  mark(tab, 30.0, "Click")
  wait(700ms)
  expect tab.is_visible("Find the 10 hidden faults") and tab.is_visible("0 marks")
  expect tab.is_visible("20.00 s in view")
  tab.click("Mark as Click")
  expect tab.is_visible("1 mark")
}

test "a mark that's made while the next recording is checked isn't thrown away without asking" {
  set_time_limit(120s)
  tab = open_practice()
  tab.click("Practice")
  tab.click("Start")
  expect tab.has_text(css("hgroup"), "Getting the recording ready")
  mark(tab, 10.0, "Click")
  wait(1s)
  tab.click("Keep practicing")
  expect tab.is_visible("1 mark")
}

test "the browser asks before a reload loses unchecked marks" {
  set_time_limit(120s)
  tab = open_practice()
  mark(tab, 10.0, "Click")
  tab.reload()
  expect tab.browser_messages() == ["Leave site?"]
}

type Way = pasting | dropping | practicing

fn start_opening(tab: BrowserTab, way: Way) {
  match way {
    :pasting => {
      tab.click("Paste samples")
      tab.type("Samples", "1 2")
      tab.click("Check samples")
    }
    :dropping => {
      tab.add_file("one.wav", "audio/wav", wav.file_of([1, 0]))
      tab.drop_files(css(".stage"), ["one.wav"])
    }
    :practicing => {
      tab.click("Practice")
      tab.click("Start")
    }
  }
}

test "however another recording is opened, the question covers every mark that would be lost" {
  set_time_limit(120s)
  tab = open_practice()
  for i, way in Way.all {
    start_opening(tab, way)
    mark(tab, 10.0 * F64(i + 1), "Click")
    wait(100ms)
    tab.click("Keep practicing")
    expect tab.count(css(".marks li")) == i + 1
  }
}

test "a reload asks nothing once the marks are checked" {
  set_time_limit(120s)
  tab = open_practice()
  mark(tab, 10.0, "Click")
  tab.click("Check my marks")
  tab.reload()
  expect tab.browser_messages() == []
}
