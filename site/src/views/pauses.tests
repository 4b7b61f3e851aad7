import test_tabs { css, open_tab, wait }
import ../signals { tone, zeros }
import ../steps { figures, in_view, open_faulty_take, paste_samples, readout }
import ../takes { gated_take }

with test_tabs

test "each pause has its own noise, which its click or its silence doesn't change" {
  set_time_limit(120s)
  tab = open_faulty_take()
  tab.click("Pauses (3)")
  rows = css(".listing tr:has(.row-link)")
  expect tab.texts(rows)
    == ["0:00.000 500 ms −60.8 dBFS", "0:01.500 1.00 s −53.8 dBFS", "0:04.000 1.00 s −51.2 dBFS"]
  tab.click("Pause at 0:01.500")
  wait(1s)
  expect in_view(tab) == "0:01.250 to 0:02.750" and readout(tab).contains("Samples 12,000–19,999")

  paste_samples(tab, tone(100) + zeros(300))
  tab.click("Pauses (1)")
  expect tab.texts(rows) == ["0:00.100 300 ms unknown"]
}

test "a gated take's noise is unknown, and so is each pause's" {
  set_time_limit(120s)
  tab = open_tab("/")
  paste_samples(tab, gated_take().samples(), rate: 16_000)
  expect figures(tab)[4] == "Background noise Unknown no room tone to measure"
  tab.click("Pauses (4)")
  expect tab.texts(css(".listing tr:has(.row-link) td:last-child"))
    == ["unknown", "unknown", "unknown", "unknown"]
}
