import test_tabs { BrowserTab, css, open_tab }
import ../signals { buzz, shifted, zeros }
import ../steps { figures, open_faulty_take, paste_samples }
import ../takes { breathy_take, good_take, plain_take }

with test_tabs

test "the figures are those worked out by hand" {
  expect figures(open_faulty_take()) == [
    "Length 0:05.000 40,000 samples",
    "Phrases 2 2.50 s in all",
    "Pauses 3 longest 1.00 s",
    "Peak 0.0 dBFS RMS −18.0 dBFS",
    "Background noise −53.3 dBFS from 2.00 s of pauses",
    "Digital silence 200 ms in 1 place",
  ]
}

test "pure silence is reported as silence, and not as a quiet room" {
  tab = open_tab("/")
  paste_samples(tab, zeros(500))
  expect figures(tab)[4..]
    == ["Background noise Unknown no room tone to measure", "Digital silence 500 ms in 1 place"]
}

test "the lanes draw the same phrases, pauses and room tone" {
  tab = open_faulty_take()
  expect tab.texts(css(".segment"))
    == ["500 ms", "Phrase 1", "Pause 1.00 s", "Phrase 2", "Pause 1.00 s"]
  room_tone = tab.attribute(css("path.room-tone"), "d") else ""
  expect room_tone.starts_with("M12.0 100L12.0 60.8L") and room_tone.ends_with("L1188.0 51.2V100Z")
  expect (tab.attribute(css("path.level"), "d") else "").contains("L792.0 15.1L")
}

fn stretches_of_room_tone(tab: BrowserTab) -> Int {
  (tab.attribute(css("path.room-tone"), "d") else "").bytes.count(letter => letter == 'M')
}

test "a take that's turned down by 20 dB shows room tone in all four pauses" {
  set_time_limit(120s)
  tab = open_tab("/")
  paste_samples(tab, plain_take().samples(gain_db: -20.0), rate: 16_000)
  expect figures(tab)[1] == "Phrases 3 3.00 s in all"
  expect figures(tab)[4] == "Background noise −84.9 dBFS from 3.60 s of pauses"
  expect stretches_of_room_tone(tab) == 4
  expect tab.bounding_box(css("path.room-tone")).height >= 10.0
  expect tab.texts(css(".levels .scale")) == ["−20", "−40", "−60", "−80"]
}

test "breaths are left out of the noise, of each pause's figure, and of the lane's room tone" {
  set_time_limit(120s)
  tab = open_tab("/")
  paste_samples(tab, breathy_take().samples(), rate: 16_000)
  expect figures(tab)[1..3] == ["Phrases 3 3.00 s in all", "Pauses 4 longest 1.00 s"]
  expect figures(tab)[4].starts_with("Background noise −65.0 dBFS")

  // Three of the four pauses are cut in two.
  expect stretches_of_room_tone(tab) == 7
  tab.click("Pauses (4)")
  expect tab.texts(css(".listing tr:has(.row-link) td:last-child"))
    == ["−65.0 dBFS", "−65.0 dBFS", "−65.1 dBFS", "−65.0 dBFS"]
}

fn notices(tab: BrowserTab) -> List<Text> { tab.texts(css(".desk .alert")) }

const advice = "Every figure includes it, so remove it and check again."

test "an offset that passes for a noisy room is pointed out, with the noise without it" {
  set_time_limit(120s)
  tab = open_tab("/")
  expect notices(tab) == []
  paste_samples(tab, shifted(good_take(tone_db: -20.0).samples(), 100), rate: 44_100)
  expect figures(tab)[4].starts_with("Background noise −50.2 dBFS")
  expect notices(tab)
    == ["There’s a DC offset of +100. {advice} Without it, the background noise is −65.0 dBFS."]
}

test "an offset that makes one long phrase is pointed out, with no figure for the noise" {
  set_time_limit(120s)
  tab = open_tab("/")
  paste_samples(tab, shifted(good_take(tone_db: -20.0).samples(), 2000), rate: 44_100)
  expect figures(tab)[1] == "Phrases 1 7.00 s in all"
  expect figures(tab)[4] == "Background noise Unknown no room tone to measure"
  expect notices(tab) == ["There’s a DC offset of +2,000. {advice}"]
}

test "a room tone that's all offset is said to have nothing else, until another take is opened" {
  tab = open_tab("/")
  paste_samples(tab, shifted(zeros(1200), -10))
  expect notices(tab)
    == ["There’s a DC offset of −10. {advice} Without it, there’s nothing else in the room tone."]
  paste_samples(tab, buzz(1200, 30))
  expect notices(tab) == []
}
