import test_tabs { BrowserTab, css, open_tab }
import ../steps { drop_take, figures, lines_shown, open_take, set_limit, verdict_shown }
import ../takes { gappy_take, good_take }

with test_tabs

const ready = "Ready to send All 8 lines pass."

fn limits_shown(tab: BrowserTab) -> List<Text> { tab.texts(css(".lines td .muted"))[..6] }

test "a limit is changed, a bad one is refused while the old one stands, and Reset restores it" {
  set_time_limit(120s)
  tab = open_take(good_take().samples())
  set_limit(tab, "Highest RMS, in dBFS", "-21.7")
  expect verdict_shown(tab) == [ready]
  set_limit(tab, "Highest RMS, in dBFS", "−21.8")
  expect verdict_shown(tab)[0] == "Not ready 1 of 8 lines doesn’t pass: RMS."
  expect verdict_shown(tab)[1].starts_with("Apply a gain of −0.1 dB ")

  for (typed, reason) in [
    ("-24", "That’s below the lower limit of −23 dBFS."),
    ("abc", "Give a level from −100 to 0, in steps of 0.1."),
    ("-21.75", "Give a level from −100 to 0, in steps of 0.1."),
  ] {
    set_limit(tab, "Highest RMS, in dBFS", typed)
    expect tab.texts(css(".limits .alert")) == ["{reason} It stays at −21.8 dBFS."]
    expect tab.value("Highest RMS, in dBFS") == "−21.8"
    expect lines_shown(tab)[0] == "RMS −21.7 dBFS −23 to −21.8 dBFS Fail"
  }

  tab.click("Reset")
  expect verdict_shown(tab) == [ready] and tab.count(css(".limits .alert")) == 0
  expect tab.value("Highest RMS, in dBFS") == "−18"
}

test "a wider gap and two accepted clicks make a take ready, and only the limit outlasts a reload" {
  set_time_limit(120s)
  tab = open_take(gappy_take().samples())
  before = (figures(tab), tab.texts(css(".segment")), tab.texts(css(".entry .muted")))
  for _ in 0..2 {
    tab.press("n")
    tab.press("a")
  }

  tab.click("Show all")
  set_limit(tab, "Longest gap, in s", "4")
  expect verdict_shown(tab) == [ready] and tab.count(css(".gaps")) == 0
  expect (figures(tab), tab.texts(css(".segment")), tab.texts(css(".entry .muted"))) == before
  tab.click("Reopen Click at 0:06.005")
  expect verdict_shown(tab) == ["Not ready 1 of 8 lines doesn’t pass: Open findings."]
  expect lines_shown(tab)[7] == "Open findings 1 none Fail"

  tab.reload()
  drop_take(tab, gappy_take().samples())
  expect lines_shown(tab)[5] == "Longest gap 4.00 s at most 4 s Pass"
  expect lines_shown(tab)[7] == "Open findings 2 none Fail"
}

test "each field changes its own limit, and two tabs keep each other's changes" {
  set_time_limit(120s)
  tabs = [open_tab("/"), open_tab("/")]
  for i, (label, typed) in [
    ("Lowest RMS, in dBFS", "-30"),
    ("Highest RMS, in dBFS", "-10"),
    ("Highest peak, in dBFS", "-1"),
    ("Highest noise, in dBFS", "-55"),
    ("Shortest head, in s", "0.25"),
    ("Longest head, in s", "2"),
    ("Shortest tail, in s", "0.75"),
    ("Longest tail, in s", "10"),
    ("Longest gap, in s", "2.5"),
  ] {
    set_limit(tabs[i % 2], label, typed)
  }

  for tab in tabs {
    expect limits_shown(tab) == [
      "−30 to −10 dBFS",
      "at most −1 dBFS",
      "at most −55 dBFS",
      "0.25 to 2 s",
      "0.75 to 10 s",
      "at most 2.5 s",
    ]
  }
}

test "saved limits that are crossed or off the scale give way to the defaults" {
  set_time_limit(120s)
  tab = open_tab("/")
  tab.store(:local, "limits", `{"rms_low":-20}`)
  expect limits_shown(tab)[0] == "−20 to −18 dBFS"
  for saved in [`{"rms_low":-10}`, `{"rms_low":-200}`, "junk"] {
    tab.store(:local, "limits", saved)
    tab.reload()
    expect limits_shown(tab)[0] == "−23 to −18 dBFS"
  }
}

test "a limit still counts if the browser can't save it" {
  set_time_limit(120s)
  tab = open_tab("/")
  tab.set_storage_full(true)
  set_limit(tab, "Longest gap, in s", "1")
  set_limit(tab, "Highest peak, in dBFS", "0")
  expect lines_shown(tab)[5] == "Longest gap 1.23 s at most 1 s Fail"
  expect lines_shown(tab)[1] == "Peak 0.0 dBFS at most 0 dBFS Pass"
}
