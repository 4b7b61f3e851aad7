import test_tabs { css, wait }
import ../steps { mark, open_practice }

test "the score says what was spotted, misnamed, missed and imagined" with test_tabs {
  set_time_limit(120s)
  tab = open_practice()
  mark(tab, 40.5, "Click")
  mark(tab, 4.8, "Clipping")
  mark(tab, 16.6, "Likely splice")
  mark(tab, 55.7, "Likely splice")
  tab.click("Check my marks")
  expect tab.is_visible("You spotted 2 of 6") and tab.is_visible("2 wrong marks")
  expect tab.texts(css(".score li")).map(line => line[..4] + line[8..]) == [
    "0:04 Clipping Spotted",
    "0:16 Digital silence Wrong kind",
    "0:25 Likely splice Missed",
    "0:47 Click Missed",
    "0:51 Flat top Missed",
    "0:55 Likely splice Spotted",
    "0:16 Likely splice Not there",
    "0:40 Click Not there",
  ]
  expect tab.texts(css(".score li"))[0] == "0:04.770 Clipping Spotted"
  tab.click(css(".score button", showing: "Flat top"))
  wait(1s)
  expect tab.is_visible("Finding 5 of 6")
}
