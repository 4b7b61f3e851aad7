import test_tabs
import ../steps { open_faulty_take }

test "each export has every finding, with its exact place" with test_tabs {
  tab = open_faulty_take()
  for item in ["Spreadsheet (CSV)", "Audacity labels", "Copy as text"] {
    tab.click("Export")
    tab.click(item)
  }

  [sheet, labels] = tab.downloads().map(file => file.text()) else panic("expected two files")
  notes = tab.copied() else ""
  expect sheet.lines()[..2] == [
    "time,finding,first_sample,last_sample,note",
    "0:00.751,Clipping,6009,6011,Stuck at full scale",
  ]
  expect labels.lines()[0] == "0.751125\t0.751500\tClipping"
  expect notes.lines()[2] == "0:02.000  Likely splice. Hiss rises by 10 dB. Sample 16,000."
  expect (sheet.lines().size, labels.lines().size, notes.lines().size) == (6, 5, 5)
}
