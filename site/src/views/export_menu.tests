import test_tabs { BrowserTab, css }
import ../steps { copied_text, open_faulty_take, open_take, set_limit }
import ../takes { clipped_take, gappy_take, good_take, slower_take }

with test_tabs

data Exports { sheet: List<Text>, labels: List<Text>, notes: List<Text> }

fn export_all(tab: BrowserTab) -> Exports {
  for item in ["Spreadsheet (CSV)", "Audacity labels", "Copy as text"] {
    tab.click("Export")
    tab.click(item)
  }

  [.., sheet, labels] = tab.downloads().map(file => file.text()) else panic("expected two files")
  Exports {
    sheet: lines_of(sheet),
    labels: lines_of(labels),
    notes: lines_of(tab.copied() else ""),
  }
}

fn lines_of(text: Str) -> List<Text> { text.lines().map(line => copy line) }

test "each export has every finding, with its exact place" {
  set_time_limit(120s)
  Exports { sheet, labels, notes } = export_all(open_faulty_take())
  expect sheet[..2] == [
    "time,finding,first_sample,last_sample,note,status",
    "0:00.751,Clipping,6009,6011,Stuck at full scale,open",
  ]
  expect labels[0] == "0.751125\t0.751500\tClipping"

  // The verdict, its eight lines and the advice come first.
  expect notes[9..11] == ["No gain helps: the noise can’t pass while the RMS does.", ""]
  expect notes[11..][2] == "0:02.000  Likely splice. Hiss rises by 10 dB. Sample 16,000."
  expect (sheet.size, labels.size, notes[11..].size) == (6, 5, 5)
}

test "with no findings, the verdict and its lines can still be copied" {
  set_time_limit(120s)
  tab = open_take(good_take().samples())
  tab.click("Export")
  expect tab.is_disabled("Spreadsheet (CSV)") and tab.is_disabled("Audacity labels")
  tab.click("Copy as text")
  expect lines_of(tab.copied() else "") == [
    "Ready to send. All 8 lines pass.",
    "RMS: −21.7 dBFS. Limit: −23 to −18 dBFS. Pass.",
    "Peak: −14.9 dBFS. Limit: at most −3 dBFS. Pass.",
    "Background noise: −65.0 dBFS. Limit: at most −60 dBFS. Pass.",
    "Head: 1.00 s. Limit: 0.5 to 1 s. Pass.",
    "Tail: 1.00 s. Limit: 1 to 5 s. Pass.",
    "Longest gap: 1.00 s. Limit: at most 3 s. Pass.",
    "DC offset: No notice. Limit: no notice. Pass.",
    "Open findings: 0. Limit: none. Pass.",
  ]
}

test "the text lists each gap that's too long, after the eight lines" {
  set_time_limit(120s)
  tab = open_take(slower_take().samples())
  expect copied_text(tab)[8..] == [
    "Open findings: 0. Limit: none. Pass.",
    "Gap that’s too long: 4.00 s at 0:02.000.",
    "Gap that’s too long: 5.00 s at 0:07.000.",
  ]
  set_limit(tab, "Longest gap, in s", "4")
  expect copied_text(tab)[9..] == ["Gap that’s too long: 5.00 s at 0:07.000."]
  set_limit(tab, "Longest gap, in s", "5")
  expect copied_text(tab)[8..] == ["Open findings: 0. Limit: none. Pass."]
}

test "each export marks just the findings that are accepted" {
  set_time_limit(120s)
  tab = open_take(gappy_take().samples())
  tab.click("Accept Click at 0:06.005")
  one = export_all(tab)
  expect one.sheet.map(row => copy (row.cut_last(',').1 else "")) == ["status", "open", "accepted"]
  expect one.labels[0].ends_with("\tClick") and one.labels[1].ends_with("\tClick (accepted)")
  expect one.notes[11].ends_with(".") and one.notes[12].ends_with(". (accepted)")
  tab.click("Accept Click at 0:00.305")
  expect export_all(tab).sheet[1..].count(row => row.ends_with(",accepted")) == 2
}

test "400 accepted findings are all still exported, with the same ends" {
  set_time_limit(120s)
  tab = open_take(clipped_take().samples())
  before = export_all(tab)
  tab.press_in(css(".stage"), "enter")
  tab.press("shift+a")
  after = export_all(tab)
  expect after.labels.size == 400 and after.labels == before.labels.map(row => "{row} (accepted)")
  expect after.sheet == before.sheet.map(row => row.replace(",open", ",accepted"))
  expect after.notes[11..] == before.notes[11..].map(row => "{row} (accepted)")
}
