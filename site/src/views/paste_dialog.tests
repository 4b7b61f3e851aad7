import test_tabs { open_tab, role, wait }

with test_tabs

test "a mistake is explained, and the text is still there after closing the dialog" {
  tab = open_tab("/")
  tab.click("Paste samples")
  tab.type("Samples", "1 2 x")
  tab.click("Check samples")
  expect tab.is_visible("Entry 3, “x”, isn’t a number.")
  tab.press("escape")
  expect tab.is_visible("Worked example · 24,000 Hz")
  tab.click("Paste samples")
  expect tab.value("Samples") == "1 2 x"
}

test "nothing is checked until the rate makes sense" {
  tab = open_tab("/")
  tab.click("Paste samples")
  tab.type("Samples", "5")
  tab.type("Sample rate in Hz", each("", "44"))
  tab.click("Check samples")
  expect tab.is_visible(role(:dialog))
  tab.type("Sample rate in Hz", "48000")
  tab.click("Check samples")
  wait(1s)
  expect tab.is_visible("Pasted samples · 48,000 Hz")
}

test "a long paste isn't put in the field, but is added to what was there" {
  tab = open_tab("/")
  tab.click("Paste samples")
  tab.type("Samples", "7 ")
  tab.paste("Samples", "1 ".repeat(30_000))
  expect tab.has_text(role(:dialog), "60,002 characters are pasted")
  tab.click("Check samples")
  wait(1s)
  expect tab.is_visible("30,001 samples")
}

test "decimal commas are refused, and the dialog says what to paste instead" {
  tab = open_tab("/")
  tab.click("Paste samples")
  tab.type("Samples", "0,5 0,25")
  tab.click("Check samples")
  expect tab.texts(role(:alert))
    == ["These look like numbers with decimal commas. Use decimal points and one column."]
}
