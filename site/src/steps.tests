// Steps that the page tests share.
import test_tabs { BrowserTab, css, open_tab, wait }
import ./signals { faulty_take }

pub fn paste_samples(tab: BrowserTab, samples: [i16]) {
  tab.click("Paste samples")
  tab.type("Samples", "")
  tab.paste("Samples", samples.map(sample => "{sample}").join(" "))
  tab.type("Sample rate in Hz", "8000")
  tab.click("Check samples")
  wait(1s)
}

// The page, with the five seconds that signals.tests describes.
pub fn open_faulty_take() -> BrowserTab {
  tab = open_tab("/")
  paste_samples(tab, faulty_take())
  tab
}

pub fn figures(tab: BrowserTab) -> List<Text> { tab.texts(css(".summary > div")) }
