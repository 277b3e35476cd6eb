// Steps that the page tests share.
import test_tabs { BrowserTab, css, open_tab, wait }

pub fn enter(tab: BrowserTab, text: Str) {
  tab.type("Pedigree lines", "")
  if not text.is_empty() { tab.paste("Pedigree lines", text) }
  wait(1s)
}

pub fn open_with(text: Str) -> BrowserTab {
  tab = open_tab("/")
  enter(tab, text)
  tab
}

// The coefficient as a percentage and as a fraction, or nothing if the page shows none.
pub fn figure(tab: BrowserTab) -> List<Text> { tab.texts(css(".figure .percent, .figure b")) }
