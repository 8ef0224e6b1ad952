import test_tabs { BrowserTab, css, open_blank_tab }

// The fire is painted on every frame, so a low rate keeps the tests quick.
pub fn open_page() -> BrowserTab {
  tab = open_blank_tab()
  tab.set_frame_rate(5)
  tab.visit("/")
  tab
}

pub fn temperatures(tab: BrowserTab) -> List<Text> { tab.texts(css(".gauge strong")) }

pub fn shown_time(tab: BrowserTab) -> Text { tab.texts(css("[role=timer]"))[0] }

pub fn paste_log(tab: BrowserTab, log: Str) {
  tab.click("Paste your log")
  tab.paste("Readings", log)
  tab.click("Light the kiln")
}
