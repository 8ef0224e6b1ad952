import test_tabs { BrowserTab, css, open_blank_tab }

// The fire is painted on every frame, so a low rate keeps the tests quick.
pub fn open_page() -> BrowserTab {
  tab = open_blank_tab()
  tab.set_frame_rate(5)
  tab.visit("/")
  tab
}

pub fn temperatures(tab: BrowserTab) -> List<Text> { tab.texts(css(".gauge strong")) }

pub fn shown_time(tab: BrowserTab) -> Text { tab.texts(css("[role=timer]"))[0] }

pub fn paste_log(tab: BrowserTab, log: Str) {
  tab.click("Paste your log")
  tab.paste("Readings", log)
  tab.click("Light the kiln")
}

pub fn add_milestone(tab: BrowserTab, typed: Str) {
  tab.type("New milestone", typed)
  tab.click("Add")
}

// Whether every match lies between the sides of the one for `frame`, and holds nothing wider.
pub fn fits_across(tab: BrowserTab, target: Str, frame: Str) -> Bool {
  outer = tab.bounding_box(css(frame))
  not tab.overflows_horizontally(css(target)) and tab.bounding_boxes(css(target)).all(box => {
    outer.x - 0.5 <= box.x and box.x + box.width <= outer.x + outer.width + 0.5
  })
}

pub fn rows_at(tab: BrowserTab, milestone: Int) -> List<Text> {
  tab.texts(css("#milestone-{milestone} tbody tr"))
}
