// Opens the page, works its controls and reads back its words.
import test_tabs { BrowserTab, css, open_blank_tab, wait }

// The fire is painted on every frame, so a low rate keeps the tests quick.
pub fn open_page() -> BrowserTab {
  tab = open_blank_tab()
  tab.set_frame_rate(5)
  tab.visit("/")
  tab
}

// The page on this log, paused and painted. A test that gives its window's width and height is
// about the layout, so there the flames are stilled too, which is quicker.
pub fn open_log(log: Str, window: (Int, Int)? = none) -> BrowserTab {
  tab = open_page()
  if window is some((width, height)) {
    tab.set_reduced_motion(true)
    tab.resize(width, height)
  }

  paste_log(tab, log)
  tab.click("Pause")
  wait(400ms)
  tab
}

pub fn paste_log(tab: BrowserTab, log: Str) {
  tab.click("Paste your log")
  tab.paste("Readings", log)
  tab.click("Light the kiln")
}

pub fn add_milestone(tab: BrowserTab, typed: Str) {
  tab.type("New milestone", typed)
  tab.click("Add")
}

pub fn temperatures(tab: BrowserTab) -> List<Text> { tab.texts(css(".gauge strong")) }
pub fn shown_time(tab: BrowserTab) -> Text { tab.texts(css("[role=timer]"))[0] }
pub fn verdict(tab: BrowserTab) -> Text { tab.texts(css(".verdict"))[0] }
pub fn notices(tab: BrowserTab) -> List<Text> { tab.texts(css(".notice")) }

// The rows of "How the heat traveled".
pub fn finding_rows(tab: BrowserTab) -> List<Text> { tab.texts(css(".findings tbody tr")) }

// The rows of "Every reading", which draws just those that are in view.
pub fn reading_rows(tab: BrowserTab) -> List<Text> {
  tab.hover(css(".readings thead"))
  wait(600ms)
  tab.texts(css(".readings tbody tr")).filter(row => not row.is_empty())
}

// The rows of "Arrivals and soaks" for one milestone.
pub fn timing_rows(tab: BrowserTab, milestone: Int) -> List<Text> {
  tab.texts(css("#milestone-{milestone} tbody tr"))
}

// Whether every match lies between the sides of the one for `frame`, and holds nothing wider.
pub fn fits_across(tab: BrowserTab, target: Str, frame: Str) -> Bool {
  outer = tab.bounding_box(css(frame))
  not tab.overflows_horizontally(css(target)) and tab.bounding_boxes(css(target)).all(box => {
    outer.x - 0.5 <= box.x and box.x + box.width <= outer.x + outer.width + 0.5
  })
}
