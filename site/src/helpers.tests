import test_tabs { BrowserTab, css, open_blank_tab }

// The fire is painted on every frame, so a low rate keeps the tests quick.
pub fn open_page() -> BrowserTab {
  tab = open_blank_tab()
  tab.set_frame_rate(5)
  tab.visit("/")
  tab
}

pub fn temperatures(tab: BrowserTab) -> List<Text> { tab.texts(css(".gauge strong")) }

pub fn shown_time(tab: BrowserTab) -> Text { tab.texts(css("[role=timer]"))[0] }

pub fn paste_log(tab: BrowserTab, log: Str) {
  tab.click("Paste your log")
  tab.paste("Readings", log)
  tab.click("Light the kiln")
}

// Three sections that climb 100 degrees an hour, with Mid one hour behind Low, and Top two behind
// Mid.
pub const staircase = """
  Time,Low,Mid,Top,Notes
  00:00,100
  01:00,200,100,,Kindling
  02:00,300,200
  03:00,400,300,100
  04:00,500,400,200
  05:00,600,500,300,Big logs
  06:00,700,600,400
  07:00,,700,500
  08:00,,,600
  09:00,,,700
  """

// B follows A by an hour, but sticks at 400 degrees and then goes unread.
pub const stalling = """
  Hours,A,B
  0,100
  1,200,100
  3,400,300
  4,500,400
  6,700,400
  9,,410
  """
