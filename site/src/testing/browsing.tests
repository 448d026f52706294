// Opens the page, its topics and the driver's desk.
import test_tabs { BrowserTab, css, open_blank_tab }

pub const topics: List<Text> = [
  "Speeding", "Braking", "Acceleration", "Coasting", "Stops", "Timekeeping",
]

// With no motion, a zoom is over as soon as it's asked for.
pub fn open_page() -> BrowserTab {
  tab = open_blank_tab()
  tab.set_reduced_motion(true)
  tab.resize(1366, 900)
  tab.visit("/")
  tab
}

pub fn open_topic(tab: BrowserTab, name: Str) { tab.click(css(".topic", text: name)) }

// Few frames make a drive quick to test. Each is 250 ms long.
pub fn open_desk(tab: BrowserTab) {
  tab.set_frame_rate(4)
  tab.click("Drive it yourself")
}
