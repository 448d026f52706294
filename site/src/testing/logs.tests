// Logs that several files' tests use, and ways to open one on the page.
import test_tabs { BrowserTab, css }
import ./browsing { open_page }
import ./entering { set_restriction }

// A run to Birch Hollow in legs of steady acceleration, so that its figures can be worked by hand.
// It opens up at the 90 board, brakes in good time for the 60, and overruns the platform by 10 m.
pub const worked_log = """
  time_s,distance_m,speed_kmh,control
  0,320,0,4
  20,420,36,1
  48,700,36,4
  68,1000,72,1
  128,2200,72,-3
  138,2375,54,1
  257,4160,54,-4
  277,4310,0,-4
  307,4310,0,4
  327,4410,36,0
  """

// It stands at Aldermouth for 30 s, and then keeps to 36 km/h as far as Birch Hollow, and beyond.
pub const late_starter: List<Text> = [
  "0,320,0,0", "30,320,0,4", "50,420,36,1", "428,4200,36,-3", "448.4,4300,0,-3", "477.5,4300,0,4",
  "498,4400,36,1",
]

// It runs through the 60 limit at 72 km/h, and ends at Birch Hollow.
pub const speeder: List<Text> = [
  "0,320,0,4", "20,420,36,1", "68,900,36,4", "88,1200,72,1", "223,3900,72,-3", "263,4300,0,-3",
]

pub fn open_log(tab: BrowserTab, name: Str, text: Str) {
  tab.add_file(name, "text/csv", text.bytes)
  tab.drop_files(css(".masthead"), [name])
}

// Opens a log that has these rows under the usual header.
pub fn open_rows(tab: BrowserTab, name: Str, lines: [Text]) {
  open_log(tab, name, "time_s,distance_m,speed_kmh,control\n{lines.join("\n")}")
}

pub fn open_worked_run() -> BrowserTab {
  tab = open_page()
  open_log(tab, "worked.csv", worked_log)
  tab
}

// Opens these rows under a restriction of 50 km/h from 1.4 to 1.8 km.
pub fn open_restricted(log: [Text]) -> BrowserTab {
  tab = open_page()
  set_restriction(tab, "1.4", "1.8", "50")
  open_rows(tab, "run.csv", log)
  tab
}
