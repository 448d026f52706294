// Reads the chart as a person would, from the labels on its axes.
import test_tabs { BrowserTab, css, open_blank_tab }

// With no motion, a zoom is over as soon as it's asked for.
pub fn open_page() -> BrowserTab {
  tab = open_blank_tab()
  tab.set_reduced_motion(true)
  tab.resize(1366, 900)
  tab.visit("/")
  tab
}

// The desk's chart is "#ahead".
pub fn distance_labels(tab: BrowserTab, chart: Str = "#chart") -> List<Text> {
  tab.texts(css("{chart} .distance-tick"))
}

// The position that's drawn at this many pixels from the left of the window.
pub fn meters_at(tab: BrowserTab, x: F64, chart: Str = "#chart") -> F64 {
  kilometers = distance_labels(tab, chart: chart).map(label => number(label.replace(" km", "")))
  places = tab.bounding_boxes(css("{chart} .distance-tick")).map(box => box.x + box.width / 2.0)
  read_scale(places, kilometers, x) * 1000.0
}

// The km/h that's drawn at this many pixels from the top of the window.
pub fn kmh_at(tab: BrowserTab, y: F64, chart: Str = "#chart") -> F64 {
  speeds = tab.texts(css("{chart} .speed-tick")).map(label => number(label))
  places = tab.bounding_boxes(css("{chart} .speed-tick")).map(box => box.y + box.height / 2.0)
  read_scale(places, speeds, y)
}

// Whether an element runs from one position to the other, to within a few pixels.
pub fn spans(tab: BrowserTab, target: Str, from: F64, to: F64, chart: Str = "#chart") -> Bool {
  box = tab.bounding_box(target)
  slack = meters_at(tab, 3.0, chart: chart) - meters_at(tab, 0.0, chart: chart)
  meters_at(tab, box.x, chart: chart).is_near(from, slack)
    and meters_at(tab, box.x + box.width, chart: chart).is_near(to, slack)
}

// The km/h at which a path passes a position.
pub fn drawn_speed(tab: BrowserTab, selector: Str, meters: F64, chart: Str = "#chart") -> F64 {
  box = tab.bounding_box(css(chart))
  path = tab.attribute(css(selector), "d") else panic("a path has an outline")
  corners = path.replace("M", " ").replace("L", " ").words().list().map(corner => {
    (x, y) = corner.cut(',')
    (box.x + (x.to_float() else 0.0), box.y + (y?.to_float() else 0.0))
  })

  origin = meters_at(tab, 0.0, chart: chart)
  scale = meters_at(tab, 1.0, chart: chart) - origin
  nearest = corners.min_by(corner => (origin + corner.0 * scale - meters).abs().ordered_bits())
  kmh_at(tab, (nearest else panic("the path is empty")).1, chart: chart)
}

fn read_scale(places: [F64], values: [F64], place: F64) -> F64 {
  last = places.size - 1
  values[0] + (place - places[0]) * (values[last] - values[0]) / (places[last] - places[0])
}

fn number(text: Str) -> F64 { text.to_float() else panic("a label isn't a number") }

// A run to Birch Hollow in legs of steady acceleration, so that its figures can be worked by hand.
// It opens up at the 90 board, brakes in good time for the 60, and overruns the platform by 10 m.
pub const worked_log = """
  time_s,distance_m,speed_kmh,control
  0,320,0,4
  20,420,36,1
  48,700,36,4
  68,1000,72,1
  128,2200,72,-3
  138,2375,54,1
  257,4160,54,-4
  277,4310,0,-4
  307,4310,0,4
  327,4410,36,0
  """

// It stands at Aldermouth for 30 s, and then keeps to 36 km/h as far as Birch Hollow, and beyond.
pub const late_starter: List<Text> = [
  "0,320,0,0", "30,320,0,4", "50,420,36,1", "428,4200,36,-3", "448.4,4300,0,-3", "477.5,4300,0,4",
  "498,4400,36,1",
]

// It runs through the 60 limit at 72 km/h, and ends at Birch Hollow.
pub const speeder: List<Text> = [
  "0,320,0,4", "20,420,36,1", "68,900,36,4", "88,1200,72,1", "223,3900,72,-3", "263,4300,0,-3",
]

pub fn open_log(tab: BrowserTab, name: Str, text: Str) {
  tab.add_file(name, "text/csv", text.bytes)
  tab.drop_files(css(".masthead"), [name])
}

// Opens a log that has these rows under the usual header.
pub fn open_rows(tab: BrowserTab, name: Str, lines: [Text]) {
  open_log(tab, name, "time_s,distance_m,speed_kmh,control\n{lines.join("\n")}")
}

pub fn open_worked_run() -> BrowserTab {
  tab = open_page()
  open_log(tab, "worked.csv", worked_log)
  tab
}

pub fn open_topic(tab: BrowserTab, name: Str) { tab.click(css(".topic", text: name)) }

pub const time_fields: List<Text> = [
  "Birch Hollow due",
  "Birch Hollow due out",
  "Cray Summit due",
  "Cray Summit due out",
  "Dunmere due",
]

pub fn set_time(tab: BrowserTab, field: Str, time: Str) {
  tab.type(field, time)
  tab.press("enter")
}

// Types the timetable's first few times, in order.
pub fn set_times(tab: BrowserTab, times: [Text]) {
  for i, time in times { set_time(tab, time_fields[i], time) }
}

pub const restriction_fields: List<Text> = [
  "Restriction from", "Restriction to", "Restriction speed",
]

pub fn set_restriction(tab: BrowserTab, from: Str, to: Str, kmh: Str) {
  for i, text in [from, to, kmh] {
    tab.type(restriction_fields[i], text)
    tab.press("enter")
  }
}

// The headline and the detail of the topic that's open.
pub fn score(tab: BrowserTab) -> Text {
  tab.texts(css(".scores [aria-selected=true] :is(strong, small)")).join(", ")
}

// The color of that headline, by its tone's name.
pub fn score_tone(tab: BrowserTab) -> Text {
  tab.attribute(css(".scores [aria-selected=true] strong"), "class")?.replace("tone-", "")
    else panic("a score has a tone")
}

// The cells of each row in the table of notes.
pub fn rows(tab: BrowserTab) -> List<Text> {
  cells = tab.texts(css(".listing tbody td")).filter(cell => cell != "")
  cells.chunks(tab.count(css(".listing thead th"))).map(row => row.join(" | "))
}
