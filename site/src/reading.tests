// Reads the chart as a person would, from the labels on its axes.
import test_tabs { BrowserTab, css, open_blank_tab }

// With no motion, a zoom is over as soon as it's asked for.
pub fn open_page() -> BrowserTab {
  tab = open_blank_tab()
  tab.set_reduced_motion(true)
  tab.resize(1366, 900)
  tab.visit("/")
  tab
}

pub fn distance_labels(tab: BrowserTab) -> List<Text> { tab.texts(css("#chart .distance-tick")) }

// The position that's drawn at this many pixels from the left of the window.
pub fn meters_at(tab: BrowserTab, x: F64) -> F64 {
  kilometers = distance_labels(tab).map(label => number(label.replace(" km", "")))
  places = tab.bounding_boxes(css("#chart .distance-tick")).map(box => box.x + box.width / 2.0)
  read_scale(places, kilometers, x) * 1000.0
}

// The km/h that's drawn at this many pixels from the top of the window.
pub fn kmh_at(tab: BrowserTab, y: F64) -> F64 {
  speeds = tab.texts(css("#chart .speed-tick")).map(label => number(label))
  places = tab.bounding_boxes(css("#chart .speed-tick")).map(box => box.y + box.height / 2.0)
  read_scale(places, speeds, y)
}

// Whether an element runs from one position to the other, to within a few pixels.
pub fn spans(tab: BrowserTab, target: Str, from: F64, to: F64) -> Bool {
  box = tab.bounding_box(target)
  slack = meters_at(tab, 3.0) - meters_at(tab, 0.0)
  meters_at(tab, box.x).is_near(from, slack)
    and meters_at(tab, box.x + box.width).is_near(to, slack)
}

fn read_scale(places: [F64], values: [F64], place: F64) -> F64 {
  last = places.size - 1
  values[0] + (place - places[0]) * (values[last] - values[0]) / (places[last] - places[0])
}

fn number(text: Str) -> F64 { text.to_float() else panic("a label isn't a number") }
