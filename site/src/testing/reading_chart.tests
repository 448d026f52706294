// Reads the chart as a person would, from the labels on its axes.
import test_tabs { BrowserTab, css }

// The desk's chart is "#ahead".
pub fn distance_labels(tab: BrowserTab, chart: Str = "#chart") -> List<Text> {
  tab.texts(css("{chart} .distance-tick"))
}

// The position that's drawn at this many pixels from the left of the window.
pub fn meters_at(tab: BrowserTab, x: F64, chart: Str = "#chart") -> F64 {
  kilometers = distance_labels(tab, chart: chart).map(label => number(label.replace(" km", "")))
  places = tab.bounding_boxes(css("{chart} .distance-tick")).map(box => box.x + box.width / 2.0)
  read_scale(places, kilometers, x) * 1000.0
}

// The km/h that's drawn at this many pixels from the top of the window.
pub fn kmh_at(tab: BrowserTab, y: F64, chart: Str = "#chart") -> F64 {
  speeds = tab.texts(css("{chart} .speed-tick")).map(label => number(label))
  places = tab.bounding_boxes(css("{chart} .speed-tick")).map(box => box.y + box.height / 2.0)
  read_scale(places, speeds, y)
}

// Whether an element runs from one position to the other, to within a few pixels.
pub fn spans(tab: BrowserTab, target: Str, from: F64, to: F64, chart: Str = "#chart") -> Bool {
  box = tab.bounding_box(target)
  slack = meters_at(tab, 3.0, chart: chart) - meters_at(tab, 0.0, chart: chart)
  meters_at(tab, box.x, chart: chart).is_near(from, slack)
    and meters_at(tab, box.x + box.width, chart: chart).is_near(to, slack)
}

// The km/h at which a path passes a position.
pub fn drawn_speed(tab: BrowserTab, selector: Str, meters: F64, chart: Str = "#chart") -> F64 {
  box = tab.bounding_box(css(chart))
  path = tab.attribute(css(selector), "d") else panic("a path has an outline")
  corners = path.replace("M", " ").replace("L", " ").words().list().map(corner => {
    (x, y) = corner.cut(',')
    (box.x + (x.to_float() else 0.0), box.y + (y?.to_float() else 0.0))
  })

  origin = meters_at(tab, 0.0, chart: chart)
  scale = meters_at(tab, 1.0, chart: chart) - origin
  nearest = corners.min_by(corner => (origin + corner.0 * scale - meters).abs().ordered_bits())
  kmh_at(tab, (nearest else panic("the path is empty")).1, chart: chart)
}

fn read_scale(places: [F64], values: [F64], place: F64) -> F64 {
  last = places.size - 1
  values[0] + (place - places[0]) * (values[last] - values[0]) / (places[last] - places[0])
}

fn number(text: Str) -> F64 { text.to_float() else panic("a label isn't a number") }
