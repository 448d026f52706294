import test_tabs { BrowserTab, css }
import ../reading { kmh_at, meters_at, open_page, open_worked_run, spans }

with test_tabs

test "the train is drawn to scale, and goes back to where it was put when the pointer leaves" {
  tab = open_page()
  tab.click("Birch Hollow")
  tab.click(css("#chart"))
  placed = tab.bounding_box(css("#chart .footprint"))
  front = meters_at(tab, placed.x + placed.width)
  expect spans(tab, css("#chart .footprint"), front - 160.0, front)
  expect tab.count(css(".carriage")) == 8

  tab.point_at(css("#chart"), 800.0, 100.0)
  expect tab.bounding_box(css("#chart .footprint")).x > placed.x + 50.0
  tab.hover(css("h1"))
  expect tab.bounding_box(css("#chart .footprint")) == placed
}

test "the hillside names its gradients and its platforms" {
  tab = open_page()
  expect tab.texts(css(".station")) == ["Aldermouth", "Birch Hollow", "Cray Summit", "Dunmere"]
  expect tab.texts(css(".grade")).has("1.8% up") and tab.texts(css(".grade")).has("2.2% down")
}

// The km/h at which a path passes a position.
fn drawn_speed(tab: BrowserTab, selector: Str, meters: F64) -> F64 {
  box = tab.bounding_box(css("#chart"))
  path = tab.attribute(css(selector), "d") else panic("a path has an outline")
  corners = path.replace("M", " ").replace("L", " ").words().list().map(corner => {
    (x, y) = corner.cut(',')
    (box.x + (x.to_float() else 0.0), box.y + (y?.to_float() else 0.0))
  })

  (origin, scale) = (meters_at(tab, 0.0), meters_at(tab, 1.0) - meters_at(tab, 0.0))
  nearest = corners.min_by(corner => (origin + corner.0 * scale - meters).abs().ordered_bits())
  kmh_at(tab, (nearest else panic("the path is empty")).1)
}

test "the lines are drawn at the speeds that the axes say" {
  tab = open_worked_run()
  tab.click("Birch Hollow")

  // 100 m from the mark, v² = 2 × 0.7 × 100 is permitted, and the run has v² = 2 × 0.75 × 110.
  expect drawn_speed(tab, "#chart .ceiling", 4200.0).is_near(42.6, 0.6)
  expect drawn_speed(tab, ".run.brake", 4200.0).is_near(46.2, 0.6)
  expect drawn_speed(tab, ".run.power", 4335.0).is_near(18.0, 0.6)
  expect spans(tab, css(".spell"), 4140.0, 4310.0)
  expect spans(tab, css(".notch.brake"), 4160.0, 4310.0)
}
