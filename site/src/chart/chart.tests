import test_tabs { BrowserTab, css }
import ../testing/browsing { open_page }
import ../testing/logs { open_worked_run }
import ../testing/reading_chart { drawn_speed, kmh_at, meters_at, spans }

with test_tabs

test "the train is drawn to scale, and goes back to where it was put when the pointer leaves" {
  tab = open_page()
  tab.click("Birch Hollow")
  tab.click(css("#chart"))
  placed = tab.bounding_box(css("#chart .footprint"))
  front = meters_at(tab, placed.x + placed.width)
  expect spans(tab, css("#chart .footprint"), front - 160.0, front)
  expect tab.count(css(".carriage")) == 8

  tab.point_at(css("#chart"), 800.0, 100.0)
  expect tab.bounding_box(css("#chart .footprint")).x > placed.x + 50.0
  tab.hover(css("h1"))
  expect tab.bounding_box(css("#chart .footprint")) == placed
}

test "the hillside names its gradients and its platforms" {
  tab = open_page()
  expect tab.texts(css(".station")) == ["Aldermouth", "Birch Hollow", "Cray Summit", "Dunmere"]
  expect tab.texts(css(".grade")).has("1.8% up") and tab.texts(css(".grade")).has("2.2% down")
}

test "the lines are drawn at the speeds that the axes say" {
  tab = open_worked_run()
  tab.click("Birch Hollow")

  // 100 m from the mark, v² = 2 × 0.7 × 100 is permitted, and the run has v² = 2 × 0.75 × 110.
  expect drawn_speed(tab, "#chart .ceiling", 4200.0).is_near(42.6, 0.6)
  expect drawn_speed(tab, ".run.brake", 4200.0).is_near(46.2, 0.6)
  expect drawn_speed(tab, ".run.power", 4335.0).is_near(18.0, 0.6)
  expect spans(tab, css(".spell"), 4140.0, 4310.0)
  expect spans(tab, css(".notch.brake"), 4160.0, 4310.0)
}

fn middles(tab: BrowserTab, selector: Str) -> List<F64> {
  tab.bounding_boxes(css(selector)).map(box => meters_at(tab, box.x + box.width / 2.0))
}

test "each board and each posted limit stands where its zone begins" {
  tab = open_page()
  expect tab.texts(css(".board")).join(" ") == "40 90 60 100 50 100 120 70 90 40"
  expect middles(tab, ".board")[4].is_near(5600.0, 20.0)

  // The line is drawn from the start to the end of each zone, and the fifth zone is the 50.
  steps = (tab.attribute(css(".posted"), "d") else "").split_text(" L").list()
  (x, y) = steps[8].cut(',')
  box = tab.bounding_box(css("#chart"))
  expect meters_at(tab, box.x + (x.to_float() else 0.0)).is_near(5600.0, 20.0)
  expect kmh_at(tab, box.y + (y?.to_float() else 0.0)).is_near(50.0, 0.6)
}

test "a spell's pin stands at its peak" {
  [first, second] = middles(open_worked_run(), ".pin circle") else panic("there are two spells")
  expect first.is_near(859.0, 20.0) and second.is_near(4300.0, 20.0)
}

test "power stands above the brake, and the summit above the harbor" {
  tab = open_worked_run()
  (power, brake) =
    (tab.bounding_boxes(css(".notch.power")), tab.bounding_boxes(css(".notch.brake")))
  expect power.map(box => box.height) == [16.0, 4.0, 16.0, 4.0, 4.0, 16.0]
  expect brake.map(box => box.height) == [12.0, 16.0]
  expect power.all(box => box.y + box.height == brake[0].y) and brake[1].y == brake[0].y

  platforms = tab.bounding_boxes(css(".platform"))
  expect platforms[2].y < platforms[1].y and platforms[1].y < platforms[0].y
}

test "the overview's box is round the part that's shown" {
  tab = open_page()
  tab.click("Cray Summit")
  (whole, box) = (tab.bounding_box(css(".overview")), tab.bounding_box(css(".overview rect")))
  expect ((box.x + box.width / 2.0 - whole.x) / whole.width * 14_000.0).is_near(8357.0, 20.0)
}
