import test_tabs { css }
import ../reading { open_page, spans }

with test_tabs

test "the train is drawn to scale, and goes back to where it was put when the pointer leaves" {
  tab = open_page()
  tab.click("Birch Hollow")
  tab.click(css("#chart"))
  placed = tab.bounding_box(css("#chart .footprint"))
  front = reading.meters_at(tab, placed.x + placed.width)
  expect spans(tab, css("#chart .footprint"), front - 160.0, front)
  expect tab.count(css(".carriage")) == 8

  tab.point_at(css("#chart"), 800.0, 100.0)
  expect tab.bounding_box(css("#chart .footprint")).x > placed.x + 50.0
  tab.hover(css("h1"))
  expect tab.bounding_box(css("#chart .footprint")) == placed
}

test "the hillside names its gradients and its platforms" {
  tab = open_page()
  expect tab.texts(css(".station")) == ["Aldermouth", "Birch Hollow", "Cray Summit", "Dunmere"]
  expect tab.texts(css(".grade")).has("1.8% up") and tab.texts(css(".grade")).has("2.2% down")
}
