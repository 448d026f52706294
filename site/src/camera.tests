import test_tabs { css, open_blank_tab, open_tab, wait }
import ./testing/browsing { open_page }
import ./testing/reading_chart { distance_labels, meters_at }

with test_tabs

test "a station's button glides to its platform, and Journey goes back" {
  tab = open_tab("/")
  tab.resize(1366, 900)
  tab.click("Birch Hollow")
  wait(1s)
  expect distance_labels(tab).has("4.25 km") and not distance_labels(tab).has("5 km")
  expect tab.attribute("Birch Hollow", "aria-pressed") == "true"
  tab.click("Journey")
  wait(1s)
  expect distance_labels(tab).has("0 km") and distance_labels(tab).has("14 km")
}

test "a double click zooms in on the place that was clicked, and 0 zooms out" {
  tab = open_page()
  box = tab.bounding_box(css("#chart"))
  middle = box.x + box.width / 2.0
  before = meters_at(tab, middle)
  tab.double_click(css("#chart"))
  expect meters_at(tab, middle).is_near(before, 20.0) and not distance_labels(tab).has("0 km")
  tab.press_in(css("#chart"), "0")
  expect tab.attribute("Journey", "aria-pressed") == "true"
}

test "the line stays under a pointer that drags it, and stops when that lets go" {
  tab = open_page()
  tab.click("Cray Summit")
  left = tab.bounding_box(css("#chart")).x
  held = meters_at(tab, left + 300.0)
  tab.point_at(css("#chart"), 300.0, 100.0)
  tab.pointer_down()
  tab.point_at(css("#chart"), 500.0, 100.0)
  tab.pointer_up()
  tab.point_at(css("#chart"), 600.0, 100.0)
  expect meters_at(tab, left + 500.0).is_near(held, 1.0)
}

test "a press on the overview moves the view there" {
  tab = open_page()
  tab.click("Dunmere")
  tab.click(css(".overview"))
  expect distance_labels(tab).has("7 km")
}

// A test's wheel never carries Ctrl, so zooming by it can't be tried here.
test "a sideways scroll moves along the line, and a plain one leaves the chart alone" {
  tab = open_page()
  tab.click("Cray Summit")
  ahead = meters_at(tab, 700.0)
  tab.scroll_by(css("#chart"), 0.0, -200.0)
  expect tab.attribute("Cray Summit", "aria-pressed") == "true"
  tab.scroll_by(css("#chart"), 200.0, 0.0)
  expect meters_at(tab, 500.0).is_near(ahead, 1.0)
}

test "two fingers that spread keep hold of their places on the line" {
  tab = open_blank_tab()
  tab.add_touch_screen()
  tab.resize(1366, 900)
  tab.visit("/")
  left = tab.bounding_box(css("#chart")).x
  held = meters_at(tab, left + 500.0)
  tab.finger_down(css("#chart"), 400.0, 100.0)
  tab.finger_down(css("#chart"), 500.0, 100.0, finger: 2)
  tab.finger_move(css("#chart"), 700.0, 100.0, finger: 2)
  expect meters_at(tab, left + 700.0).is_near(held, 20.0)
}
