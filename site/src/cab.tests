import test_tabs { BrowserTab, css, wait }
import ./testing/browsing { open_page }
import ./testing/logs { open_rows }
import ./testing/reading_chart { distance_labels }

with test_tabs

fn readings(tab: BrowserTab) -> List<Text> { tab.texts(css(".cab dd")) }

test "the cab shows the old limit until the rear has cleared it" {
  tab = open_page()
  tab.type("Train's position", "859")
  expect readings(tab) == ["63.7 km/h", "40.0 km/h", "Power 4", "0.2% up", "0.859 km"]
  expect tab.count(css(".too-fast")) == 1 and tab.texts(css(".dial .reading")) == ["64"]

  // The dial sweeps 270° for 140 km/h, with 70 at the top.
  expect tab.attribute(css(".needle"), "transform")?.starts_with("rotate(-12.") == true
  tab.type("Train's position", "860")
  expect readings(tab)[1] == "90.0 km/h" and tab.count(css(".too-fast")) == 0
}

test "the cab follows the braking curve toward a stop" {
  tab = open_page()

  // 100 m from the mark on the level, v² = 2 × 0.7 × 100.
  tab.type("Train's position", "4200")
  expect readings(tab)[1] == "42.6 km/h"
}

test "the replay keeps time, pauses, and starts over once it has ended" {
  tab = open_page()
  tab.set_frame_rate(5)
  tab.click("Replay")
  wait(5300ms)
  tab.click("Pause")
  paused = readings(tab)
  expect tab.texts(css(".clock")) == ["0:42"]
  wait(2s)
  expect readings(tab) == paused

  tab.type("Train's position", "13850")
  tab.click("Replay")
  wait(3s)
  expect readings(tab)[2] == "At rest" and tab.texts(css(".clock")) == ["13:18"]
  tab.click("Replay")
  expect readings(tab)[4] == "0.320 km"
}

test "a zoomed chart keeps up with the replay" {
  tab = open_page()
  tab.set_frame_rate(5)
  tab.click("Birch Hollow")
  tab.type("Train's position", "4000")
  tab.type("Replay speed", "30×")
  tab.click("Replay")
  wait(5s)
  expect not distance_labels(tab).has("4.3 km") and tab.count(css(".carriage")) == 8
}

test "the cab only warns above the permitted speed, and not at it" {
  tab = open_page()
  open_rows(tab, "edge.csv", ["0,400,40,0", "1,401,40.01,0"])
  expect tab.count(css(".cab .over")) == 0
  tab.type("Train's position", "401")
  expect tab.count(css(".cab .over")) == 2
}
