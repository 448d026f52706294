import test_tabs { BrowserTab, css }
import ../reading {
  kmh_at, meters_at, open_page, open_rows, open_topic, open_worked_run, rows, score, spans,
}

with test_tabs

// The figures here come from separate models in floats, which stepped by half a millisecond for the
// times and by a centimeter for the energy.
const suggested_score = "134.5 s more, costs 3.9 s, saves 14.7% energy"

fn open_coasting() -> BrowserTab {
  tab = open_worked_run()
  open_topic(tab, "Coasting")
  tab
}

test "each approach gets the longest coast that costs 2 s at most" {
  tab = open_coasting()
  expect rows(tab) == [
    "1 | Toward the 60 limit | 2.200 km | 530 m | 26.5 s | 1.9 s | 11.3% | Could coast",
    "2 | Toward Birch Hollow | 4.160 km | 1,620 m | 108.0 s | 2.0 s | 3.4% | Could coast",
  ]
  expect score(tab) == suggested_score
}

test "the slider changes the cost, the total and the line that's drawn" {
  tab = open_coasting()
  tab.click("Toward the 60 limit")
  tab.type("Shut off sooner by", "600")
  expect tab.texts(css(".story")) == ["Shutting off 600 m sooner would have cost 2.5 s."]
  expect score(tab).starts_with("138.0 s more, costs 4.5 s")
  expect spans(tab, css(".dimension path"), 1600.0, 2200.0)

  // It leaves the run at 72 km/h, and meets it again on the brake at 61.4.
  ghost = tab.bounding_boxes(css(".ghost-run"))[0]
  expect meters_at(tab, ghost.x).is_near(1600.0, 8.0)
  expect kmh_at(tab, ghost.y + ghost.height).is_near(61.4, 1.5)

  tab.type("Shut off sooner by", "0")
  expect rows(tab)[0].ends_with("0 m | 0.0 s | 0.0 s | 0.0% | Could coast")
}

test "a choice is kept while the notes are browsed, but not for another allowance or run" {
  tab = open_coasting()
  tab.click("Toward the 60 limit")
  tab.type("Shut off sooner by", "600")
  tab.click("Next")
  expect tab.value("Shut off sooner by") == "1620"
  tab.click("Previous")
  expect tab.value("Shut off sooner by") == "600"

  tab.type("Run", "Tom, first solo")
  tab.type("Run", "worked")
  expect score(tab) == suggested_score

  tab.click("Toward the 60 limit")
  tab.type("Shut off sooner by", "600")
  tab.click("Back to the journey")
  tab.type("Time to spare on each approach", "1 s")
  expect rows(tab)[0].contains("| 380 m | 19.0 s | 1.0 s |")
}

test "a choice isn't kept for another train" {
  tab = open_coasting()
  tab.click("Toward the 60 limit")
  tab.type("Shut off sooner by", "600")
  tab.type("Braking ability", "1000")
  expect score(tab) == suggested_score
}

// At 5 m/s on the 1.8% climb, 20 m of coasting is 4 s for under 1 s, and 40 m is 8 s for over 3 s.
// From 50 m the train would stall.
test "a coast that loses over a second for every four isn't recommended" {
  tab = open_page()
  open_rows(tab, "crawl.csv", ["0,6800,18,2", "40,7000,18,-4", "48,7020,0,-4"])
  open_topic(tab, "Coasting")
  tab.type("Time to spare on each approach", "1 s")
  expect rows(tab)[0].starts_with("1 | Before a speed check | 7.000 km | 20 m | 4.0 s")
  expect rows(tab)[0].ends_with("Could coast")
  tab.type("Time to spare on each approach", "10 s")
  expect rows(tab)[0].contains("| 40 m | 8.0 s |") and rows(tab)[0].ends_with("Little to gain")
}
