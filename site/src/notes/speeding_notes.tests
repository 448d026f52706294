import test_tabs { css }
import ../testing/browsing { open_page }
import ../testing/logs { open_log, open_rows, open_worked_run }
import ../testing/reading_chart { spans }
import ../testing/reading_notes { rows }

with test_tabs

test "a spell of one or two meters is listed, however slight, and 5 km/h over is serious" {
  tab = open_page()
  log = """
    time_s,distance_m,speed_kmh,control
    0,400,40,0
    0.1,401,40.01,0
    0.2,402,40,0
    0.3,403,44.99,0
    0.4,404,41,0
    0.5,405,40,0
    0.6,406,45,0
    0.7,407,40,0
    """
  open_log(tab, "brief.csv", log)
  expect rows(tab) == [
    "1 | Over the 40 limit | 0.401 km | 0.402 km | 0.1 s | under 0.1 km/h | 0.401 km | 40.0 km/h | Slight",
    "2 | Over the 40 limit | 0.403 km | 0.405 km | 0.2 s | 5.0 km/h | 0.403 km | 45.0 km/h | Slight",
    "3 | Over the 40 limit | 0.406 km | 0.407 km | 0.1 s | 5.0 km/h | 0.406 km | 45.0 km/h | Serious",
  ]
}

test "an overrun that's too long to be a call is no shorter a spell than one that is a call" {
  tab = open_page()
  for (stand, end) in [(4400, "4.400 km"), (4401, "4.401 km"), (4600, "4.401 km")] {
    log = "time_s,distance_m,speed_kmh,control\n0,4100,36,0\n20,4300,36,-4\n60,{stand},0,0"
    open_log(tab, "overrun{stand}.csv", log)
    expect rows(tab).size == 1
    expect rows(tab)[0].starts_with("1 | Over the curve for Birch Hollow | 4.229 km | {end} |")
  }
}

test "the card gives the speed at the peak, and what the curve permitted there" {
  tab = open_worked_run()
  tab.click("Over the curve for Birch Hollow")
  expect tab.texts(css(".story")) == [
    "The train was too fast for 170 m without a break. At the worst point it was doing 13.9 km/h, where 0.0 km/h was permitted.",
  ]
}

test "a spell is put down to the rear only once the front has passed the higher board" {
  tab = open_page()
  for (start, title) in [(8899, "Over the 100 limit"), (8900, "Rear still in the 100 limit")] {
    open_rows(tab, "from{start}.csv", ["0,{start},105,0", "10,9200,105,0"])
    expect rows(tab).size == 1
      and rows(tab)[0].starts_with("1 | {title} | 8.{start - 8000} km | 9.060 km")
  }
}

test "however many spells there are, each has its row and can be seen on the whole journey" {
  tab = open_page()
  open_rows(tab, "jagged.csv", List.filled_by(241, i => "{F64(i) * 0.09},{400 + i},{40 + i % 2},0"))
  expect tab.bounding_boxes(css(".spell")).count(box => box.width >= 1.0) == 120

  // The table only draws the rows that are in view.
  var seen = Set<Text>()
  for _ in 0..15 {
    for row in rows(tab) { _ = seen.add(row.cut_text(" km").0) }

    tab.scroll_by(css(".notes-table"), 0.0, 400.0)
  }

  expect seen.keys() == List.filled_by(120, i => "{i + 1} | Over the 40 limit | 0.{401 + 2 * i}")
}

test "a peak is listed even if a slower sample follows it in the same meter" {
  tab = open_page()
  open_rows(tab, "dense.csv", [
    "0,400,39.95,4", "0.05,400.6,40.1,-4", "0.12,401.3,39.92,0",
    "10,520,44.8,4", "10.05,520.6,45,-4", "10.1,521.2,44.87,-4", "12,544,39.8,0",
  ])
  expect rows(tab).map(row => row.cut_text(" s | ").1 else "")
    == ["0.1 km/h | 0.401 km | 40.1 km/h | Slight", "5.0 km/h | 0.521 km | 45.0 km/h | Serious"]
}

test "a spell that runs to the buffers ends there, and its card says that the log ended first" {
  tab = open_page()
  open_rows(tab, "buffers.csv", ["0,13500,39,0", "46,14000,39,0"])
  expect rows(tab).size == 1
    and rows(tab)[0].starts_with("1 | Over the curve for Dunmere | 13.817 km | 14.000 km | 16.8 s")
  tab.click("Go through them")
  expect tab.texts(css(".figures dd"))[..2] == ["13.817 km", "14.000 km"]
  expect tab.texts(css(".dimension")) == ["183 m too fast"]
  expect tab.texts(css(".story")) == [
    "The train was too fast for 183 m without a break. At the worst point it was doing 39.0 km/h, where 0.0 km/h was permitted. The log ended first, with the train still too fast.",
  ]
}

test "a spell that ends within its log says nothing of the log's end, even at its last meter" {
  tab = open_page()
  open_rows(tab, "over.csv", ["0,9400,118,1", "12,9800,126,-2", "18,10000,115,0", "20,10064,115,0"])
  tab.click("Go through them")
  expect tab.texts(css(".figures dd"))[..2] == ["9.498 km", "9.912 km"]
  expect not tab.has_text(css(".story"), "log ended")
  open_rows(tab, "just.csv", ["0,400,45,0", "1,412,40,0"])
  tab.click("Go through them")
  expect tab.texts(css(".figures dd"))[..2] == ["0.400 km", "0.412 km"]
  expect not tab.has_text(css(".story"), "log ended")
}

test "a spell that's cut off is shaded as far as its measure goes" {
  tab = open_page()
  open_rows(tab, "cut.csv", ["0,400,45,0", "1,412,45,0"])
  tab.click("Go through them")
  expect spans(tab, css(".spell"), 400.0, 412.0)
  expect spans(tab, css(".dimension path"), 400.0, 412.0)
}

// The curve for Birch Hollow permits 42.8 km/h at 4,199 m, and 42.6 at 4,200.
test "a spell of only the log's last meter has a length, and its card outlasts a change of train" {
  tab = open_page()
  open_rows(tab, "last.csv", ["0,4100,42.7,0", "8.4,4200,42.7,0"])
  tab.click("Go through them")
  expect tab.texts(css(".figures dd"))[..2] == ["4.200 km", "4.200 km"]
  expect tab.texts(css(".dimension")) == ["under 1 m too fast"]
  expect tab.has_text(css(".story"), "The log ended first")
  tab.type("Braking ability", "650")
  expect tab.texts(css(".figures dd"))[..2] == ["4.192 km", "4.200 km"]
}
