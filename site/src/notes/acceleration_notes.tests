import test_tabs { css }
import ../testing/browsing { open_page, open_topic }
import ../testing/entering { set_restriction }
import ../testing/logs { open_restricted, open_rows, open_worked_run }
import ../testing/reading_chart { spans }
import ../testing/reading_notes { rows, score }

with test_tabs

test "early power is measured to where the rear clears, and the train is shown still in the limit" {
  tab = open_worked_run()
  open_topic(tab, "Acceleration")
  expect score(tab) == "1 early, of 2 higher limits"
  expect rows(tab) == [
    "1 | Leaving the 40 limit | 0.700 km | 0.860 km | 58.1 km/h | 136 m | 10.0 s | Early",
    "2 | Leaving the 60 limit | 2.900 km | 3.060 km | 54.0 km/h | 0 m | 0.0 s | Waited",
  ]

  tab.click("Leaving the 40 limit")
  expect tab.has_text(css(".story"), "powered past 40 km/h with 136 m of it still in that limit")
  expect spans(tab, css(".dimension path"), 724.0, 860.0)
  expect spans(tab, css("#chart .footprint"), 564.0, 724.0)
  tab.click("Next")
  expect tab.texts(css(".story"))
    == ["The train kept to 60 km/h from the board until its rear had passed it."]
}

test "early power is found in a log that begins past the board, with the rear still behind it" {
  tab = open_page()
  open_rows(tab, "late start.csv", ["0,750,40,4", "12,950,80,0"])
  open_topic(tab, "Acceleration")
  expect score(tab) == "1 early, of 1 higher limit" and rows(tab)[0].contains("| 109 m |")
}

test "a train that was powered over the limit before the board didn't wait" {
  tab = open_page()
  open_rows(tab, "sooner.csv", ["0,500,40,4", "13,699,70,0", "30,1000,68,0"])
  open_topic(tab, "Acceleration")
  expect score(tab) == "1 too fast, of 1 higher limit" and rows(tab)[0].ends_with("Too fast")
  tab.click("Go through them")
  expect tab.texts(css(".story")) == [
    "The train gained no speed under power after the board, but it was over 40 km/h with its rear still in that limit.",
  ]
}

test "a log that ends before the rear is clear gives no speed for then, and no praise" {
  tab = open_page()
  open_rows(tab, "cut.csv", ["0,500,40,1", "19,710,40,1"])
  open_topic(tab, "Acceleration")
  expect rows(tab)
    == ["1 | Leaving the 40 limit | 0.700 km | 0.860 km | — | 0 m | — | Not all logged"]
}

test "a rise near the buffers is only listed if the rear can clear it" {
  tab = open_page()
  open_rows(tab, "end.csv", ["0,13600,18,1", "56,13880,18,-4", "64,13900,0,-4"])
  open_topic(tab, "Acceleration")
  for (to, clear, verdict) in [
    ("13.7", "13.860 km", "Waited"),
    ("13.84", "14.000 km", "Not all logged"),
  ] {
    set_restriction(tab, "13.5", to, "20")
    [row] = rows(tab) else panic("there's one rise")
    expect row.split_text(" | ").list()[3] == clear and row.ends_with(verdict)
  }

  set_restriction(tab, "13.5", "13.841", "20")
  expect score(tab) == "None early, of 0 higher limits"
}

test "power that's taken before the rear has left the restriction is early" {
  tab = open_restricted(["0,1700,45,1", "12,1850,45,4", "22,2000,63,1"])
  expect rows(tab)[0].starts_with("1 | Rear still in the 50 limit | 1.887 km | 1.960 km |")
  open_topic(tab, "Acceleration")
  [row] = rows(tab) else panic("there's one rise")
  expect row.starts_with("1 | Leaving the 50 limit | 1.800 km | 1.960 km |")
  expect row.contains("| 73 m |") and row.ends_with("Early")
}

test "a rise isn't listed if the front is in as low a limit before the rear clears it" {
  tab = open_restricted(["0,600,36,1", "70,1300,36,1"])
  set_restriction(tab, "0.75", "1", "40")
  open_topic(tab, "Acceleration")
  [row] = rows(tab) else panic("there's one rise")
  expect row.starts_with("1 | Leaving the 40 limit | 1.000 km | 1.160 km |")
}
