import test_tabs { css }
import ../reading { open_log, open_page, open_topic, open_worked_run, rows, score, spans }

with test_tabs

test "an overrun is measured from the mark" {
  tab = open_worked_run()
  open_topic(tab, "Stops")
  expect score(tab) == "0 of 1, on the mark"
  expect rows(tab) == ["1 | Birch Hollow | 4.300 km | +10 m | 4:37 | Overran"]
  tab.click("Go through them")
  expect tab.texts(css(".dimension")) == ["10 m past"]
    and spans(tab, css(".dimension path"), 4300.0, 4310.0)
}

test "a stop is on the mark up to 5 m short, and one that's run through is missed" {
  tab = open_page()
  log = "time_s,distance_m,speed_kmh,control\n0,4000,36,0\n60,4295,0,1\n400,6000,36,0\n900,8494,0,1\n1900,13950,36,0"
  open_log(tab, "stops.csv", log)
  open_topic(tab, "Stops")
  expect score(tab) == "1 of 3, on the mark"
  expect rows(tab) == [
    "1 | Birch Hollow | 4.300 km | −5 m | 1:00 | On the mark",
    "2 | Cray Summit | 8.500 km | −6 m | 15:00 | Short",
    "3 | Dunmere | 13.900 km | — | 31:35 | Missed",
  ]
}
