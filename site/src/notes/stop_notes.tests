import test_tabs { css }
import ../testing/browsing { open_page, open_topic }
import ../testing/logs { open_log, open_rows, open_worked_run }
import ../testing/reading_chart { spans }
import ../testing/reading_notes { rows, score }

with test_tabs

test "an overrun is measured from the mark" {
  tab = open_worked_run()
  open_topic(tab, "Stops")
  expect score(tab) == "0 of 1, on the mark"
  expect rows(tab) == ["1 | Birch Hollow | 4.300 km | +10 m | 4:37 | Overran"]
  tab.click("Go through them")
  expect tab.texts(css(".dimension")) == ["10 m past"]
    and spans(tab, css(".dimension path"), 4300.0, 4310.0)
}

test "a stop is on the mark up to 5 m short, and one that's run through is missed" {
  tab = open_page()
  log = "time_s,distance_m,speed_kmh,control\n0,4000,36,0\n60,4295,0,1\n400,6000,36,0\n900,8494,0,1\n1900,13950,36,0"
  open_log(tab, "stops.csv", log)
  open_topic(tab, "Stops")
  expect score(tab) == "1 of 3, on the mark"
  expect tab.count(css(".scores [aria-selected=true] .tone-fault")) == 1
  expect rows(tab) == [
    "1 | Birch Hollow | 4.300 km | −5 m | 1:00 | On the mark",
    "2 | Cray Summit | 8.500 km | −6 m | 15:00 | Short",
    "3 | Dunmere | 13.900 km | — | 31:35 | Missed",
  ]
}

test "the stop at which a log ends is judged, but not the one from which it sets off" {
  tab = open_page()
  open_rows(tab, "leg.csv", ["0,4300,0,4", "20,4400,36,1", "420,8400,36,-2", "440,8500,0,-2"])
  open_topic(tab, "Stops")
  expect rows(tab) == ["1 | Cray Summit | 8.500 km | 0 m | 7:20 | On the mark"]
}

test "a train that stands either side of a platform hasn't stopped at it" {
  tab = open_page()
  open_rows(tab, "gap.csv", ["0,3900,36,-1", "50,4150,0,0", "110,4450,0,0"])
  expect tab.texts(css(".listing .row-link")) == ["Over the curve for Birch Hollow"]
  open_topic(tab, "Stops")
  expect rows(tab) == ["1 | Birch Hollow | 4.300 km | — | 1:20 | Missed"]
}

test "a train that stops short, and then draws up too far, has overrun" {
  tab = open_page()
  open_rows(tab, "twice.csv", [
    "0,4100,36,-2", "36,4280,0,2", "44,4300,18,-3", "54,4325,0,-3", "84,4325,0,4", "104,4425,36,0",
  ])
  expect tab.texts(css(".listing .row-link")) == ["Over the curve for Birch Hollow"]
  open_topic(tab, "Stops")
  expect rows(tab) == ["1 | Birch Hollow | 4.300 km | +25 m | 0:54 | Overran"]
}

const stop_3_m_short: List<Text> = ["0,4200,36,-3", "19,4297,0,-3", "25,4297,0,1"]

test "a train that stood on the mark, and then stands past it, has overrun" {
  tab = open_page()
  for (moving, standing, end, stop) in [
    ("30,4300,3,-1", "39,4304,0,-1", "4.304 km", "+4 m | 0:39"),
    ("35,4309,8.6,-1", "44,4320,0,-1", "4.320 km", "+20 m | 0:44"),
  ] {
    open_rows(tab, "again.csv", stop_3_m_short + [moving, standing])
    open_topic(tab, "Stops")
    expect rows(tab) == ["1 | Birch Hollow | 4.300 km | {stop} | Overran"]
    open_topic(tab, "Speeding")
    [spell] = rows(tab) else panic("there's one spell")
    expect spell.starts_with("1 | Over the curve for Birch Hollow | 4.300 km | {end} |")
  }
}

test "a train that next stands over 100 m past the mark had left" {
  tab = open_page()
  open_rows(tab, "left.csv", stop_3_m_short + ["45,4349,18.7,-1", "65,4401,0,-1"])
  expect score(tab) == "None, never over the curve"
  open_topic(tab, "Stops")
  expect rows(tab) == ["1 | Birch Hollow | 4.300 km | −3 m | 0:19 | On the mark"]
}

test "standing 1 m past the mark is an overrun if the train moved to get there, and else a creep" {
  tab = open_page()
  stood: List<Text> = ["0,4200,36,-3", "20,4300,0,-3", "25,4300,0,1"]
  open_rows(tab, "moved.csv", stood + ["27,4300.5,1,-1", "29,4301,0,-1"])
  expect score(tab) == "None, never over the curve"
  open_topic(tab, "Stops")
  expect rows(tab) == ["1 | Birch Hollow | 4.300 km | +1 m | 0:29 | Overran"]
  open_rows(tab, "crept.csv", stood + ["29,4301,0,-1"])
  expect rows(tab) == ["1 | Birch Hollow | 4.300 km | 0 m | 0:20 | On the mark"]
}

test "a log that begins standing past a mark has no spell, stop or leg there" {
  tab = open_page()
  open_rows(tab, "past.csv", ["0,4320,0,0", "10,4320,0,4", "30,4420,36,1"])
  expect score(tab) == "None, never over the curve"
  open_topic(tab, "Stops")
  expect score(tab) == "0 of 0, on the mark"
  open_topic(tab, "Timekeeping")
  expect score(tab) == "No station, reached after leaving"
}
