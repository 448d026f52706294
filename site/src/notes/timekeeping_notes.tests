import test_tabs { BrowserTab, css }
import ../testing/browsing { open_page, open_topic }
import ../testing/entering { set_restriction, set_time, set_times }
import ../testing/logs { late_starter, open_restricted, open_rows, speeder }
import ../testing/reading_chart { spans }
import ../testing/reading_notes { rows, score, score_tone, story }

with test_tabs

fn open_timekeeping() -> BrowserTab {
  tab = open_page()
  open_topic(tab, "Timekeeping")
  tab
}

test "the instructor is on time everywhere" {
  tab = open_timekeeping()
  tab.type("Run", "Instructor's run")
  expect score(tab) == "3 of 3, on time" and score_tone(tab) == "fine"
  expect rows(tab) == [
    "1 | Birch Hollow | 4:20 | 4:14 | 6 s early | 4:40 | 4:44 | 5.9 s | On time",
    "2 | Cray Summit | 9:00 | 8:56 | 4 s early | 9:20 | 9:26 | 4.4 s | On time",
    "3 | Dunmere | 14:40 | 14:29 | 11 s early | — | — | 10.6 s | On time",
  ]
}

test "Tom is behind time everywhere, and a pin measures its leg against the booked time" {
  tab = open_timekeeping()
  tab.type("Run", "Tom, first solo")
  expect score(tab) == "0 of 3, on time" and score_tone(tab) == "caution"
  expect rows(tab) == [
    "1 | Birch Hollow | 4:20 | 5:12 | 52 s late | 4:40 | 5:42 | 0.0 s | Behind time",
    "2 | Cray Summit | 9:00 | 10:34 | 94 s late | 9:20 | 11:09 | 0.0 s | Behind time",
    "3 | Dunmere | 14:40 | 17:03 | 143 s late | — | — | 0.0 s | Behind time",
  ]

  tab.click(css(".pin text", text: "3"))
  expect tab.texts(css(".story")) == [
    "The leg from Cray Summit took 5:54, against 5:20 booked. It arrived 142.9 s late, so it has no time in hand.",
  ]
  expect tab.texts(css(".dimension")) == ["5:54, against 5:20 booked"]
  expect spans(tab, css(".dimension path"), 8491.0, 13_894.0)
}

test "Priya leaves early twice" {
  tab = open_timekeeping()
  expect score(tab) == "1 of 3, on time" and score_tone(tab) == "fault"
  expect rows(tab) == [
    "1 | Birch Hollow | 4:20 | 3:58 | 22 s early | 4:40 | 4:28 | 18.9 s | Left early",
    "2 | Cray Summit | 9:00 | 8:15 | 45 s early | 9:20 | 8:45 | 24.2 s | Left early",
    "3 | Dunmere | 14:40 | 13:18 | 82 s early | — | — | 45.1 s | On time",
  ]

  tab.click(css(".row-link", text: "Birch Hollow"))
  expect story(tab)
    == "The leg from Aldermouth took 3:58, against 4:20 booked. It arrived 21.8 s early. Less 0.0 s for leaving early and 2.9 s for speeding, that's 18.9 s in hand. The train left Birch Hollow 12 s before it was due out."
  tab.click(css(".row-link", text: "Dunmere"))
  expect story(tab)
    == "The leg from Cray Summit took 4:33, against 5:20 booked. It arrived 82.1 s early. Less 34.7 s for leaving early and 2.3 s for speeding, that's 45.1 s in hand."
}

test "times count from the first departure, and are judged to the nearest second" {
  tab = open_timekeeping()
  open_rows(tab, "late.csv", late_starter)
  for (due, due_out, row) in [
    ("6:28", "7:28", "6:28 | 6:58 | 30 s late | 7:28 | 7:28 | 0.0 s | On time"),
    ("6:27", "7:28", "6:27 | 6:58 | 31 s late | 7:28 | 7:28 | 0.0 s | Behind time"),
    ("6:27", "7:29", "6:27 | 6:58 | 31 s late | 7:29 | 7:28 | 0.0 s | Left early"),
    ("6:58", "7:28", "6:58 | 6:58 | 0 s | 7:28 | 7:28 | 0.0 s | On time"),
    ("7:00", "7:28", "7:00 | 6:58 | 2 s early | 7:28 | 7:28 | 1.6 s | On time"),
  ] {
    set_times(tab, [due, due_out])
    expect rows(tab) == ["1 | Birch Hollow | {row}"]
  }

  open_topic(tab, "Stops")
  expect rows(tab) == ["1 | Birch Hollow | 4.300 km | 0 m | 7:28 | On the mark"]
}

test "what was won by speeding isn't in hand" {
  tab = open_timekeeping()
  open_rows(tab, "fast.csv", speeder)
  expect rows(tab) == ["1 | Birch Hollow | 4:20 | 4:23 | 3 s late | 4:40 | — | 0.0 s | On time"]
  set_times(tab, ["4:25"])
  expect rows(tab)[0].ends_with("| 2 s early | 4:40 | — | 0.0 s | On time")
  tab.click(css(".row-link", text: "Birch Hollow"))
  expect story(tab).ends_with("and 7.0 s for speeding, that's no time in hand.")
  set_times(tab, ["4:35"])
  expect rows(tab)[0].ends_with("| 5.0 s | On time")
  tab.type("Train length", "40")
  expect rows(tab)[0].ends_with("| 6.2 s | On time")
}

test "a log that begins at a stop leaves it on time" {
  tab = open_timekeeping()
  open_rows(tab, "leg.csv", [
    "0,4300,0,0", "15,4300,0,4", "39,4460,48,1", "330,8340,48,-3", "354,8500,0,-3",
  ])
  expect rows(tab)
    == ["1 | Cray Summit | 9:00 | 10:19 | 79 s late | 9:20 | — | 0.0 s | Behind time"]
}

test "with no rows, the score is gray and says why" {
  tab = open_timekeeping()
  open_rows(tab, "moving.csv", ["0,1500,85,1", "10,1736,85,-3", "30,2125,55,0"])
  expect score(tab) == "No departure, to set the clock by" and score_tone(tab) == "neutral"
  expect tab.has_text(css(".note"), "The log shows no departure")

  // It calls at Birch Hollow, but that's where its first departure is from.
  open_rows(tab, "call.csv", ["0,4200,36,-3", "20,4300,0,-3", "50,4300,0,4", "70,4400,36,1"])
  expect score(tab) == "No station, reached after leaving" and score_tone(tab) == "neutral"
  expect tab.is_visible("The run never reached a station after its first departure.")
}

test "a missed stop has no times of its own, and the legs on either side have none in hand" {
  tab = open_timekeeping()
  set_times(tab, ["4:20", "4:40", "15:00", "15:20", "25:00"])
  open_rows(tab, "through.csv", ["0,320,0,4", "20,420,36,1", "818,8400,36,-3", "838,8500,0,-3"])
  expect score(tab) == "1 of 2, on time" and score_tone(tab) == "fault"
  expect rows(tab) == [
    "1 | Birch Hollow | 4:20 | — | — | 4:40 | — | 0.0 s | Missed",
    "2 | Cray Summit | 15:00 | 13:58 | 62 s early | 15:20 | — | 0.0 s | On time",
  ]

  for station in ["Birch Hollow", "Cray Summit"] {
    tab.click(css(".row-link", text: station))
    expect story(tab)
      == "The train didn't call at Birch Hollow, so this leg has no running time, and no time in hand."
  }
}

// Opens a run from Aldermouth that ends in these rows, and gives its row in Stops and Timekeeping.
fn call_at_birch_hollow(tab: BrowserTab, ending: [Text]) -> List<Text> {
  approach: List<Text> = [
    "0,320,0,4", "20,420,36,1", "64,860,36,4", "84,1160,72,1", "140,2280,72,-4", "146,2385,54,1",
    "191,3060,54,4", "211,3460,90,1", "224,3785,90,-4",
  ]
  open_rows(tab, "call.csv", approach + ending)
  open_topic(tab, "Speeding")
  expect score(tab) == "None, never over the curve"
  ["Stops", "Timekeeping"].flat_map(topic => {
    open_topic(tab, topic)
    rows(tab).map(row => row.replace("1 | Birch Hollow | ", ""))
  })
}

test "a train that crosses a half meter while its speed reads 0 arrived when it first stood" {
  tab = open_page()
  for (stood, crept, gone, row) in [
    ("4297.45", "4297.5", "4337", "−3 m | 4:25 | On the mark"),
    ("4294.45", "4294.5", "4334", "−6 m | 4:25 | Short"),
    ("4300.45", "4300.5", "4340", "0 m | 4:25 | On the mark"),
  ] {
    expect call_at_birch_hollow(tab, [
      "265,{stood},0,-4",
      "295,{stood},0,1",
      "295.6,{crept},0,1",
      "315,{gone},14,1",
    ]) == ["4.300 km | {row}", "4:20 | 4:25 | 5 s late | 4:40 | 4:56 | 0.0 s | On time"]
  }
}

test "a train that really draws up arrives at its new stand" {
  expect call_at_birch_hollow(open_page(), [
    "265,4290,0,-4", "270,4290,0,1", "275,4294,5,-1", "280,4298,0,-1", "295,4298,0,1",
    "315,4337,14,1",
  ])
    == [
      "4.300 km | −2 m | 4:40 | On the mark",
      "4:20 | 4:40 | 20 s late | 4:40 | 4:55 | 0.0 s | On time",
    ]
}

// It stands at `place`, and is 100 m short of Birch Hollow's mark when it sets off again.
fn open_stand_at(place: Int) -> BrowserTab {
  tab = open_page()
  set_times(tab, ["7:00", "7:10", "16:00", "16:20", "25:00"])
  open_rows(tab, "edge.csv", [
    "0,320,0,4", "20,420,36,1", "388,4100,36,-3", "408,{place},0,-3", "438,4200,0,4",
    "458,4300,36,1", "868,8400,36,-3", "888,8500,0,-3",
  ])
  tab
}

test "a train that creeps to within 100 m of the mark has missed the stop, but still leaves it" {
  tab = open_stand_at(4199)
  [spell] = rows(tab) else panic("there's one spell")
  expect spell.contains("| 4.259 km | 4.401 km |")
  open_topic(tab, "Stops")
  expect rows(tab)[0].ends_with("Missed")
  open_topic(tab, "Timekeeping")
  expect rows(tab) == [
    "1 | Birch Hollow | 7:00 | — | — | 7:10 | 7:18 | 0.0 s | Missed",
    "2 | Cray Summit | 16:00 | 14:48 | 72 s early | 16:20 | — | 0.0 s | On time",
  ]
}

test "a train that stands just 100 m short has called, and both legs have time in hand" {
  tab = open_stand_at(4200)
  expect score(tab) == "None, never over the curve"
  open_topic(tab, "Stops")
  expect rows(tab)[0] == "1 | Birch Hollow | 4.300 km | −100 m | 6:48 | Short"
  open_topic(tab, "Timekeeping")
  expect rows(tab) == [
    "1 | Birch Hollow | 7:00 | 6:48 | 12 s early | 7:10 | 7:18 | 12.0 s | On time",
    "2 | Cray Summit | 16:00 | 14:48 | 72 s early | 16:20 | — | 72.0 s | On time",
  ]
}

// It reaches Birch Hollow at 6:58, and keeps to 36 km/h. At 30, the 560 m in which any of it is in
// the restriction take 11.2 s longer, and the 21 m of curve before them 0.2 s.
test "what's won by speeding through a restriction isn't time in hand" {
  tab = open_restricted(["0,320,0,4", "20,420,36,1", "398,4200,36,-3", "418,4300,0,-3"])
  set_time(tab, "Birch Hollow due out", "8:00")
  set_time(tab, "Birch Hollow due", "7:58")
  open_topic(tab, "Timekeeping")
  expect rows(tab)[0].ends_with("| 60.0 s | On time")
  set_restriction(tab, "1.4", "1.8", "30")
  expect rows(tab)[0].ends_with("| 48.6 s | On time")
}
