import test_tabs { BrowserTab, css }
import ../testing/browsing { open_page, open_topic }
import ../testing/entering { set_restriction, set_times }
import ../testing/logs { late_starter, open_rows, open_worked_run, speeder }
import ../testing/reading_chart { kmh_at, meters_at, spans }
import ../testing/reading_notes { rows, score, score_tone, story }

with test_tabs

// The figures here come from separate models in floats, which stepped by half a millisecond for the
// times and by a centimeter for the energy.
const suggested_score = "134.5 s more, costs 3.9 s, saves 14.7% energy"

// The worked run arrives at 4:37, so it needs a later timetable to have time in hand.
fn open_coasting() -> BrowserTab {
  tab = open_worked_run()
  set_times(tab, ["6:00", "6:20"])
  open_topic(tab, "Coasting")
  tab
}

test "each approach gets the longest coast that costs 2 s at most" {
  tab = open_coasting()
  expect rows(tab) == [
    "1 | Toward the 60 limit | 2.200 km | 530 m | 26.5 s | 1.9 s | 11.3% | Could coast",
    "2 | Toward Birch Hollow | 4.160 km | 1,620 m | 108.0 s | 2.0 s | 3.4% | Could coast",
  ]
  expect score(tab) == suggested_score
}

test "the slider changes the cost, the total and the line that's drawn" {
  tab = open_coasting()
  tab.click("Toward the 60 limit")
  tab.type("Shut off sooner by", "600")
  expect tab.texts(css(".story")) == ["Shutting off 600 m sooner would have cost 2.5 s."]
  expect score(tab).starts_with("138.0 s more, costs 4.5 s")
  expect spans(tab, css(".dimension path"), 1600.0, 2200.0)

  // It leaves the run at 72 km/h, and meets it again on the brake at 61.4.
  ghost = tab.bounding_boxes(css(".ghost-run"))[0]
  expect meters_at(tab, ghost.x).is_near(1600.0, 8.0)
  expect kmh_at(tab, ghost.y + ghost.height).is_near(61.4, 1.5)

  tab.type("Shut off sooner by", "0")
  expect rows(tab)[0].ends_with("0 m | 0.0 s | 0.0 s | 0.0% | Could coast")
}

test "a choice is kept while the notes are browsed, but not for another allowance or run" {
  tab = open_coasting()
  tab.click("Toward the 60 limit")
  tab.type("Shut off sooner by", "600")
  tab.click("Next")
  expect tab.value("Shut off sooner by") == "1620"
  tab.click("Previous")
  expect tab.value("Shut off sooner by") == "600"

  tab.type("Run", "Tom, first solo")
  tab.type("Run", "worked")
  expect score(tab) == suggested_score

  tab.click("Toward the 60 limit")
  tab.type("Shut off sooner by", "600")
  tab.click("Back to the journey")
  tab.type("Time to spare on each approach", "1 s")
  expect rows(tab)[0].contains("| 380 m | 19.0 s | 1.0 s |")
}

test "a choice isn't kept for another train" {
  tab = open_coasting()
  tab.click("Toward the 60 limit")
  tab.type("Shut off sooner by", "600")
  tab.type("Braking ability", "1000")
  expect score(tab) == suggested_score
}

// At 5 m/s on the 1.8% climb, 20 m of coasting is 4 s for under 1 s, and 40 m is 8 s for over 3 s.
// From 50 m the train would stall.
test "a coast that loses over a second for every four isn't recommended" {
  tab = open_page()
  open_rows(tab, "crawl.csv", ["0,6800,18,2", "40,7000,18,-4", "48,7020,0,-4"])
  open_topic(tab, "Coasting")
  tab.type("Time to spare on each approach", "1 s")
  expect rows(tab)[0].starts_with("1 | Before a speed check | 7.000 km | 20 m | 4.0 s")
  expect rows(tab)[0].ends_with("Could coast")
  tab.type("Time to spare on each approach", "10 s")
  expect rows(tab)[0].contains("| 40 m | 8.0 s |") and rows(tab)[0].ends_with("Little to gain")
}

test "a choice isn't kept for another timetable" {
  tab = open_coasting()
  tab.click("Toward the 60 limit")
  tab.type("Shut off sooner by", "600")
  set_times(tab, ["soon"])
  expect tab.value("Shut off sooner by") == "600"
  set_times(tab, ["6:10"])
  expect score(tab) == suggested_score
}

test "a choice isn't kept when a restriction is set or lifted, but is when one's refused" {
  tab = open_coasting()
  tab.click("Toward the 60 limit")
  tab.type("Shut off sooner by", "600")
  set_restriction(tab, "9", "10", "slow")
  expect tab.value("Shut off sooner by") == "600"
  set_restriction(tab, "9", "10", "50")
  expect score(tab) == suggested_score
  tab.type("Shut off sooner by", "600")
  tab.click("Lift restriction")
  expect score(tab) == suggested_score
}

fn open_run(name: Str) -> BrowserTab {
  tab = open_page()
  tab.type("Run", name)
  open_topic(tab, "Coasting")
  tab
}

fn column(tab: BrowserTab, index: Int) -> List<Text> {
  rows(tab).map(row => Text(row.split_text(" | ").list()[index]))
}

test "Priya and the instructor have enough in hand for 2 s on every approach" {
  tab = open_run("Priya, in a hurry")
  expect column(tab, 3) == ["510 m", "250 m", "340 m", "470 m", "250 m", "530 m"]
  expect score(tab) == "71.8 s more, costs 11.3 s, saves 20.8% energy"
  tab.type("Run", "Instructor's run")
  expect column(tab, 3) == ["60 m", "130 m", "210 m", "170 m", "100 m", "50 m"]
  expect score(tab) == "29.6 s more, costs 11.0 s, saves 11.0% energy"
}

// The three legs have 5.9 s, 4.4 s and 10.6 s in hand, and two approaches each.
test "with 10 s to spare, the instructor's approaches get half of their leg's time in hand" {
  tab = open_run("Instructor's run")
  tab.type("Time to spare on each approach", "10 s")
  tab.click("Go through them")
  for i, share in [2.95, 2.95, 2.2, 2.2, 5.3, 5.3] {
    if i > 0 { tab.click("Next") }
    expect time_lost(tab, i) <= share
    sooner = tab.value("Shut off sooner by").to_int() else panic("a slider has a number")
    tab.type("Shut off sooner by", "{sooner + 10}")
    expect time_lost(tab, i) >= share
  }
}

fn time_lost(tab: BrowserTab, row: Int) -> F64 {
  column(tab, 5)[row].replace(" s", "").to_float() else panic("a cost is a number")
}

test "a card says when its leg's coasts cost more together than is in hand" {
  tab = open_run("Instructor's run")
  tab.click("Toward Birch Hollow")
  tab.type("Shut off sooner by", "190")
  expect story(tab) == "Shutting off 190 m sooner would have cost 3.5 s."
  tab.type("Shut off sooner by", "220")
  warning = " The coasts on the leg to Birch Hollow cost 6.6 s together, which is more than the 5.9 s in hand."
  expect story(tab) == "Shutting off 220 m sooner would have cost 4.7 s." + warning
  tab.click("Previous")
  expect story(tab) == "Shutting off 60 m sooner would have cost 1.9 s." + warning
  tab.click("Toward the 50 limit")
  expect story(tab) == "Shutting off 210 m sooner would have cost 1.9 s."
}

test "Tom is late, so nothing is suggested, though his slider still works" {
  tab = open_run("Tom, first solo")
  expect rows(tab).size == 7
  expect rows(tab).all(row => row.ends_with("| 0 m | 0.0 s | 0.0 s | 0.0% | No time in hand"))
  expect score_tone(tab) == "neutral" and tab.count(css(".pin.tone-neutral")) == 7
  tab.click("Go through them")
  expect story(tab) == "Shutting off 0 m sooner would have cost 0.0 s."
  tab.type("Shut off sooner by", "400")
  expect story(tab)
    == "Shutting off 400 m sooner would have cost 1.9 s. "
      + "The coasts on the leg to Birch Hollow cost 1.9 s together, which is more than the 0.0 s in hand."
}

test "a suggestion keeps within a time in hand that's less than the time to spare" {
  tab = open_run("Tom, first solo")
  open_rows(tab, "late.csv", late_starter)
  set_times(tab, ["7:28", "7:28"])
  expect column(tab, 5) == ["1.9 s"]
  set_times(tab, ["7:00"])
  expect column(tab, 5) == ["1.6 s"]
}

test "time that was won by speeding can't be spent on coasting" {
  tab = open_run("Tom, first solo")
  open_rows(tab, "fast.csv", speeder)
  set_times(tab, ["4:25"])
  expect column(tab, 7) == ["No time in hand"]
}

test "nothing is suggested on either side of a missed stop" {
  tab = open_run("Tom, first solo")
  set_times(tab, ["20:00", "20:20", "40:00", "40:20", "60:00"])
  open_rows(tab, "through.csv", [
    "0,320,0,4", "20,420,36,1", "178,2000,36,-1", "198,2150,18,2", "218,2300,36,1",
    "828,8400,36,-3", "848,8500,0,-3",
  ])
  expect column(tab, 7) == ["No time in hand", "No time in hand"]
}

test "a log with no departure has only the time to spare to keep to" {
  tab = open_run("Tom, first solo")
  open_rows(tab, "moving.csv", ["0,1500,85,1", "10,1736,85,-3", "30,2125,55,0"])
  expect column(tab, 3) == ["230 m"]
}

test "a cost that reads the same as the time in hand, but is more, is just over it" {
  tab = open_page()
  set_times(tab, ["7:00", "7:28"])
  open_rows(tab, "late.csv", late_starter)
  open_topic(tab, "Coasting")
  expect column(tab, 3) == ["1,400 m"]
  tab.click("Go through them")
  tab.type("Shut off sooner by", "1410")
  expect story(tab).ends_with(
    "The coasts on the leg to Birch Hollow cost 1.6 s together, which is just over the 1.6 s in hand."
  )
}
