import test_tabs { BrowserTab, css }
import ./testing/browsing { open_page, open_topic }
import ./testing/entering { refusals, restriction_fields, set_restriction, set_time, time_fields }
import ./testing/logs { open_restricted }
import ./testing/reading_notes { figures, rows, score }

with test_tabs

const never_brakes: List<Text> = ["0,900,72,1", "25,1400,72,1", "30,1500,72,1"]

const its_spell = "1 | Over the curve for the 50 limit | 1.262 km | 1.500 km | 11.9 s | 22.0 km/h | 1.400 km | 72.0 km/h | Serious"

fn entries(tab: BrowserTab) -> List<Text> { restriction_fields.map(field => tab.value(field)) }

fn permitted(tab: BrowserTab, positions: [Int]) -> Text {
  var speeds = List<Text>()
  for at in positions {
    tab.type("Train's position", "{at}")
    speeds.push(tab.texts(css(".cab dd"))[1].replace(" km/h", ""))
  }

  speeds.join(" ")
}

test "the permitted speed brakes for a restriction, and lifting it brings back every figure" {
  tab = open_page()
  before = figures(tab)
  expect entries(tab) == ["", "", ""] and tab.is_disabled("Lift restriction")
  set_restriction(tab, "1.4", "1.8", "50")
  expect permitted(tab, [1000, 1200, 1300, 1400, 1600]) == "90.0 79.9 66.6 50.0 50.0"
  expect permitted(tab, [1959, 1960]) == "50.0 90.0" and figures(tab) != before
  tab.type("Braking ability", "400")
  expect permitted(tab, [1200]) == "69.5"
  tab.click("Reset train")

  tab.click("Lift restriction")
  expect permitted(tab, [1000, 1200, 1300, 1400, 1600]) == "90.0 90.0 90.0 90.0 90.0"
  expect entries(tab) == ["", "", ""] and figures(tab) == before
}

test "a brake for the restriction is judged against it" {
  tab = open_restricted(["0,900,72,1", "5,1000,72,-3", "25,1320,43.2,1", "60,1740,43.2,1"])
  expect score(tab) == "None, never over the curve"
  open_topic(tab, "Braking")
  [row] = rows(tab) else panic("there's one application")
  expect row.starts_with("1 | Braking for the 50 limit | 1.000 km | 72.0 km/h | +261 m |")
  expect row.ends_with("Well judged")
  tab.click("Lift restriction")
  expect rows(tab)[0].contains("| +1,313 m |") and rows(tab)[0].ends_with("Speed check")
}

test "a brake that's too light for the restriction goes over its curve" {
  tab = open_restricted(["0,900,72,1", "17.5,1250,72,-3", "37.5,1570,43.2,1", "52.5,1750,43.2,1"])
  [spell] = rows(tab) else panic("there's one spell")
  expect spell.starts_with("1 | Over the curve for the 50 limit | 1.276 km | 1.509 km |")
  expect spell.contains("| 10.2 km/h | 1.400 km |")
  open_topic(tab, "Braking")
  [row] = rows(tab) else panic("there's one application")
  expect row.contains("| +11 m |") and row.ends_with("Too light")
  tab.click("Lift restriction")
  open_topic(tab, "Speeding")
  expect score(tab) == "None, never over the curve"
}

test "a new restriction replaces the old one, and neither changes the log" {
  tab = open_restricted(never_brakes)
  expect rows(tab) == [its_spell]
  tab.click("Save log")
  set_restriction(tab, "1.4", "1.8", "80")
  expect score(tab) == "None, never over the curve"
  tab.click("Save log")
  expect tab.downloads()[1].text() == tab.downloads()[0].text()
}

const place_rule = "Give a place from 0 to 14 km, with up to three decimals."
const speed_rule = "Give a whole number of km/h, from 10 to 120."

const bad_entries: List<(Size, Text, Text)> = [
  (0, "1.8", "The restriction can't be from “1.8” to “1.8”. From must be before to."),
  (0, "-1", "The restriction can't be from “-1”. {place_rule}"),
  (0, "1.4005", "The restriction can't be from “1.4005”. {place_rule}"),
  (0, "here", "The restriction can't be from “here”. {place_rule}"),
  (1, "14.001", "The restriction can't be to “14.001”. {place_rule}"),
  (1, "1.399", "The restriction can't be from “1.4” to “1.399”. From must be before to."),
  (2, "9", "The restriction's speed can't be “9”. {speed_rule}"),
  (2, "121", "The restriction's speed can't be “121”. {speed_rule}"),
  (2, "50.5", "The restriction's speed can't be “50.5”. {speed_rule}"),
]

const still_holds = "The 50 limit still holds, from 1.400 km to 1.800 km."

test "a bad value is refused with its reason, and the last good restriction stays" {
  tab = open_restricted(never_brakes)
  for (index, text, why) in bad_entries {
    expect refusals(tab) == [] and not tab.is_visible(still_holds)
    field = restriction_fields[index]
    tab.type(field, text)
    tab.press("enter")
    expect refusals(tab) == [why] and tab.attribute(field, "aria-invalid") == "true"
    expect rows(tab) == [its_spell] and tab.is_visible(still_holds)
    set_restriction(tab, "1.4", "1.8", "50")
  }
}

test "an empty field is no error, and changes no figure" {
  tab = open_page()
  before = figures(tab)
  set_restriction(tab, "1.4", "1.8", "")
  expect refusals(tab) == [] and figures(tab) == before
  set_restriction(tab, "1.4", "1.8", "50")
  set_restriction(tab, "", "1.8", "80")
  expect refusals(tab) == [] and tab.is_visible(still_holds) and permitted(tab, [1600]) == "50.0"
}

test "a place that's refused is taken once the other makes room, or is cleared by lifting" {
  tab = open_restricted(never_brakes)
  tab.type("Run", "Priya, in a hurry")
  set_restriction(tab, "9.5", "9.6", "30")
  expect refusals(tab) == [] and permitted(tab, [1600, 9550]) == "90.0 30.0"
  set_restriction(tab, "9.7", "9.6", "slow")
  expect refusals(tab).size == 2
  tab.click("Lift restriction")
  expect refusals(tab) == [] and entries(tab) == ["", "", ""]
}

test "a restriction outlasts another run, train and timetable, but not a reload" {
  tab = open_page()
  tab.click("Save log")
  set_restriction(tab, "0.45", "0.65", "20")
  tab.click("Save log")
  expect tab.downloads()[1].text() == tab.downloads()[0].text()
  expect time_fields.map(field => tab.value(field)) == ["4:20", "4:40", "9:00", "9:20", "14:40"]

  tab.type("Run", "Tom, first solo")
  tab.type("Train length", "300")
  tab.click("Reset train")
  set_time(tab, "Birch Hollow due", "4:30")
  tab.click("Reset timetable")
  expect permitted(tab, [500]) == "20.0" and entries(tab) == ["0.45", "0.65", "20"]
  tab.reload()
  expect permitted(tab, [500]) == "40.0" and entries(tab) == ["", "", ""]
}

test "power that's taken before the rear has left the restriction is early" {
  tab = open_restricted(["0,1700,45,1", "12,1850,45,4", "22,2000,63,1"])
  expect rows(tab)[0].starts_with("1 | Rear still in the 50 limit | 1.887 km | 1.960 km |")
  open_topic(tab, "Acceleration")
  [row] = rows(tab) else panic("there's one rise")
  expect row.starts_with("1 | Leaving the 50 limit | 1.800 km | 1.960 km |")
  expect row.contains("| 73 m |") and row.ends_with("Early")
}

// It reaches Birch Hollow at 6:58, and keeps to 36 km/h. At 30, the 560 m in which any of it is in
// the restriction take 11.2 s longer, and the 21 m of curve before them 0.2 s.
test "what's won by speeding through a restriction isn't time in hand" {
  tab = open_restricted(["0,320,0,4", "20,420,36,1", "398,4200,36,-3", "418,4300,0,-3"])
  set_time(tab, "Birch Hollow due out", "8:00")
  set_time(tab, "Birch Hollow due", "7:58")
  open_topic(tab, "Timekeeping")
  expect rows(tab)[0].ends_with("| 60.0 s | On time")
  set_restriction(tab, "1.4", "1.8", "30")
  expect rows(tab)[0].ends_with("| 48.6 s | On time")
}

test "a board that the train's limit doesn't fall at isn't braked for, or its rise listed" {
  tab = open_restricted(["0,1000,72,1", "60,2200,72,-3", "70,2375,54,0", "90,2675,54,0"])
  for to in ["2.35", "2.4"] {
    set_restriction(tab, "1.4", to, "60")
    open_topic(tab, "Braking")
    [row] = rows(tab) else panic("there's one application")
    expect row.contains("| −882 m |") and row.ends_with("Late")
    open_topic(tab, "Acceleration")
    expect score(tab) == "None early, of 0 higher limits"
  }
}

test "a rise isn't listed if the front is in as low a limit before the rear clears it" {
  tab = open_restricted(["0,600,36,1", "70,1300,36,1"])
  set_restriction(tab, "0.75", "1", "40")
  open_topic(tab, "Acceleration")
  [row] = rows(tab) else panic("there's one rise")
  expect row.starts_with("1 | Leaving the 40 limit | 1.000 km | 1.160 km |")
}

test "a higher board doesn't hide a missed restriction that the rear is still in" {
  tab = open_restricted(["0,2000,54,1", "28,2420,54,-4", "38,2534,28,0", "50,2627,28,1"])
  set_restriction(tab, "2.2", "2.35", "30")
  open_topic(tab, "Braking")
  [row] = rows(tab) else panic("there's one application")
  expect row.starts_with("1 | Braking for the 30 limit | 2.420 km | 54.0 km/h | −324 m |")
  expect row.ends_with("Late")
}
