import test_tabs { BrowserTab, css }
import ./testing/browsing { open_page }
import ./testing/entering { refusals, restriction_fields, set_restriction, set_time, time_fields }
import ./testing/logs { open_restricted }
import ./testing/reading_notes { figures, rows, score }

with test_tabs

const never_brakes: List<Text> = ["0,900,72,1", "25,1400,72,1", "30,1500,72,1"]

const its_spell = "1 | Over the curve for the 50 limit | 1.262 km | 1.500 km | 11.9 s | 22.0 km/h | 1.400 km | 72.0 km/h | Serious"

fn entries(tab: BrowserTab) -> List<Text> { restriction_fields.map(field => tab.value(field)) }

fn permitted(tab: BrowserTab, positions: [Int]) -> Text {
  var speeds = List<Text>()
  for at in positions {
    tab.type("Train's position", "{at}")
    speeds.push(tab.texts(css(".cab dd"))[1].replace(" km/h", ""))
  }

  speeds.join(" ")
}

test "the permitted speed brakes for a restriction, and lifting it brings back every figure" {
  tab = open_page()
  before = figures(tab)
  expect entries(tab) == ["", "", ""] and tab.is_disabled("Lift restriction")
  set_restriction(tab, "1.4", "1.8", "50")
  expect permitted(tab, [1000, 1200, 1300, 1400, 1600]) == "90.0 79.9 66.6 50.0 50.0"
  expect permitted(tab, [1959, 1960]) == "50.0 90.0" and figures(tab) != before
  tab.type("Braking ability", "400")
  expect permitted(tab, [1200]) == "69.5"
  tab.click("Reset train")

  tab.click("Lift restriction")
  expect permitted(tab, [1000, 1200, 1300, 1400, 1600]) == "90.0 90.0 90.0 90.0 90.0"
  expect entries(tab) == ["", "", ""] and figures(tab) == before
}

test "a new restriction replaces the old one, and neither changes the log" {
  tab = open_restricted(never_brakes)
  expect rows(tab) == [its_spell]
  tab.click("Save log")
  set_restriction(tab, "1.4", "1.8", "80")
  expect score(tab) == "None, never over the curve"
  tab.click("Save log")
  expect tab.downloads()[1].text() == tab.downloads()[0].text()
}

const place_rule = "Give a place from 0 to 14 km, with up to three decimals."
const speed_rule = "Give a whole number of km/h, from 10 to 120."

const bad_entries: List<(Size, Text, Text)> = [
  (0, "1.8", "The restriction can't be from “1.8” to “1.8”. From must be before to."),
  (0, "-1", "The restriction can't be from “-1”. {place_rule}"),
  (0, "1.4005", "The restriction can't be from “1.4005”. {place_rule}"),
  (0, "here", "The restriction can't be from “here”. {place_rule}"),
  (1, "14.001", "The restriction can't be to “14.001”. {place_rule}"),
  (1, "1.399", "The restriction can't be from “1.4” to “1.399”. From must be before to."),
  (2, "9", "The restriction's speed can't be “9”. {speed_rule}"),
  (2, "121", "The restriction's speed can't be “121”. {speed_rule}"),
  (2, "50.5", "The restriction's speed can't be “50.5”. {speed_rule}"),
]

const still_holds = "The 50 limit still holds, from 1.400 km to 1.800 km."

test "a bad value is refused with its reason, and the last good restriction stays" {
  tab = open_restricted(never_brakes)
  for (index, text, why) in bad_entries {
    expect refusals(tab) == [] and not tab.is_visible(still_holds)
    field = restriction_fields[index]
    tab.type(field, text)
    tab.press("enter")
    expect refusals(tab) == [why] and tab.attribute(field, "aria-invalid") == "true"
    expect rows(tab) == [its_spell] and tab.is_visible(still_holds)
    set_restriction(tab, "1.4", "1.8", "50")
  }
}

test "an empty field is no error, and changes no figure" {
  tab = open_page()
  before = figures(tab)
  set_restriction(tab, "1.4", "1.8", "")
  expect refusals(tab) == [] and figures(tab) == before
  set_restriction(tab, "1.4", "1.8", "50")
  set_restriction(tab, "", "1.8", "80")
  expect refusals(tab) == [] and tab.is_visible(still_holds) and permitted(tab, [1600]) == "50.0"
}

test "a place that's refused is taken once the other makes room, or is cleared by lifting" {
  tab = open_restricted(never_brakes)
  tab.type("Run", "Priya, in a hurry")
  set_restriction(tab, "9.5", "9.6", "30")
  expect refusals(tab) == [] and permitted(tab, [1600, 9550]) == "90.0 30.0"
  set_restriction(tab, "9.7", "9.6", "slow")
  expect refusals(tab).size == 2
  tab.click("Lift restriction")
  expect refusals(tab) == [] and entries(tab) == ["", "", ""]
}

test "a restriction outlasts another run, train and timetable, but not a reload" {
  tab = open_page()
  tab.click("Save log")
  set_restriction(tab, "0.45", "0.65", "20")
  tab.click("Save log")
  expect tab.downloads()[1].text() == tab.downloads()[0].text()
  expect time_fields.map(field => tab.value(field)) == ["4:20", "4:40", "9:00", "9:20", "14:40"]

  tab.type("Run", "Tom, first solo")
  tab.type("Train length", "300")
  tab.click("Reset train")
  set_time(tab, "Birch Hollow due", "4:30")
  tab.click("Reset timetable")
  expect permitted(tab, [500]) == "20.0" and entries(tab) == ["0.45", "0.65", "20"]
  tab.reload()
  expect permitted(tab, [500]) == "40.0" and entries(tab) == ["", "", ""]
}
