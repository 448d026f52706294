import test_tabs { BrowserTab, css }
import ./testing/browsing { open_page, open_topic }
import ./testing/entering { refusals, set_time, set_times, time_fields }
import ./testing/reading_notes { figures, rows }

with test_tabs

const usual_times: List<Text> = ["4:20", "4:40", "9:00", "9:20", "14:40"]

fn times(tab: BrowserTab) -> List<Text> { time_fields.map(field => tab.value(field)) }

const bad_entries: List<(Text, Text, Text)> = [
  ("Birch Hollow due", "4:41", "That's after Birch Hollow is due out, at 4:40."),
  ("Birch Hollow due", "0:00", "It must be after Aldermouth is due out, at 0:00."),
  ("Birch Hollow due", "4:60", "Give minutes, and seconds from 00 to 59, as in 4:20."),
  ("Birch Hollow due", "soon", "Give minutes, and seconds from 00 to 59, as in 4:20."),
  ("Birch Hollow due out", "4:19", "That's before Birch Hollow is due, at 4:20."),
  ("Birch Hollow due out", "9:00", "It must be before Cray Summit is due, at 9:00."),
  ("Dunmere due", "100:00", "The latest time is 99:59."),
  ("Dunmere due", "9:20", "It must be after Cray Summit is due out, at 9:20."),
]

test "a bad time is refused with its reason, until the timetable is reset" {
  tab = open_page()
  open_topic(tab, "Timekeeping")
  before = rows(tab)
  for (field, text, why) in bad_entries {
    expect times(tab) == usual_times and refusals(tab) == [] and tab.is_disabled("Reset timetable")
    set_time(tab, field, text)
    expect refusals(tab) == ["{field.replace(" due", " can't be due")} at “{text}”. {why}"]
    expect tab.attribute(field, "aria-invalid") == "true" and rows(tab) == before
    tab.click("Reset timetable")
  }
}

test "a good time serves every run, until a reset or a reload" {
  tab = open_page()
  set_time(tab, "Birch Hollow due", "4:40")
  tab.type("Run", "Tom, first solo")
  expect times(tab) == ["4:40", "4:40", "9:00", "9:20", "14:40"] and refusals(tab) == []
  open_topic(tab, "Timekeeping")
  expect rows(tab)[0].starts_with("1 | Birch Hollow | 4:40 | 5:12 | 32 s late")
  if each(false, true) { tab.reload() } else { tab.click("Reset timetable") }
  expect times(tab) == usual_times
}

test "later times can be typed from first to last, and are taken once they fit" {
  tab = open_page()
  set_times(tab, ["15:00", "15:00", "20:00", "20:20"])
  expect refusals(tab).size == 4
  set_time(tab, "Dunmere due", "099:59")
  expect times(tab) == ["15:00", "15:00", "20:00", "20:20", "99:59"] and refusals(tab) == []
}

test "the timetable never changes Speeding, Braking, Acceleration, Stops or the log" {
  tab = open_page()
  times: List<Text> =
    each(["0:01", "0:01", "0:02", "0:02", "0:03"], ["20:00", "40:00", "60:00", "80:00", "99:59"])
  untimed: List<Text> = ["Speeding", "Braking", "Acceleration", "Stops"]
  before = figures(tab, among: untimed)
  tab.click("Save log")
  set_times(tab, times)
  tab.click("Save log")
  expect refusals(tab) == [] and figures(tab, among: untimed) == before
  expect tab.downloads()[1].text() == tab.downloads()[0].text()
}
