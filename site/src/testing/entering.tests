// Fills in the timetable's and the restriction's fields, and reads what's refused.
import test_tabs { BrowserTab, css }

pub const time_fields: List<Text> = [
  "Birch Hollow due",
  "Birch Hollow due out",
  "Cray Summit due",
  "Cray Summit due out",
  "Dunmere due",
]

pub fn set_time(tab: BrowserTab, field: Str, time: Str) {
  tab.type(field, time)
  tab.press("enter")
}

// Types the timetable's first few times, in order.
pub fn set_times(tab: BrowserTab, times: [Text]) {
  for i, time in times { set_time(tab, time_fields[i], time) }
}

pub const restriction_fields: List<Text> = [
  "Restriction from", "Restriction to", "Restriction speed",
]

pub fn set_restriction(tab: BrowserTab, from: Str, to: Str, kmh: Str) {
  for i, text in [from, to, kmh] {
    tab.type(restriction_fields[i], text)
    tab.press("enter")
  }
}

pub fn refusals(tab: BrowserTab) -> List<Text> { tab.texts(css(".refusals p")) }
