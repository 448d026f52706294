import test_tabs { css }
import ./testing/browsing { open_page }
import ./testing/entering { set_restriction }
import ./testing/logs { open_log, open_rows, open_worked_run, worked_log }
import ./testing/reading_notes { rows }

with test_tabs

test "a log that's opened is reviewed at once" {
  tab = open_worked_run()
  expect tab.has_text(css("hgroup"), "4,090 m in 5:27")
  expect rows(tab) == [
    "1 | Rear still in the 40 limit | 0.724 km | 0.860 km | 10.0 s | 17.9 km/h | 0.859 km | 57.9 km/h | Serious",
    "2 | Over the curve for Birch Hollow | 4.140 km | 4.310 km | 21.3 s | 13.9 km/h | 4.300 km | 54.0 km/h | Serious",
  ]
  expect tab.texts(css("[role=tab] strong"))[0] == "2 spells"
  expect tab.texts(css("[role=tab] small"))[0] == "31.3 s in all"
}

test "a bad log says what's wrong, and leaves the review as it was" {
  tab = open_page()
  tab.click("Go through them")
  open_log(tab, "bad.csv", worked_log.replace("68,1000", "68,100"))
  expect tab.has_text(css(".toast"), "bad.csv wasn't opened. On line 5, the train goes backward.")
  expect tab.is_visible("Speeding, 1 of 6")
}

test "a log in mph is refused with both totals, and the same run in km/h shows its speeding" {
  tab = open_page()
  tab.click("Go through them")
  open_rows(tab, "mph.csv", ["0,1000,60,1", "10,1268,60,1", "20,1536,60,1"])
  expect tab.is_visible("Speeding, 1 of 6")
  expect tab.has_text(
    css(".toast"),
    "mph.csv wasn't opened. Between samples up to 10 s apart it logs 536 m, but its speeds give 333 m. Speeds must be in km/h, times in seconds and distances in meters.",
  )

  open_rows(tab, "kmh.csv", ["0,1000,96.5,1", "10,1268,96.5,1", "20,1536,96.5,1"])
  expect rows(tab) == [
    "1 | Over the 90 limit | 1.000 km | 1.536 km | 20.0 s | 6.5 km/h | 1.000 km | 96.5 km/h | Serious",
  ]
}

test "a short log that's opened in the middle of a replay stops it, and starts from its own start" {
  tab = open_page()
  tab.type("Train's position", "12000")
  tab.click("Replay")
  open_log(tab, "part.csv", "time_s,distance_m,speed_kmh,control\n5,1000,95,0\n9,1100,95,0")
  expect tab.is_visible("Replay") and tab.texts(css(".cab dd")).last() == "1.000 km"
  expect rows(tab).size == 1 and rows(tab)[0].starts_with("1 | Over the 90 limit | 1.000 km")
}

test "a saved log opens as the same run, under a name of its own" {
  tab = open_page()
  before = rows(tab)
  tab.click("Save log")
  [saved] = tab.downloads() else panic("one file was saved")
  open_log(tab, saved.name, saved.text())
  expect tab.texts(css(".masthead option")).last() == "Priya, in a hurry (2)"
  expect tab.value("Run") == "3" and rows(tab) == before
}

test "the button opens a log too, and refuses a file that isn't text" {
  tab = open_page()
  tab.add_file("photo.csv", "text/csv", [0xff, 0xd8, 0xff])
  tab.type(css("input[type=file]"), "photo.csv")
  expect tab.has_text(css(".toast"), "It isn't UTF-8 text.")
  tab.add_file("worked.csv", "text/csv", worked_log.bytes)
  tab.type(css("input[type=file]"), "worked.csv")
  expect tab.has_text(css("hgroup"), "4,090 m")
}

// Eight hundred thousand samples of a crawl along the whole line, with one too fast at the very
// end.
test "a log of 20 MB is reviewed to its last row, and one that's a byte longer is refused" {
  set_time_limit(120s)
  var log: Text = "time_s,distance_m,speed_kmh,control\n"
  for i in 0..800_000 {
    log.add("{i / 100}.{(i % 100).zero_pad(2)},{i / 250}.00,1.4400,1\n")
  }

  log.add("8000,3200,101,1")
  log.add(" ".repeat(20_000_000 - log.size))
  tab = open_page()
  open_log(tab, "over.csv", log + " ")
  expect tab.has_text(css(".toast"), "over.csv wasn't opened. It's over 20 MB.")
  open_log(tab, "most.csv", log)
  expect rows(tab).size == 1
    and rows(tab)[0].starts_with("1 | Over the 100 limit | 3.200 km | 3.200 km")
  set_restriction(tab, "0", "14", "10")
  expect rows(tab).size == 1
    and rows(tab)[0].starts_with("1 | Over the 10 limit | 3.200 km | 3.200 km")
}

// The page ends its rows in CR LF, which would make this one a million bytes longer.
test "a log of nearly 20 MB can be saved and opened again" {
  set_time_limit(3m)
  var log: Text = "time_s,distance_m,speed_kmh,control\n"
  for i in 0..1_000_000 {
    log.add("{i / 100}.{(i % 100).zero_pad(2)},{i / 250},1.44,1\n")
  }

  tab = open_page()
  open_log(tab, "long.csv", log)
  tab.click("Save log")
  [saved] = tab.downloads() else panic("one file was saved")
  open_log(tab, saved.name, saved.text())
  expect tab.texts(css(".masthead option")).last() == "long (2)"
  expect tab.has_text(css("hgroup"), "3,999 m in 166:38")
}

const spell_at_96 =
  "1 | Over the 90 limit | 1.000 km | 1.080 km | 3.0 s | 6.0 km/h | 1.000 km | 96.0 km/h | Serious"

test "files that are dropped together are opened in order, and a bad one is passed over" {
  tab = open_page()
  for (name, lines) in [
    ("a.csv", "0,1000,72,1\n3,1060,72,1"),
    ("b.csv", "0,1000,72,1\n3,900,72,1"),
    ("c.csv", "0,1000,96,1\n3,1080,96,1"),
  ] {
    tab.add_file(name, "text/csv", "time_s,distance_m,speed_kmh,control\n{lines}".bytes)
  }

  tab.drop_files(css(".masthead"), ["a.csv", "b.csv", "c.csv"])
  expect tab.has_text(css(".toast"), "b.csv wasn't opened. On line 3, the train goes backward.")
  expect tab.texts(css(".masthead option"))[3..] == ["a", "c"] and tab.value("Run") == "4"
  expect rows(tab) == [spell_at_96]
}

test "a log with tabs for commas opens, and keeps its file's ending in its name" {
  tab = open_page()
  open_log(tab, "t.tsv", "time_s\tdistance_m\tspeed_kmh\tcontrol\n0\t1000\t96\t1\n3\t1080\t96\t1")
  expect tab.texts(css(".masthead option")).last() == "t.tsv" and rows(tab) == [spell_at_96]
}
