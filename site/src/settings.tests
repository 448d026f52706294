import test_tabs { css }
import ./testing/browsing { open_topic, topics }
import ./testing/logs { open_worked_run }
import ./testing/reading_chart { kmh_at }
import ./testing/reading_notes { rows }

with test_tabs

test "a longer train is held to the old limit for longer" {
  tab = open_worked_run()
  open_topic(tab, "Acceleration")
  tab.click("Leaving the 40 limit")
  tab.type("Train length", "300")
  expect rows(tab)[0].contains("| 0.700 km | 1.000 km | 72.0 km/h | 276 m |")
  expect tab.texts(css(".dimension")) == ["276 m early"]
  tab.type("Train length", "20")
  expect rows(tab)[0].ends_with("Waited")
}

test "a better brake turns a late application into one that's in time" {
  tab = open_worked_run()
  open_topic(tab, "Braking")
  expect tab.is_disabled("Reset train")

  // Stopping from 15 m/s at 1 m/s² takes 113 m, and there were 140. But the log still passes the
  // mark at 13.9 km/h with the brake on.
  tab.type("Braking ability", "1000")
  expect tab.has_text(css(".train-settings"), "1.00 m/s²")
  expect rows(tab)[1].ends_with("+27 m | 1.8 s | 113 m | 0 m | Too light")
  tab.click("Reset train")
  expect rows(tab)[1].ends_with("Late") and tab.value("Braking ability") == "700"
}

test "the instructor's run can be laid over another" {
  tab = open_worked_run()
  expect tab.count(css(".other-run")) == 0
  tab.click("Compare with the instructor")
  expect kmh_at(tab, tab.bounding_box(css(".other-run")).y).is_near(113.0, 1.5)
}

test "a spell's card stays open while the brake's slider moves where the spell starts" {
  tab = open_worked_run()
  tab.click("Over the curve for Birch Hollow")
  tab.type("Braking ability", "650")
  expect tab.texts(css(".note h2")) == ["Over the curve for Birch Hollow"]
  expect tab.texts(css(".figures dd"))[0] == "4.127 km"
}

test "in every topic, the card stays on its note whichever train the run is judged for" {
  tab = open_worked_run()
  open_topic(tab, topics[each(0..topics.size)])
  for title in tab.texts(css(".row-link")) {
    tab.click(css(".row-link", text: title))
    for (length, brake) in [(300, 400), (60, 1200), (160, 700)] {
      tab.type("Train length", "{length}")
      tab.type("Braking ability", "{brake}")
      expect tab.texts(css(".note h2")) == [title]
      expect tab.texts(css(".row-link[aria-current=true]")) == [title]
    }
  }
}

test "the instructor's line is in the key just while it's shown" {
  tab = open_worked_run()
  keys = tab.texts(css(".legend > span"))
  tab.click("Compare with the instructor")
  expect tab.texts(css(".legend > span")) == keys + ["Instructor"]
  tab.click("Compare with the instructor")
  expect tab.texts(css(".legend > span")) == keys
}
