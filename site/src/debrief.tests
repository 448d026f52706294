import test_tabs { css }
import ./testing/browsing { open_page }
import ./testing/reading_chart { distance_labels, spans }

with test_tabs

test "the card goes through the notes in order, and the chart follows" {
  tab = open_page()
  tab.click("Go through them")
  expect tab.is_visible("Speeding, 1 of 6") and tab.is_disabled("Previous")
  expect spans(tab, css(".dimension path"), 725.0, 860.0)
  for _ in 0..5 { tab.click("Next") }

  expect tab.texts(css(".note h2")) == ["Over the curve for the 40 limit"]
  expect tab.is_disabled("Next") and tab.texts(css(".pin.chosen")) == ["6"]
  tab.click("Back to the journey")
  expect distance_labels(tab).has("0 km") and tab.count(css(".dimension")) == 0
}

test "a pin chooses its note" {
  tab = open_page()
  tab.click(css(".pin text", text: "4"))
  expect tab.texts(css(".note h2")) == ["Over the curve for Cray Summit"]
  expect tab.texts(css(".cab dd")).last() == "8.500 km"
}

test "a row of a sorted table still chooses its own note" {
  tab = open_page()
  tab.click("Peak excess")
  expect tab.texts(css(".pin-number")) == ["6", "2", "5", "3", "4", "1"]
  expect tab.texts(css(".listing .badge")).join(" ")
    == "Slight Slight Serious Serious Serious Serious"
  tab.click("Rear still in the 50 limit")
  expect tab.is_visible("Speeding, 3 of 6")
}

test "another run drops the note, and says so if it has none" {
  tab = open_page()
  tab.click("Go through them")
  tab.type("Run", "Instructor's run")
  expect tab.is_visible("The train never went above the permitted speed.")
  expect distance_labels(tab).has("0 km") and tab.count(css(".listing")) == 0
  tab.type("Run", "Priya, in a hurry")
  expect tab.is_visible("Go through them")
}
