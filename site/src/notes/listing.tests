import test_tabs { BrowserTab, css }
import ../reading { open_page, open_topic }

with test_tabs

// A title's button is at most 12 px narrower than its column, and is cut off at that width. An
// overflow of under a pixel is enough for that, though the browser doesn't report one.
fn cut_titles(tab: BrowserTab) -> List<Text> {
  titles = tab.texts(css(".listing th"))
  columns = tab.bounding_boxes(css(".listing th"))
  buttons = tab.bounding_boxes(css(".listing th button"))
  var cut = List<Text>()
  for i, title in titles {
    if buttons[i].width >= columns[i].width - 12.0 { cut.push(title) }
  }

  cut
}

test "the longest column titles can be read whole" {
  tab = open_page()
  open_topic(tab, each("Coasting", "Stops"))
  expect cut_titles(tab) == []
}

test "on a phone, the page itself scrolls through all nine of Priya's brake applications" {
  tab = open_page()
  tab.resize(390, 844)
  open_topic(tab, "Braking")
  (table, links) = (tab.bounding_box(css(".notes-table")), tab.bounding_boxes(css(".row-link")))
  expect links.count(link => link.y < table.y + table.height) == 9
  tab.click("Braking for Dunmere")
  expect tab.is_visible("Braking, 9 of 9")
}
