import test_tabs { BrowserTab, css }
import ../testing/browsing { open_page, open_topic, topics }
import ../testing/logs { open_rows }

with test_tabs

// A title's button is at most 12 px narrower than its column, and is cut off at that width. An
// overflow of under a pixel is enough for that, though the browser doesn't report one.
fn cut_titles(tab: BrowserTab) -> List<Text> {
  titles = tab.texts(css(".listing th"))
  columns = tab.bounding_boxes(css(".listing th"))
  buttons = tab.bounding_boxes(css(".listing th button"))
  var cut = List<Text>()
  for i, title in titles {
    if buttons[i].width >= columns[i].width - 12.0 { cut.push(title) }
  }

  cut
}

test "at 1366 px, every column title of every topic can be read whole, with no scrolling" {
  tab = open_page()
  for topic in topics {
    open_topic(tab, topic)
    expect cut_titles(tab) == [] and not tab.overflows_horizontally(css(".notes-table"))
  }
}

test "every cell of Tom's timekeeping and coasting can be read whole, on a phone too" {
  tab = open_page()
  (width, height) = each((1366, 900), (390, 844))
  tab.resize(width, height)
  tab.type("Run", "Tom, first solo")
  for topic in ["Timekeeping", "Coasting"] {
    open_topic(tab, topic)
    cells = tab.bounding_boxes(css(".listing td:has(.badge)"))
    for i, badge in tab.bounding_boxes(css(".listing .badge")) {
      expect badge.x + badge.width <= min(cells[i].x + cells[i].width, F64(width))
    }

    for column in 1..=tab.count(css(".listing thead th")) {
      cell = css(".listing tr:has(.pin-number):nth-child(3) > td:nth-child({column})")
      expect not tab.overflows_horizontally(cell)
    }
  }
}

test "on a phone, the page itself scrolls through all nine of Priya's brake applications" {
  tab = open_page()
  tab.resize(390, 844)
  open_topic(tab, "Braking")
  (table, links) = (tab.bounding_box(css(".notes-table")), tab.bounding_boxes(css(".row-link")))
  expect links.count(link => link.y < table.y + table.height) == 9
  tab.click("Braking for Dunmere")
  expect tab.is_visible("Braking, 9 of 9")
}

test "at any width, every topic's table says how many rows it has" {
  tab = open_page()
  tab.resize(each(390, 820, 1366), 844)
  counts = [6, 9, 5, 6, 3, 3]
  for i, topic in topics {
    open_topic(tab, topic)
    expect tab.texts(css(".listing .count")) == ["{topic}, {counts[i]} rows"]
  }
}

test "on a narrow screen, a long table's last row is counted, and comes up as the page scrolls" {
  tab = open_page()
  tab.resize(each(390, 820), 844)
  open_rows(tab, "jagged.csv", List.filled_by(241, i => "{F64(i) * 0.09},{400 + i},{40 + i % 2},0"))
  expect tab.texts(css(".listing .count")) == ["Speeding, 120 rows"]
  for _ in 0..4 { tab.scroll_by(css("body"), 0.0, 20_000.0) }

  expect 0.0 < tab.bounding_box(css(".pin-number", text: "120")).y < 844.0
  expect tab.count(css(".row-link")) < 120
}
