import test_tabs { BrowserTab, css, wait }
import ../testing/browsing { open_desk, open_page }
import ../testing/entering { restriction_fields, set_restriction }
import ../testing/reading_chart { drawn_speed, meters_at, spans }
import ../testing/reading_notes { rows }

with test_tabs

const own_boards = "40 90 60 100 50 100 120 70 90 40"

fn board_at(tab: BrowserTab, chart: Str) -> F64 {
  box = tab.bounding_box(css("{chart} .restriction-board"))
  meters_at(tab, box.x + box.width / 2.0, chart: chart)
}

// Whether the plot and the rails are both marked from one position to the other.
fn marks(tab: BrowserTab, chart: Str, from: F64, to: F64) -> Bool {
  spans(tab, css("{chart} .restriction-stretch"), from, to, chart: chart)
    and spans(tab, css("{chart} .restriction-stretch + .restriction-tape"), from, to, chart: chart)
    and spans(tab, css("{chart} .rails ~ .restriction-tape"), from, to, chart: chart)
}

test "the chart marks a restriction, and the key explains it, until it's lifted" {
  tab = open_page()
  keys = tab.texts(css(".legend > span"))
  set_restriction(tab, "2", "3.5", "55")
  expect tab.texts(css(".restriction-board")) == ["55"]
    and board_at(tab, "#chart").is_near(2000.0, 20.0)
  expect marks(tab, "#chart", 2000.0, 3500.0)
  expect drawn_speed(tab, "#chart .posted", 3500.0).is_near(55.0, 0.6)
  expect drawn_speed(tab, "#chart .ceiling", 3200.0).is_near(55.0, 0.6)
  expect tab.texts(css(".board")).join(" ") == own_boards
  expect tab.texts(css(".key-restriction b")) == ["55"]
  expect tab.has_text(css(".key-restriction"), "Temporary restriction")

  tab.click("Lift restriction")
  expect tab.count(css(".restriction-board, .restriction-stretch, .restriction-tape")) == 0
  expect tab.texts(css(".legend > span")) == keys
}

test "the board waits at the left edge while its stretch shows, and then goes" {
  tab = open_page()
  set_restriction(tab, "3", "4.2", "55")
  tab.click("Birch Hollow")
  expect tab.texts(css(".restriction-board.behind")) == ["55"]
  tab.click("Cray Summit")
  expect tab.count(css(".restriction-board")) == 0
}

fn check_desk(tab: BrowserTab) {
  expect tab.texts(css("#ahead .restriction-board")) == ["20"]
  expect board_at(tab, "#ahead").is_near(450.0, 3.0) and marks(tab, "#ahead", 450.0, 650.0)
  expect drawn_speed(tab, "#ahead .ceiling", 500.0, chart: "#ahead").is_near(20.0, 0.6)
  expect tab.texts(css("#ahead .board")) == ["40", "90"]
}

test "the desk shows a restriction before the train moves, and after Start over" {
  tab = open_page()
  set_restriction(tab, "0.45", "0.65", "20")
  open_desk(tab)
  check_desk(tab)
  tab.type("Power and brake handle", "4")
  wait(2s)
  tab.click("Start over")
  check_desk(tab)

  // At half power it's doing about 35 km/h at the board, which the line's own 40 would allow.
  tab.type("Power and brake handle", "2")
  wait(8500ms)
  expect tab.count(css(".drivers-desk .too-fast")) == 1
  tab.click("Review my run")
  expect rows(tab).size == 1 and rows(tab)[0].starts_with("1 | Over the curve for the 20 limit")
}

// The board is inside the chart's panel, and clear of the line's own and of the buttons above.
fn is_board_clear(tab: BrowserTab) -> Bool {
  (board, panel) =
    (tab.bounding_box(css(".restriction-board")), tab.bounding_box(css(".run-panel")))
  number = tab.bounding_box(css(".restriction-board text"))
  panel.x <= board.x
    and board.x + board.width <= panel.x + panel.width
    and board.y >= tab.bounding_box(css("#chart")).y
    and number.width + 4.0 <= board.width
    and tab.bounding_boxes(css(".board")).all(own => own.y >= board.y + board.height)
}

test "the board can be read whole on the journey, even at a line's board or at either end" {
  tab = open_page()
  (width, height) = each((1366, 900), (390, 844))
  tab.resize(width, height)
  for (from, to) in [("1.4", "1.8"), ("2.4", "2.9"), ("0", "0.001"), ("13.999", "14")] {
    set_restriction(tab, from, to, "120")
    expect is_board_clear(tab) and tab.bounding_box(css(".restriction-stretch")).width >= 1.0
  }
}

test "the fields, a refusal, the board and the key can be read whole, zoomed in or not" {
  tab = open_page()
  (width, height) = each((1366, 900), (390, 844))
  tab.resize(width, height)
  set_restriction(tab, "10.444", "10.888", "55")
  set_restriction(tab, "10.444", "10.888", "55.5")
  if each(false, true) { tab.click("Over the curve for the 55 limit") }
  expect is_board_clear(tab) and board_at(tab, "#chart").is_near(10_444.0, 50.0)
  expect not tab.overflows_horizontally(css("html"))
  expect restriction_fields.all(field => not tab.overflows_horizontally(field))

  parts = tab.bounding_boxes(css(".key-restriction, .restriction :is(strong, label, button, p)"))
  expect parts.size == 8 and parts.all(box => box.x >= 0.0 and box.x + box.width <= F64(width))
}
