import test_tabs { BrowserTab, css, open_tab, wait }
import ./testing/browsing { open_desk, open_page, open_topic, topics }
import ./testing/logs { open_rows }
import ./testing/reading_notes { figures, score, score_tone }

with test_tabs

test "choosing a run draws its spells of speeding" {
  tab = open_tab("/")
  expect tab.has_text(css("hgroup"), "13,578 m in 13:18") and tab.count(css(".spell")) == 6
  tab.type("Run", "Instructor's run")
  expect tab.count(css(".spell")) == 0
}

test "README.md's example runs as it's shown there" {
  tab = open_page()
  open_rows(tab, "overrun.csv", [
    "0,4210,36,1", "3,4240,36,-4", "6,4267,28,-4", "9,4287,21,-4", "12,4301,13,-4", "15,4309,6,-4",
    "17,4311,0,-4",
  ])
  expect warnings(tab) == []
    and figures(tab) == [
      "1 spell, 15.1 s in all",
      "1 | Over the curve for Birch Hollow | 4.229 km | 4.311 km | 15.1 s | 13.7 km/h | 4.300 km | 36.0 km/h | Serious",
      "1 late, of 1 application",
      "1 | Braking for Birch Hollow | 4.240 km | 36.0 km/h | −12 m | −1.2 s | 72 m | 0 m | Late",
      "None early, of 0 higher limits",
      "3.0 s more, costs 0.0 s, saves 100.0% energy",
      "1 | Toward Birch Hollow | 4.240 km | 30 m | 3.0 s | 0.0 s | 100.0% | Could coast",
      "0 of 1, on the mark",
      "1 | Birch Hollow | 4.300 km | +11 m | 0:17 | Overran",
      "No departure, to set the clock by",
    ]

  open_topic(tab, "Braking")
  tab.click("Go through them")
  expect tab.texts(css(".story"))
    == ["The brake went on 12 m after the last point for Birch Hollow."]
}

test "a score with nothing to judge is gray, and one with no faults is green" {
  tab = open_page()
  open_rows(tab, "steady.csv", ["0,1500,85,1", "10,1736,85,1"])
  for (topic, empty) in [
    ("Braking", "None late, of 0 applications"),
    ("Acceleration", "None early, of 0 higher limits"),
    ("Stops", "0 of 0, on the mark"),
  ] {
    open_topic(tab, topic)
    tab.type("Run", "steady")
    expect score(tab) == empty and score_tone(tab) == "neutral"
    tab.type("Run", "Instructor's run")
    expect score_tone(tab) == "fine"
  }
}

test "the page fits a phone, whichever topic is open" {
  tab = open_page()
  tab.resize(360, 740)
  for topic in topics {
    open_topic(tab, topic)
    tab.click("Go through them")
    expect not tab.overflows_horizontally(css("html"))
  }
}

test "all six scores can be read whole, at any width" {
  tab = open_page()
  for width in [390, 820, 900, 1000, 1100, 1366] {
    tab.resize(width, 844)
    scores = tab.bounding_boxes(css(".scores [role=tab]"))
    expect scores.size == 6 and scores.all(box => box.x >= 0.0 and box.x + box.width <= F64(width))
    expect not tab.overflows_horizontally(css(".scores"))
    for i in 1..=6 {
      expect not tab.overflows_horizontally(css(".scores > :nth-child({i})"))
    }
  }
}

// The rows of the instructor's log, as the page saves it.
fn instructors_rows(tab: BrowserTab) -> List<Text> {
  tab.type("Run", "Instructor's run")
  tab.click("Save log")
  tab.downloads()[0].text().lines()[1..].map(row => Text(row))
}

// Keeps the last row, and those whose time is a multiple of so many seconds.
fn thinned(log: [Text], seconds: Int) -> List<Text> {
  log[..log.size - 1].filter(row => row.cut(',').0.to_int() is some(time) and time % seconds == 0)
    + log[log.size - 1..]
}

fn warnings(tab: BrowserTab) -> List<Text> { tab.texts(css(".gap-warning")) }

test "a log with few samples has a warning by its scores, for as long as it's chosen" {
  set_time_limit(120s)
  tab = open_page()
  open_rows(tab, "sparse.csv", thinned(instructors_rows(tab), 10))
  warning: List<Text> = [
    "The train moved between samples that are up to 10 s apart. What's found between samples is an estimate, which can add faults or miss them.",
  ]
  expect score(tab).starts_with("3 spells") and warnings(tab) == warning
  for run in ["Priya, in a hurry", "Tom, first solo", "Instructor's run"] {
    tab.type("Run", run)
    expect warnings(tab) == []
  }

  tab.type("Run", "sparse")
  open_topic(tab, "Stops")
  wait(1m)
  expect warnings(tab) == warning
  for (width, height) in [(1366, 900), (390, 844)] {
    tab.resize(width, height)
    (scores, box) = (tab.bounding_box(css(".scores")), tab.bounding_box(css(".gap-warning")))
    expect 0.0 <= box.y - (scores.y + scores.height) < 20.0 and box.y + box.height <= F64(height)
    expect box.x >= 0.0 and box.x + box.width <= F64(width)
    expect not tab.overflows_horizontally(css(".gap-warning"))
  }
}

test "however a clean run is thinned, it has no spell or else a warning that gives its spacing" {
  set_time_limit(120s)
  tab = open_page()
  log = instructors_rows(tab)
  for seconds in 1..=15 {
    open_rows(tab, "every {seconds}.csv", thinned(log, seconds))
    if seconds <= 3 {
      expect score(tab) == "None, never over the curve" and warnings(tab) == []
    } else {
      expect warnings(tab).any(it => it.contains("up to {seconds} s apart"))
    }
  }
}

test "there's no warning for a long gap that's a stand, or for a drive at the desk" {
  tab = open_page()
  open_rows(tab, "stand.csv", ["0,320,0,0", "30,320,0,4", "31,320,3,4", "32,322,6,4"])
  expect tab.has_text(css("hgroup"), "2 m in") and warnings(tab) == []
  open_desk(tab)
  for notch in ["0", "4", "-4", "4"] {
    tab.type("Power and brake handle", notch)
    wait(4s)
  }

  tab.click("Review my run")
  expect tab.texts(css(".masthead option")).last() == "Your run" and warnings(tab) == []
}

test "no session of random steps makes the page panic" {
  set_time_limit(120s)
  tab = open_page()
  tab.set_frame_rate(2)
  tab.run_random_steps(80)
}
