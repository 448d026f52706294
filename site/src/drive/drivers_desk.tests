import test_tabs { BrowserTab, css, wait }
import ../testing/browsing { open_desk, open_page, open_topic }
import ../testing/entering { set_time }
import ../testing/logs { open_log, worked_log }
import ../testing/reading_notes { rows }

with test_tabs

const handle = "Power and brake handle"

fn heading(tab: BrowserTab) -> Text { tab.texts(css(".drivers-desk h2")).join("") }

test "nothing moves until power is taken, and each key moves the handle one notch" {
  tab = open_page()
  open_desk(tab)
  wait(3s)
  expect tab.is_disabled("Review my run")
  for _ in 0..2 { tab.press("up") }

  expect tab.texts(css(".handle strong")) == ["Power 2"]
  for _ in 0..9 { tab.press("down") }

  expect tab.texts(css(".handle strong")) == ["Brake 4"]
}

test "a run that's driven is reviewed like any other" {
  tab = open_page()
  open_desk(tab)
  tab.type(handle, "4")
  wait(7s)

  // At about 0.83 m/s², it reaches 40 km/h in 74 m, and is over that from the next meter.
  expect tab.count(css(".drivers-desk .too-fast")) == 1
  tab.click("Review my run")
  expect tab.texts(css(".masthead option")).last() == "Your run"
    and tab.is_visible("Drive it yourself")
  expect rows(tab).size == 1 and rows(tab)[0].starts_with("1 | Over the 40 limit | 0.395 km")
}

test "a break holds the train where it is, and Start over takes it back" {
  tab = open_page()
  open_desk(tab)
  tab.type(handle, "4")
  wait(3s)
  before = heading(tab)
  expect before.starts_with("Next stop Birch Hollow, in 3,94")
  tab.press("escape")
  wait(5s)
  tab.click("Resume driving")
  expect heading(tab) == before
  tab.click("Start over")
  wait(1s)
  expect tab.is_disabled("Review my run") and tab.value(handle) == "0" and tab.is_focused(handle)
}

test "a train that's never braked ends its run at the buffers" {
  set_time_limit(120s)
  tab = open_page()
  open_desk(tab)
  tab.click("6× time")
  tab.type(handle, "4")
  wait(75s)
  expect tab.count(css(".drivers-desk")) == 0 and tab.has_text(css("hgroup"), "13,680 m")
  expect tab.texts(css("[role=tab] strong"))[4..] == ["0 of 3", "0 of 3"]
}

fn meters_to_stop(tab: BrowserTab) -> Int {
  heading(tab).cut_text(", in ").1?.replace(",", "").replace(" m", "").to_int()
    else panic("no stop is named")
}

test "a train that calls at a station is told where it stopped, and can set off again" {
  set_time_limit(120s)
  tab = open_page()
  open_desk(tab)
  tab.click("6× time")
  tab.type(handle, "1")
  wait(20s)
  while meters_to_stop(tab) > 440 { wait(250ms) }

  tab.type(handle, "-4")
  wait(20s)
  expect heading(tab).starts_with("Stopped at Birch Hollow, ")
  tab.type(handle, "4")
  wait(5s)
  expect heading(tab).starts_with("Next stop Cray Summit")
}

fn dial(tab: BrowserTab) -> Int {
  tab.texts(css(".drivers-desk .reading"))[0].to_int() else panic("the dial shows a number")
}

// Whether the amber line comes down to the foot of the plot.
fn is_held_ahead(tab: BrowserTab) -> Bool {
  tab.attribute(css("#ahead .ceiling"), "d")?.contains(",205 ") == true
}

// Takes each notch for so many frames, which at 6× time are 1.5 s each.
fn follow(tab: BrowserTab, moves: [(Int, Int)]) {
  tab.click("6× time")
  for (notch, frames) in moves {
    tab.type(handle, "{notch}")
    wait(250ms * frames)
  }

  tab.click("1× time")
}

fn stop_40_m_short() -> BrowserTab {
  tab = open_page()
  open_desk(tab)
  follow(tab, [(1, 143), (0, 1), (-4, 30)])
  tab
}

test "a train that stops short keeps its curve, and is told to draw up, until it's on the mark" {
  set_time_limit(120s)
  tab = stop_40_m_short()
  expect heading(tab) == "Next stop Birch Hollow, in 40 m. You've stopped short, so draw up."
  expect is_held_ahead(tab)
  (power, brake, place) = each((5, -1, "3 m short of the mark"), (7, -3, "exactly at the mark"))
  follow(tab, [(2, power), (brake, 15)])
  expect heading(tab) == "Stopped at Birch Hollow, {place}" and not is_held_ahead(tab)
  tab.type(handle, "4")
  wait(250ms)
  for _ in 0..14 {
    wait(250ms)
    expect heading(tab).starts_with("Next stop Cray Summit") and tab.count(css(".too-fast")) == 0
  }
}

// At full power from 40 m short, it meets the curve with 22 m to go.
test "a train that leaves from short is warned up to the mark, but the review has no spell" {
  set_time_limit(120s)
  tab = stop_40_m_short()
  warnings = css(".drivers-desk .too-fast")
  tab.type(handle, "4")
  wait(500ms)
  while heading(tab).starts_with("Next stop Birch Hollow") {
    expect is_held_ahead(tab)
      and tab.count(warnings) == if meters_to_stop(tab) < 22 { 1 } else { 0 }
    wait(250ms)
  }

  expect 4197 <= meters_to_stop(tab) < 4200 and not is_held_ahead(tab) and tab.count(warnings) == 0
  tab.click("Review my run")
  expect not rows(tab).any(row => row.contains("Birch Hollow"))
  open_topic(tab, "Stops")
  expect rows(tab)[0].starts_with("1 | Birch Hollow | 4.300 km | −40 m")
  expect rows(tab)[0].ends_with("Short")
}

test "a train that's creeping along the platform hasn't stopped there until it stands" {
  set_time_limit(120s)
  tab = open_page()
  open_desk(tab)
  tab.click("6× time")
  tab.type(handle, "1")
  wait(20s)
  while meters_to_stop(tab) > 560 { wait(250ms) }

  tab.type(handle, "-4")
  while dial(tab) > 6 { wait(250ms) }

  tab.click("1× time")
  tab.type(handle, "-1")
  while dial(tab) > 0 { wait(250ms) }

  // It's under 0.5 km/h, and the drag takes some 10 s to stop it.
  tab.type(handle, "0")
  wait(2s)
  expect meters_to_stop(tab) < 100 and heading(tab).starts_with("Next stop Birch Hollow")
  expect is_held_ahead(tab)
  wait(15s)
  expect heading(tab) == "Next stop Birch Hollow, in 32 m. You've stopped short, so draw up."
  expect is_held_ahead(tab)
}

test "the dial warns of a stop that's being missed, until the train is too far past it to call" {
  set_time_limit(120s)
  tab = open_page()
  open_desk(tab)
  tab.click("6× time")
  tab.type(handle, "1")
  wait(20s)

  // It coasts through at a little under the limit of 100 km/h, and covers about 40 m in a frame.
  warnings = css(".drivers-desk .too-fast")
  while meters_to_stop(tab) > 700 { wait(250ms) }

  expect tab.count(warnings) == 0
  tab.type(handle, "0")
  while meters_to_stop(tab) > 300 { wait(250ms) }

  while heading(tab).contains("Birch Hollow") or meters_to_stop(tab) >= 4100 {
    expect tab.count(warnings) == 1
    wait(250ms)
  }

  expect tab.count(warnings) == 0
}

test "the review reaches as far as the train did, even between two of the log's seconds" {
  tab = open_page()
  open_desk(tab)
  tab.type(handle, "4")
  wait(4750ms)
  driven = 3980 - meters_to_stop(tab)
  tab.click("Review my run")
  expect tab.has_text(css("hgroup"), "· {driven} m in")
}

test "the browser asks before a reload throws away a run that was driven" {
  tab = open_page()
  open_desk(tab)
  tab.type(handle, "4")
  wait(2s)
  tab.click("Review my run")
  tab.reload()
  expect tab.browser_messages() == ["Leave site?"]
}

fn clock(tab: BrowserTab) -> Text { tab.texts(css(".times strong")).join("") }

fn times(tab: BrowserTab) -> Text { tab.texts(css(".times > *")).join(" | ") }

// Stops 40 m short of Birch Hollow, with a timetable that has it due out at 6:00.
fn call_before_six() -> BrowserTab {
  tab = open_page()
  set_time(tab, "Birch Hollow due out", "6:00")
  open_desk(tab)
  follow(tab, [(1, 143), (0, 1), (-4, 30)])
  tab
}

test "the clock runs on at a call until it's due out, and the review reads it the same" {
  set_time_limit(120s)
  tab = call_before_six()
  follow(tab, [(2, 7)])
  tab.click("6× time")
  tab.type(handle, "-3")
  while not heading(tab).starts_with("Stopped") { wait(250ms) }

  arrived = clock(tab)
  expect heading(tab) == "Stopped at Birch Hollow, exactly at the mark"
  while clock(tab) < "5:45" { wait(250ms) }

  tab.click("1× time")
  while clock(tab) != "5:50" { wait(250ms) }

  expect times(tab) == "5:50 | Due out at 6:00, in 0:10 | Cray Summit due at 9:00"
  (left, verdict) = each(("5:50", "Left early"), ("6:00", "On time"))
  if left == "6:00" {
    tab.click("6× time")
    wait(10s)
    expect times(tab) == "6:00 | Due out at 6:00 | Cray Summit due at 9:00"
  }

  follow(tab, [(4, 4)])
  expect tab.count(css(".due-out")) == 0
  tab.click("Review my run")
  open_topic(tab, "Timekeeping")
  expect rows(tab)[0].starts_with("1 | Birch Hollow | 4:20 | {arrived} |")
  expect rows(tab)[0].ends_with("| 6:00 | {left} | 0.0 s | {verdict}")
}

test "it runs on at a short call too, but not during a break" {
  set_time_limit(120s)
  tab = call_before_six()
  before = times(tab)

  // That was 174 frames of 1.5 s.
  expect before == "4:21 | Due out at 6:00, in 1:39 | Birch Hollow due at 4:20"
  tab.click("Take a break")
  wait(5s)
  tab.click("Resume driving")
  expect times(tab) == before
  follow(tab, [(-4, 90)])
  expect times(tab) == "6:00 | Due out at 6:00 | Birch Hollow due at 4:20"
}

test "the clock waits before the start, and during a stop between stations" {
  set_time_limit(120s)
  tab = open_page()
  open_desk(tab)
  wait(2s)
  expect times(tab) == "0:00 | Birch Hollow due at 4:20"
  follow(tab, [(1, 88), (-4, 25)])
  stopped = times(tab)
  expect heading(tab) == "Next stop Birch Hollow, in 2,194 m"
  expect stopped == "2:37 | Birch Hollow due at 4:20"
  wait(5s)
  expect times(tab) == stopped
}

test "a train that stands again at Aldermouth has yet to leave, so the clock starts again" {
  tab = open_page()
  open_desk(tab)
  follow(tab, [(4, 4)])
  expect clock(tab) == "0:06"
  follow(tab, [(-4, 8)])
  expect clock(tab) == "0:00"
  follow(tab, [(4, 2)])
  expect clock(tab) == "0:03"
}

type Step = drive | review | start_over | save | choose_another | open_a_log

// Takes the steps and reloads. The browser has to ask just if some driving hasn't been saved.
fn check_leaving_after(steps: [Step]) {
  tab = open_page()
  tab.set_frame_rate(4)
  var is_driving = false, unsaved = Set<Text>()
  for step in steps {
    match step {
      :drive => {
        tab.click(css("button.drive"))
        tab.type(handle, "4")
        wait(1s)
        tab.click("Take a break")
        is_driving = true
      }
      :review | :start_over => {
        if not is_driving { continue }
        tab.click("Resume driving")
        if step == :review {
          tab.click("Review my run")
          _ = unsaved.add(tab.value("Run"))
        } else {
          tab.click("Start over")
          tab.click("Close")
        }

        is_driving = false
      }
      :save => {
        tab.click("Save log")
        _ = unsaved.swap_remove(tab.value("Run"))
      }
      :choose_another => tab.type("Run", "Tom, first solo")
      :open_a_log => open_log(tab, "worked.csv", worked_log)
    }
  }

  tab.reload()
  expect tab.browser_messages().is_empty() == (unsaved.is_empty() and not is_driving)
}

test "whatever follows a drive or its review, the browser only lets go of it once it's safe" {
  set_time_limit(120s)
  start: List<Step> = if each(false, true) { [:drive, :review] } else { [:drive] }
  check_leaving_after(start + [Step.all[each(0..6)]])
}

test "saving one run doesn't count for another" {
  set_time_limit(120s)
  other: List<Step> = if each(false, true) { [:drive, :review] } else { [:choose_another] }
  check_leaving_after([Step.drive, Step.review].list() + other + [:save])
}

test "a log that was opened needs no saving" { check_leaving_after([:open_a_log]) }
