import test_tabs { css, open_tab }
import ./reading { open_page, open_topic }

with test_tabs

test "choosing a run draws its spells of speeding" {
  tab = open_tab("/")
  expect tab.has_text(css("hgroup"), "13,578 m in 13:18") and tab.count(css(".spell")) == 6
  tab.type("Run", "Instructor's run")
  expect tab.count(css(".spell")) == 0
}

test "the page fits a phone, whichever topic is open" {
  tab = open_page()
  tab.resize(360, 740)
  for topic in ["Speeding", "Braking", "Acceleration", "Coasting", "Stops"] {
    open_topic(tab, topic)
    tab.click("Go through them")
    expect not tab.overflows_horizontally(css("html"))
  }
}

test "no session of random steps makes the page panic" {
  set_time_limit(120s)
  tab = open_page()
  tab.set_frame_rate(2)
  tab.run_random_steps(80)
}
