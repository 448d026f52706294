import test_tabs { css, open_tab }

with test_tabs

test "choosing a run draws its spells of speeding" {
  tab = open_tab("/")
  expect tab.has_text(css("hgroup"), "13,578 m in 13:18") and tab.count(css(".spell")) == 6
  tab.type("Run", "Instructor's run")
  expect tab.count(css(".spell")) == 0
}
