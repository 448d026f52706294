import test_tabs { BrowserTab, css }
import ../testing/browsing { open_page, open_topic }
import ../testing/entering { set_restriction }
import ../testing/logs { open_restricted, open_rows, open_worked_run }
import ../testing/reading_chart { spans }
import ../testing/reading_notes { rows, score, score_tone, story }

with test_tabs

test "each brake application is listed with its margin" {
  tab = open_worked_run()
  open_topic(tab, "Braking")
  expect score(tab) == "1 late, of 2 applications"
  expect rows(tab) == [
    "1 | Braking for the 60 limit | 2.200 km | 72.0 km/h | +113 m | 5.7 s | 87 m | −1 m | Well judged",
    "2 | Braking for Birch Hollow | 4.160 km | 54.0 km/h | −21 m | −1.4 s | 161 m | 0 m | Late",
  ]

  tab.click("Braking for Birch Hollow")
  expect tab.texts(css(".story"))
    == ["The brake went on 21 m after the last point for Birch Hollow."]
  expect tab.texts(css(".dimension")) == ["21 m late"]
    and spans(tab, css(".dimension path"), 4139.0, 4160.0)
}

// From 117.1 to 70 km/h is 680 m²/s². That's 486 m at 0.7 m/s², and 703 m at 0.7 − 9.81 × 0.022.
test "the card says what the fall did to the braking distance" {
  tab = open_page()
  open_topic(tab, "Braking")
  tab.click(css(".pin text", text: "6"))
  expect tab.texts(css(".story")) == [
    "The brake went on 153 m after the last point for the 70 limit. With the fall, a full brake takes 703 m instead of 486 m.",
  ]
  expect tab.texts(css(".figures dd"))
    == ["10.850 km", "117.1 km/h", "−153 m", "−4.7 s", "703 m", "+217 m"]
}

test "a brake that's in time but too light says so" {
  tab = open_page()
  open_topic(tab, "Braking")
  tab.click("Braking for the 40 limit")
  expect tab.has_text(css(".story"), "too light, and the train began speeding at 13.351 km")
}

test "the score names the worst kind of application that there is" {
  tab = open_page()
  open_topic(tab, "Braking")
  tab.type("Run", "Tom, first solo")
  expect score(tab) == "5 early, of 10 applications"
  tab.type("Run", "Instructor's run")
  expect score(tab) == "None late, of 8 applications"
}

test "the card says how long before the last point the brake went on, and what a climb saved" {
  tab = open_worked_run()
  open_topic(tab, "Braking")
  tab.click("Braking for the 60 limit")
  expect tab.texts(css(".story")) == [
    "The brake went on 113 m before the last point for the 60 limit. With the climb, a full brake takes 87 m instead of 88 m.",
  ]
}

test "each verdict has its own name, and a tight one is worse than an early one" {
  tab = open_page()
  open_rows(tab, "mixed.csv", [
    "0,1400,72,0", "5,1500,72,-2", "15,1675,54,1", "105,3025,54,-1", "110,3095,50,1",
    "180,4100,54,-4", "207,4300,0,-4",
  ])
  open_topic(tab, "Braking")
  expect tab.texts(css(".listing .badge")) == ["Early", "Speed check", "Tight"]
  expect score(tab) == "1 tight, of 3 applications"
}

// From 60 km/h a full brake takes 199 m, and there were 100.
test "a brake that's first logged after a start is measured there, and not from the start" {
  tab = open_page()
  open_rows(tab, "start.csv", ["0,3900,0,0", "36,4200,60,-4", "60,4399,0,-4"])
  open_topic(tab, "Braking")
  expect rows(tab)
    == ["1 | Braking for Birch Hollow | 4.200 km | 60.0 km/h | −99 m | −5.9 s | 199 m | 0 m | Late"]
}

// From 250 to 60 km/h takes 3,247 m on the level, and the 60 board is only 2,400 m along the line.
test "a margin that runs off the start of the line is a bound, and isn't put down to a climb" {
  tab = open_page()
  open_rows(tab, "wild.csv", ["0,1000,250,0", "4,1280,250,-4", "60,4000,120,0"])
  open_topic(tab, "Braking")
  tab.click("Go through them")
  expect tab.texts(css(".story")) == [
    "The brake went on at least 1,281 m after the last point for the 60 limit, which is before the start of the line.",
  ]
  expect tab.texts(css(".figures dd"))[2..] == ["≤ −1,281 m", "≤ −18.4 s", "≥ 2,401 m", "—"]
  expect tab.texts(css(".dimension")) == ["at least 1,281 m late"]
}

// The title, the margin and the verdict of the only application.
fn judged(tab: BrowserTab) -> Text {
  open_topic(tab, "Braking")
  [row] = rows(tab) else panic("there's one application")
  cells = row.split_text(" | ").list()
  "{cells[1]}, {cells[4]}, {cells[8]}"
}

test "a brake that goes on while speeding is too fast, and not early" {
  tab = open_page()
  open_rows(tab, "over.csv", ["0,9400,118,1", "12,9800,126,-2", "18,10000,115,0", "20,10064,115,0"])
  expect judged(tab) == "Braking for the 70 limit, +725 m, Too fast"
  expect score(tab) == "1 too fast, of 1 application"
  expect tab.count(css(".scores [aria-selected=true] .tone-caution")) == 1
  expect tab.texts(css(".listing .badge.warning")) == ["Too fast"]
  tab.click("Go through them")
  expect tab.texts(css(".story"))[0].starts_with(
    "The train was 6.0 km/h over the 120 limit. The brake went on 725 m before the last point for the 70 limit."
  )
}

test "a brake is only well judged up to the limit, and a late one is still late" {
  tab = open_page()
  open_rows(tab, "over.csv", ["0,1500,95,0", "10,1764,95,-3", "30,2181,55,0"])
  expect judged(tab) == "Braking for the 60 limit, +348 m, Too fast"
  open_rows(tab, "at.csv", ["0,1514,90,0", "10,1764,90,-3", "30,2167,55,0"])
  expect judged(tab) == "Braking for the 60 limit, +396 m, Well judged"
  open_rows(tab, "late.csv", ["0,11300,85,0", "12,11595,86,-3", "22,11805,65,0", "28,11915,67,0"])
  expect judged(tab) == "Braking for the 70 limit, −394 m, Late"
}

test "a brake is too fast for a limit that only the rear is still in" {
  tab = open_page()
  open_rows(tab, "rear.csv", ["0,12105,75,0", "2,12147,75,-3", "7,12244,65,0"])
  expect judged(tab) == "Braking for the 40 limit, +1,036 m, Too fast"
  tab.click("Go through them")
  expect tab.has_text(css(".story"), "The train was 5.0 km/h over the 70 limit.")
  tab.type("Train length", "40")
  expect judged(tab) == "Braking for the 40 limit, +1,033 m, Early"
  expect not tab.has_text(css(".story"), "The train was")
}

test "a speed check that's too fast keeps its titles, however little it's over" {
  tab = open_page()
  open_rows(tab, "check.csv", ["0,900,85,2", "8,1100,90.04,-1", "12,1197,85,0", "20,1385,84,0"])
  expect judged(tab).starts_with("Holding the speed down") and judged(tab).ends_with("Too fast")
  tab.click("Go through them")
  expect tab.has_text(css(".story"), "The train was less than 0.1 km/h over the 90 limit.")
  open_topic(tab, "Coasting")
  expect tab.texts(css(".row-link")) == ["Before a speed check"]
}

test "the score puts too fast after tight, and before early" {
  tab = open_page()
  legs: List<Text> = ["0,900,95,-2", "20,1400,72,0", "25,1500,72,-2", "35,1675,54,1"]
  open_rows(tab, "two.csv", legs)
  open_topic(tab, "Braking")
  expect tab.texts(css(".listing .badge")) == ["Too fast", "Early"]
  expect score(tab) == "1 too fast, of 2 applications"
  open_rows(tab, "three.csv", legs + ["200,4100,54,-4", "227,4300,0,-4"])
  expect score(tab) == "1 tight, of 3 applications"
}

test "a light brake that's held until the speeding is serious is too light, and not early" {
  tab = open_page()
  open_rows(tab, "held.csv", ["0,10000,100,-1", "43,11200,101,-4", "61,11630,70,-1"])
  expect judged(tab) == "Braking for the 70 limit, +993 m, Too light"
  expect score(tab) == "1 too light, of 1 application" and score_tone(tab) == "fault"
  expect tab.texts(css(".listing .badge.danger")) == ["Too light"]

  open_rows(tab, "let go.csv", [
    "0,10000,100,-1", "42.9,11197,101,0", "43,11200,101,-4", "61,11630,70,-1",
  ])
  expect tab.texts(css(".listing .badge")) == ["Too light", "Late"]
  expect rows(tab)[0].contains("| +993 m |") and rows(tab)[1].contains("| −223 m |")
  expect score(tab) == "1 late, of 2 applications"
}

test "a brake with no spell, or only a slight one, isn't too light" {
  tab = open_page()
  open_rows(tab, "slight.csv", ["0,4200,42.5,-4", "15,4298.5,4.6,-4", "16.9,4300,0,-4"])
  expect tab.texts(css(".listing .badge")) == ["Slight"] and judged(tab).ends_with("Tight")
  open_rows(tab, "in time.csv", ["0,10000,100,-1", "32.4,10900,100,-4", "52.7,11380,70,0"])
  expect judged(tab) == "Braking for the 70 limit, +993 m, Early"
  open_topic(tab, "Speeding")
  expect score(tab) == "None, never over the curve"
}

test "the score puts too light before tight" {
  tab = open_page()
  open_rows(tab, "both.csv", [
    "0,1400,90,-1", "40,2400,90,1", "80,3025,54,1", "160,4100,54,-4", "187,4300,0,-4",
  ])
  open_topic(tab, "Braking")
  expect tab.texts(css(".listing .badge")) == ["Too light", "Tight"]
  expect score(tab) == "1 too light, of 2 applications"
}

// The square of its speed rises steadily from 92 to 98 km/h, so it's at 95 after 98.4 m.
test "a brake that's too light keeps its title, and its card says where speeding turned serious" {
  tab = open_page()
  open_rows(tab, "gaining.csv", ["0,900,92,-1", "7.6,1100,98,0", "12,1220,98,0"])
  expect judged(tab).starts_with("Holding the speed down") and judged(tab).ends_with("Too light")
  tab.click("Go through them")
  [story] = tab.texts(css(".story")) else panic("there's one card")
  expect story.starts_with("The train was 2.0 km/h over the 90 limit.")
  expect story.ends_with("The speeding turned serious at 0.999 km, with the brake still on.")
}

test "a card tells of the margin, the fall, the spell and its turning serious, in that order" {
  tab = open_page()
  open_rows(tab, "held.csv", ["0,10000,100,-1", "43,11200,101,-4", "61,11630,70,-1"])
  open_topic(tab, "Braking")
  tab.click("Go through them")
  expect tab.texts(css(".story")) == [
    "The brake went on 993 m before the last point for the 70 limit. With the fall, a full brake takes 407 m instead of 282 m. It was too light, and the train began speeding at 10.981 km. The speeding turned serious at 11.058 km, with the brake still on.",
  ]
  expect tab.texts(css(".gap-warning strong")) == ["43 s"]
}

test "a brake for the restriction is judged against it" {
  tab = open_restricted(["0,900,72,1", "5,1000,72,-3", "25,1320,43.2,1", "60,1740,43.2,1"])
  expect score(tab) == "None, never over the curve"
  open_topic(tab, "Braking")
  [row] = rows(tab) else panic("there's one application")
  expect row.starts_with("1 | Braking for the 50 limit | 1.000 km | 72.0 km/h | +261 m |")
  expect row.ends_with("Well judged")
  tab.click("Lift restriction")
  expect rows(tab)[0].contains("| +1,313 m |") and rows(tab)[0].ends_with("Speed check")
}

test "a brake that's too light for the restriction goes over its curve" {
  tab = open_restricted(["0,900,72,1", "17.5,1250,72,-3", "37.5,1570,43.2,1", "52.5,1750,43.2,1"])
  [spell] = rows(tab) else panic("there's one spell")
  expect spell.starts_with("1 | Over the curve for the 50 limit | 1.276 km | 1.509 km |")
  expect spell.contains("| 10.2 km/h | 1.400 km |")
  open_topic(tab, "Braking")
  [row] = rows(tab) else panic("there's one application")
  expect row.contains("| +11 m |") and row.ends_with("Too light")
  tab.click("Lift restriction")
  open_topic(tab, "Speeding")
  expect score(tab) == "None, never over the curve"
}

test "a board that the train's limit doesn't fall at isn't braked for, or its rise listed" {
  tab = open_restricted(["0,1000,72,1", "60,2200,72,-3", "70,2375,54,0", "90,2675,54,0"])
  for to in ["2.35", "2.4"] {
    set_restriction(tab, "1.4", to, "60")
    open_topic(tab, "Braking")
    [row] = rows(tab) else panic("there's one application")
    expect row.contains("| −882 m |") and row.ends_with("Late")
    open_topic(tab, "Acceleration")
    expect score(tab) == "None early, of 0 higher limits"
  }
}

test "a higher board doesn't hide a missed restriction that the rear is still in" {
  tab = open_restricted(["0,2000,54,1", "28,2420,54,-4", "38,2534,28,0", "50,2627,28,1"])
  set_restriction(tab, "2.2", "2.35", "30")
  open_topic(tab, "Braking")
  [row] = rows(tab) else panic("there's one application")
  expect row.starts_with("1 | Braking for the 30 limit | 2.420 km | 54.0 km/h | −324 m |")
  expect row.ends_with("Late")
}
