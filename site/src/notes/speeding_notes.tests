import test_tabs
import ../reading { open_log, open_page, rows }

with test_tabs

test "a spell of one or two meters is listed, however slight, and 5 km/h over is serious" {
  tab = open_page()
  log = """
    time_s,distance_m,speed_kmh,control
    0,400,40,0
    0.1,401,40.01,0
    0.2,402,40,0
    0.3,403,44.99,0
    0.4,404,41,0
    0.5,405,40,0
    0.6,406,45,0
    0.7,407,40,0
    """
  open_log(tab, "brief.csv", log)
  expect rows(tab) == [
    "1 | Over the 40 limit | 0.401 km | 0.402 km | 0.1 s | under 0.1 km/h | 0.401 km | 40.0 km/h | Slight",
    "2 | Over the 40 limit | 0.403 km | 0.405 km | 0.2 s | 5.0 km/h | 0.403 km | 45.0 km/h | Slight",
    "3 | Over the 40 limit | 0.406 km | 0.407 km | 0.1 s | 5.0 km/h | 0.406 km | 45.0 km/h | Serious",
  ]
}

test "an overrun that's too long to be a call is no shorter a spell than one that is a call" {
  tab = open_page()
  for (rest, end) in [(4400, "4.400 km"), (4401, "4.401 km"), (4600, "4.401 km")] {
    log = "time_s,distance_m,speed_kmh,control\n0,4100,36,0\n20,4300,36,-4\n60,{rest},0,0"
    open_log(tab, "overrun{rest}.csv", log)
    expect rows(tab).size == 1
    expect rows(tab)[0].starts_with("1 | Over the curve for Birch Hollow | 4.229 km | {end} |")
  }
}
