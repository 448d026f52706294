import ./helpers { Stride, wild_log }

const header = "time_s,distance_m,speed_kmh,control\n"

fn problem_with(text: Str) -> Text {
  _ = read(text, 4000) catch BadLog(bad) { return bad.message }
  "none"
}

test "columns are found by name, in a file as a spreadsheet saves it" {
  text = "\u{feff}Control; Speed_kmh;note;distance_m;time_s\r\n4;0;off;10,4;36000\r\n;;;;\r\n-1;36,25;;99,5;36020,5\r\n"
  expect read(text, 4000) == [
    Sample { time: 0, at: 10, speed: 0, notch: 4 },
    Sample { time: 20_500, at: 100, speed: 3625, notch: -1 },
  ]
}

test "a bad row is refused by its line" {
  problems = [
    "6,9,5,0", "4,20,5,0", "6,4001,5,0", "6,20,-1,0", "6,20,5,5", "6,20,5,0.5", "6,,5,0",
    "6,20,NaN,0", "1e9,20,5,0",
  ]
  expect problems.map(row => problem_with("{header}5,10,5,0\n{row}\n")) == [
    "On line 3, the train goes backward.",
    "On line 3, the time goes backward.",
    "On line 3, the distance has to be from 0 to 4,000 m.",
    "On line 3, the speed has to be from 0 to 300 km/h.",
    "On line 3, the control has to be a whole number from -4 to 4.",
    "On line 3, the control has to be a whole number from -4 to 4.",
    "On line 3, distance_m isn't a number.",
    "On line 3, speed_kmh isn't a number.",
    "On line 3, the run has lasted over a day.",
  ]
  expect problem_with("{header}0,0,0,0\n9,20,5,0\n8,30,5,0") == "On line 4, the time goes backward."
}

test "a file that isn't a run is refused" {
  expect problem_with("").starts_with("There's no time_s column.")
  expect problem_with("time_s,distance_m,control\n").starts_with("There's no speed_kmh column.")
  expect problem_with(header) == "The train never moves in this log."
  expect problem_with("{header}0,5,0,0\n9,5,0,0") == "The train never moves in this log."
  expect problem_with("{header}0,5,0\n").starts_with("Line 2 isn't valid CSV")
}

test "any rows read back as they were written" (strides: List<Stride>) {
  samples = [Sample { time: 0, at: 0, speed: 0, notch: 0 }].list()
    + wild_log(Sample { time: 1, at: 1, speed: 1, notch: 1 }, strides)
  expect read_rows(write(samples), 100_000) == samples
}

test "any text is read or refused, with no panic" (text: Text) {
  _ = problem_with(text)
  _ = problem_with(header + text)
}

test "a row at the very end of each range is read as it stands" {
  expect read("{header}0,0,0,-4\n86400,4000,300,4", 4000) == [
    Sample { time: 0, at: 0, speed: 0, notch: -4 },
    Sample { time: 86_400_000, at: 4000, speed: 30_000, notch: 4 },
  ]
}

// A steady 72 km/h for 3 km, with each column multiplied by its scale.
fn log_in(time_scale: F64, distance_scale: F64, speed_scale: F64) -> Text {
  header
    + List
      .filled_by(151, second => {
        (time, meters) = (F64(second), F64(second * 20))
        "{time * time_scale},{meters * distance_scale},{72.0 * speed_scale},0\n"
      })
      .join("")
}

test "a log is refused whichever column is in other units" {
  expect problem_with(log_in(1.0, 1.0, 1.0)) == "none"

  // Minutes, kilometers, mph, m/s, knots, and tenths of a second.
  scales = [
    (1.0 / 60.0, 1.0, 1.0), (1.0, 0.001, 1.0), (1.0, 1.0, 0.6214), (1.0, 1.0, 0.2778),
    (1.0, 1.0, 0.54), (10.0, 1.0, 1.0),
  ]
  for (time, distance, speed) in scales {
    expect problem_with(log_in(time, distance, speed)).contains("must be in km/h")
  }
}

// What becomes of a log with these rows, which slashes part.
fn outcome_of(rows: Str) -> Text {
  _ = read(header + rows.replace(" / ", "\n"), 14_000) catch BadLog(bad) {
    return bad.message.cut_text(". Speeds must").0.replace("Between samples up to 10 s apart ", "")
  }

  "opens"
}

test "a log opens at just 80%, under 200 m, or with a gap of over 10 s" {
  expect outcome_of("0,1000,72,1 / 10,1250,72,1") == "opens"
  expect outcome_of("0,1000,90,1 / 10,1200,90,1") == "opens"
  expect outcome_of("0,1000,36,1 / 10,1199,36,1") == "opens"
  expect outcome_of("0,1000,72,1 / 11,1400,72,1") == "opens"
  expect outcome_of("0,1000,72,1 / 10.001,1400,72,1") == "opens"
}

test "a log that's just beyond those is refused, with both totals to the nearest meter" {
  expect outcome_of("0,1000,72,1 / 10,1251,72,1") == "it logs 251 m, but its speeds give 200 m"
  expect outcome_of("0,1000,90,1 / 10,1199,90,1") == "it logs 199 m, but its speeds give 250 m"
  expect outcome_of("0,1000,0,0 / 0,9000,0,0") == "it logs 8,000 m, but its speeds give 0 m"
  expect outcome_of("0,1000,30,1 / 10,1200,42.4,1") == "it logs 200 m, but its speeds give 101 m"
}

test "a long gap counts toward neither total, and the short ones on each side of it add up" {
  expect outcome_of("0,1000,36,1 / 5,1100,36,1 / 505,6100,36,1 / 510,6200,36,1")
    == "it logs 200 m, but its speeds give 100 m"
}

test "the other refusals come before the one for units" {
  expect outcome_of("0,1000,90,1 / 10,1000,90,1") == "The train never moves in this log."
  expect outcome_of("0,1000,0,0 / 1,9000,0,0 / 2,8000,0,0") == "On line 4, the train goes backward."
}

// As it's written this has 250.2 m against 200.3, which is over 80%.
test "a log is judged by its whole meters, so it isn't opened if its saved copy wouldn't be" {
  expect outcome_of("0,1000.4,72.1,1 / 10,1250.6,72.1,1")
    == "it logs 251 m, but its speeds give 200 m"
}

test "a log of ordinary size is saved in the page's own form" {
  text = "control;speed_kmh;distance_m;time_s\n1;36;0,4;60\n0;36,5;100;70"
  expect text_to_save(read(text, 4000), text)
    == "time_s,distance_m,speed_kmh,control\r\n0,0,36,1\r\n10,100,36.5,0\r\n"
}
