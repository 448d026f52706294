const header = "time_s,distance_m,speed_kmh,control\n"

fn problem_with(text: Str) -> Text {
  _ = read(text, 4000) catch BadLog(bad) { return bad.message }
  "none"
}

test "columns are found by name, in a file as a spreadsheet saves it" {
  text = "\u{feff}Control; Speed_kmh;note;distance_m;time_s\r\n4;0;off;10,4;36000\r\n;;;;\r\n-1;36,25;;99,5;36020,5\r\n"
  expect read(text, 4000) == [
    Sample { time: 0, at: 10, speed: 0, notch: 4 },
    Sample { time: 20_500, at: 100, speed: 3625, notch: -1 },
  ]
}

test "a bad row is refused by its line" {
  problems = [
    "6,9,5,0", "4,20,5,0", "6,4001,5,0", "6,20,-1,0", "6,20,5,5", "6,20,5,0.5", "6,,5,0",
    "6,20,NaN,0", "1e9,20,5,0",
  ]
  expect problems.map(row => problem_with("{header}5,10,5,0\n{row}\n")) == [
    "On line 3, the train goes backward.",
    "On line 3, the time goes backward.",
    "On line 3, the distance has to be from 0 to 4,000 m.",
    "On line 3, the speed has to be from 0 to 300 km/h.",
    "On line 3, the control has to be a whole number from -4 to 4.",
    "On line 3, the control has to be a whole number from -4 to 4.",
    "On line 3, distance_m isn't a number.",
    "On line 3, speed_kmh isn't a number.",
    "On line 3, the run has lasted over a day.",
  ]
  expect problem_with("{header}0,0,0,0\n9,20,5,0\n8,30,5,0") == "On line 4, the time goes backward."
}

test "a file that isn't a run is refused" {
  expect problem_with("").starts_with("There's no time_s column.")
  expect problem_with("time_s,distance_m,control\n").starts_with("There's no speed_kmh column.")
  expect problem_with(header) == "The train never moves in this log."
  expect problem_with("{header}0,5,0,0\n9,5,0,0") == "The train never moves in this log."
  expect problem_with("{header}0,5,0\n").starts_with("Line 2 isn't valid CSV")
}

test "a log reads back as it was written" (strides: List<(u16, u8, Speed, Notch)>) {
  var samples: List<Sample> = [
    Sample { time: 0, at: 0, speed: 0, notch: 0 },
    Sample { time: 1, at: 1, speed: 1, notch: 1 },
  ]
  for (milliseconds, meters, speed, notch) in strides {
    last = samples[samples.size - 1]
    samples.push(Sample { time: last.time + milliseconds, at: last.at + meters, speed, notch })
  }

  expect read(write(samples), 100_000) == samples
}

test "any text is read or refused, with no panic" (text: Text) {
  _ = problem_with(text)
  _ = problem_with(header + text)
}

test "a row at the very end of each range is read as it stands" {
  expect read("{header}0,0,0,-4\n86400,4000,300,4", 4000) == [
    Sample { time: 0, at: 0, speed: 0, notch: -4 },
    Sample { time: 86_400_000, at: 4000, speed: 30_000, notch: 4 },
  ]
}

// A steady 72 km/h for 3 km, with each column multiplied by its scale.
fn log_in(time_scale: F64, distance_scale: F64, speed_scale: F64) -> Text {
  header
    + List
      .filled_by(151, second => {
        (time, meters) = (F64(second), F64(second * 20))
        "{time * time_scale},{meters * distance_scale},{72.0 * speed_scale},0\n"
      })
      .join("")
}

test "a log is refused whichever column is in other units" {
  expect problem_with(log_in(1.0, 1.0, 1.0)) == "none"

  // Minutes, kilometers, mph, m/s, knots, and tenths of a second.
  scales = [
    (1.0 / 60.0, 1.0, 1.0), (1.0, 0.001, 1.0), (1.0, 1.0, 0.6214), (1.0, 1.0, 0.2778),
    (1.0, 1.0, 0.54), (10.0, 1.0, 1.0),
  ]
  for (time, distance, speed) in scales {
    expect problem_with(log_in(time, distance, speed)).contains("must be in km/h")
  }
}
