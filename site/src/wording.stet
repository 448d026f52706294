// How the page writes its numbers.
import ./rules/samples { Notch }
import ./rules/targets { Target }
import ./rules/units { Speed, one_kmh }

// A number of tenths, as in "12.5". This rounds no further, so it never shows "-0.0".
fn tenths(count: Int) -> Text {
  "{if count < 0 { "−" } else { "" }}{count.abs() / 10}.{count.abs() % 10}"
}

// Divides, and rounds a half away from zero.
fn rounded(value: Int, unit: Int) -> Int { value.sign() * ((value.abs() + unit / 2) / unit) }

pub fn kmh(speed: Int) -> Text { "{tenths(rounded(speed, 10))} km/h" }

// Whether `kmh` would write this as "0.0 km/h".
pub fn shows_as_zero(speed: Int) -> Bool { rounded(speed, 10) == 0 }

// A limit, as it's written on its board.
pub fn board(limit: Speed) -> Text { "{limit / one_kmh}" }

pub fn target(aim: Target) -> Text { aim.station else "the {board(aim.speed)} limit" }

pub fn kilometers(at: Int) -> Text { "{at / 1000}.{(at % 1000).zero_pad(3)} km" }

pub fn meters(length: Int) -> Text {
  "{if length < 0 { "−" } else { "" }}{length.abs().with_commas()} m"
}

pub fn signed_meters(length: Int) -> Text {
  if length > 0 { "+{meters(length)}" } else { meters(length) }
}

pub fn from_mark(overrun: Int) -> Text {
  if overrun == 0 { return "exactly at the mark" }
  "{meters(overrun.abs())} {if overrun > 0 { "past" } else { "short of" }} the mark"
}

pub fn seconds(milliseconds: Int) -> Text { "{tenths(rounded(milliseconds, 100))} s" }

// With no rounding, so that a time that's just over a bound doesn't read as the bound itself.
pub fn exact_seconds(milliseconds: Int) -> Text { "{F64(milliseconds) / 1000.0} s" }

pub fn clock(milliseconds: Int) -> Text {
  whole = rounded(milliseconds, 1000)
  "{whole / 60}:{(whole % 60).zero_pad(2)}"
}

pub fn percent(part: Int, whole: Int) -> Text {
  "{tenths(if whole > 0 { rounded(part * 1000, whole) } else { 0 })}%"
}

// The average grade of a line that gains so many millimeters of height in so many meters.
pub fn gradient(height_gain: Int, length: Int) -> Text {
  grade = rounded(height_gain, length)
  if grade == 0 { return "level" }
  "{tenths(grade.abs())}% {if grade > 0 { "up" } else { "down" }}"
}

pub fn handle(notch: Notch) -> Text {
  if notch == 0 { "Coasting" } else if notch > 0 { "Power {notch}" } else { "Brake {-notch}" }
}

expect [kmh(6374), kmh(6375), seconds(-1175), seconds(-49)]
  == ["63.7 km/h", "63.8 km/h", "−1.2 s", "0.0 s"]

expect [kilometers(725), kilometers(13_005), meters(-1409)] == ["0.725 km", "13.005 km", "−1,409 m"]
expect [10_000, 12_500, 3001].map(exact_seconds) == ["10 s", "12.5 s", "3.001 s"]
expect [clock(59_500), percent(1, 3), percent(1, 0)] == ["1:00", "33.3%", "0.0%"]

expect [gradient(-3520, 160), gradient(800, 160), gradient(70, 160)]
  == ["2.2% down", "0.5% up", "level"]
