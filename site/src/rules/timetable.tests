import ../wording

const two_legs = Timetable([0, 100_000, 120_000, 300_000])

expect ["4:20", " 04:05 ", "0:00", "99:59"].map(text => read_time(text))
  == [260_000, 245_000, 0, latest]

test "only minutes and two digits of seconds are a time" {
  text =
    each("", "soon", "4", "4:", ":20", "4:2", "4:60", "4:200", "-4:20", "4:+2", "1:04:20", "4.20")
  expect read_time(text) fails Refusal.not_a_time
}

test "no time is after 99:59, however many minutes it has" {
  expect read_time(each("100:00", "9223372036854775807:00")) fails Refusal.after_latest
  expect two_legs.with_time(3, latest + 1000) fails Refusal.after_latest
  expect two_legs.with_time(3, latest).due(1) == latest
}

test "any time that the page writes reads back the same" (count: u16) {
  time = Int(count) % 6000 * 1000
  expect read_time(wording.clock(time)) == time
}

test "due out may equal due, but a leg has to take some time" {
  expect two_legs.with_time(1, 120_000).due(0) == 120_000
  expect two_legs.with_time(2, 100_000).due_out(1) == 100_000
  expect two_legs.with_time(1, 121_000) fails Refusal.too_late
  expect two_legs.with_time(2, 99_000) fails Refusal.too_soon
  expect two_legs.with_time(1, 0) fails Refusal.too_soon
  expect two_legs.with_time(2, 300_000) fails Refusal.too_late
  expect two_legs.with_time(3, 120_000) fails Refusal.too_soon
}
