// When a train is due at each stop, and due out of it.

// Milliseconds on the timetable's clock, in whole seconds.
pub type Booked = Int where it % 1000 == 0

// It's 99:59.
pub const latest = 5_999_000

// There are two times for each leg of the journey: when the train is due out, and then when it's
// due at the next stop. So the first is the origin's, and the last stop has none to leave.
pub type Timetable { pub readonly times: List<Booked> }
  claim is_in_order(@times)

// Why a time can't go in the timetable. The last two compare it with the times on either side.
pub type Refusal = not_a_time | after_latest | too_soon | too_late

// The times count from 0:00 up to 99:59. Each is after the one before, but due out may equal due.
pub spec fn is_in_order(times: [Booked]) -> Bool {
  times.size >= 2
    and times.size % 2 == 0
    and times[0] == 0
    and (every time in times { 0 <= time <= (99 * 60 + 59) * 1000 })
    and every i in 1..times.size {
      times[i] > times[i - 1] or (i % 2 == 0 and times[i] == times[i - 1])
    }
}

pub fn Timetable.new(times: [Booked]) -> Timetable {
  proved require is_in_order(times)

  Timetable { times }
}

pub fn Timetable.leg_count(self) -> Size { @times.size / 2 }

// When the train is due to set off on a leg, and when it's due at the end of it.
pub fn Timetable.due_out(self, leg: Size) -> Booked { @times[2 * leg] }

pub fn Timetable.due(self, leg: Size) -> Booked { @times[2 * leg + 1] }

// Whether the time at this index is one to leave, and not one to arrive.
pub fn is_due_out(index: Int) -> Bool { index % 2 == 0 }

pub fn Timetable.with_time(self, index: Size, time: Booked) -> Timetable fails Refusal {
  require 0 < index < @times.size
  claim succeeds == is_in_order(@times.with_item_at(index, time))
  claim if succeeds { result.times == @times.with_item_at(index, time) }

  if time > latest { fail Refusal.after_latest }
  if not may_follow(@times[index - 1], time, index) { fail Refusal.too_soon }
  if @times.get(index + 1) is some(next) and not may_follow(time, next, index + 1) {
    fail Refusal.too_late
  }

  var times = @times
  times[index] = time
  Timetable { times }
}

fn may_follow(before: Int, time: Int, index: Int) -> Bool {
  if is_due_out(index) { time >= before } else { time > before }
}

// Reads minutes and seconds, such as "4:20".
pub fn read_time(text: Str) -> Booked fails Refusal {
  (before, some(after)) = text.trim().cut(':') else fail Refusal.not_a_time
  minutes = before.bytes.parse_digits(10) else fail Refusal.not_a_time
  seconds = after.bytes.parse_digits(10) else fail Refusal.not_a_time
  if after.size != 2 or seconds >= 60 { fail Refusal.not_a_time }
  if minutes > latest / 60_000 { fail Refusal.after_latest }
  (minutes * 60 + seconds) * 1000
}
