// How each leg of a run kept to the timetable.
import ./calls { Call }
import ./line { Line }
import ./review { Review }
import ./samples { Time }
import ./speeding { time_won }
import ./stands { Stand }
import ./timetable { Booked, Timetable }
import ./timing { Departure, Start, departure_from, nearest_second }
import ./trace { Trace }
import ./units { Position }

// A train may arrive this many milliseconds after it's due, and still be on time.
const grace = 30_000

// A leg runs from a departure to the next station's call, and a mark stands in for a stop that was
// missed. The times are on the timetable's clock, unrounded. `booked_off` and `set_off` are at the
// leg's start, and the others at its end.
pub data Leg {
  origin: Text,
  from: Position,
  call: Call,
  booked_off: Booked,
  set_off: Int?,
  due: Booked,
  arrived: Int?,
  due_out: Booked?,
  left: Int?,
  won_by_speeding: Size,
}

pub type Verdict = missed | left_early | behind_time | on_time

pub fn Leg.verdict(self) -> Verdict {
  // To the nearest second, a time is a second short once it's over half a second short.
  spec has_left_early = @left is some(left) and @due_out is some(out) and left < out - 500
  claim (result == :missed) == (@arrived is none)
  claim if @arrived is some(arrived) {
    (result == :left_early) == has_left_early
      and (result == :behind_time) == (not has_left_early and arrived >= @due + 30_500)
  }

  late = @lateness() else return :missed
  if @leaving_early() > 0 { :left_early } else if late > grace { :behind_time } else { :on_time }
}

// How long after it was due the train arrived, as that's judged.
pub fn Leg.lateness(self) -> Int? { nearest_second(try @arrived) - @due }

// How long before it was due out the train left, as that's judged, or 0 if it didn't.
pub fn Leg.leaving_early(self) -> Int {
  (some(due_out), some(left)) = (@due_out, @left) else return 0
  max(due_out - nearest_second(left), 0)
}

// The time that the driver could have spent on the leg, and still have arrived when due.
pub fn Leg.in_hand(self) -> Int {
  claim result
    == if @set_off is some(off) and @arrived is some(arrived) {
      max(@due - arrived - max(@booked_off - off, 0) - @won_by_speeding, 0)
    } else {
      0
    }

  // It never includes what was won by speeding or leaving early. A train that had done neither,
  // and had spent all of it, would still have arrived by when it was due.
  claim result == 0
    or (@set_off is some(off)
      and @arrived is some(arrived)
      and max(off, @booked_off) + (arrived - off) + @won_by_speeding + result <= @due)

  (some(arrived), some(head_start)) = (@arrived, @head_start()) else return 0
  max(@due - arrived - head_start - @won_by_speeding, 0)
}

// How early the train set off on the leg, unrounded.
pub fn Leg.head_start(self) -> Int? { max(@booked_off - try @set_off, 0) }

// The legs that the log finishes, from its first departure on.
pub fn legs_of(
  line: Line,
  timetable: Timetable,
  start: Start,
  trace: Trace,
  review: Review,
) -> List<Leg> {
  require timetable.leg_count() == line.stops.size and review.calls.size == line.stops.size
  claim every leg in result {
    any i in start.leg..line.stops.size {
      leg.call == review.calls[i]
        and trace.first < (leg.call.stand?.at else leg.call.station.mark) <= trace.last()
        and is_timed(leg, i, line, timetable, start, trace, review)
    }
  }

  claim every i in start.leg..line.stops.size {
    call = review.calls[i]
    if trace.first < (call.stand?.at else call.station.mark) <= trace.last() {
      any leg in result { leg.call == call }
    }
  }

  claim every leg in result {
    leg.won_by_speeding == time_won(trace.points, review.ceiling, leg.from, leg.call.place())
  }

  var legs = List<Leg>()
  for i in start.leg..line.stops.size {
    (origin, call) = (line.station(i), review.calls[i])
    if not call.was_reached(trace) { continue }

    set_off = start_of_leg(i, line, review.calls, trace.stands)
    left = departure_from(trace.stands, call.station.mark)
    from = set_off?.at else origin.mark
    legs.push(Leg {
      origin: origin.name,
      from,
      call,
      booked_off: timetable.due_out(i),
      set_off: set_off.map(it => start.clock(timetable, it.time)),
      due: timetable.due(i),
      arrived: call.stand.map(it => start.clock(timetable, it.arrival)),
      due_out: if i + 1 < line.stops.size { timetable.due_out(i + 1) } else { none },
      left: left.map(it => start.clock(timetable, it.time)),
      won_by_speeding: time_won(trace.points, review.ceiling, from, call.place()),
    })
  }

  legs
}

// A leg only starts from the line's origin, or from a call. A train that stood just out of reach of
// a mark may creep within it, and so has a departure there, but it hasn't called.
fn start_of_leg(leg: Size, line: Line, calls: [Call], stands: [Stand]) -> Departure? {
  if leg > 0 and calls[leg - 1].stand is none { return none }
  departure_from(stands, line.station(leg).mark)
}

// The leg has the timetable's times for the `i`th, and the log's as they read on a clock that
// shows the first departure as on time.
spec fn is_timed(
  leg: Leg,
  i: Size,
  line: Line,
  timetable: Timetable,
  start: Start,
  trace: Trace,
  review: Review,
) -> Bool {
  times = timetable.times
  if not (start.leg <= i < line.stops.size and 2 * i + 1 < times.size) { return false }
  offset = times[2 * start.leg] - start.time
  origin = if i == 0 { line.origin.mark } else { line.stops[i - 1].mark }
  has_missed_origin = 0 < i <= review.calls.size and review.calls[i - 1].stand is none
  set_off = if has_missed_origin { none } else { departure_from(trace.stands, origin) }
  leg.booked_off == times[2 * i]
    and leg.due == times[2 * i + 1]
    and leg.due_out == times.get(2 * i + 2)
    and leg.from == (set_off?.at else origin)
    and reads_as(leg.set_off, set_off?.time, offset)
    and reads_as(leg.arrived, leg.call.stand?.arrival, offset)
    and reads_as(leg.left, departure_from(trace.stands, leg.call.station.mark)?.time, offset)
    and (leg.arrived is none) == (leg.call.stand is none)
}

spec fn reads_as(shown: Int?, logged: Time?, offset: Int) -> Bool {
  time = logged else return shown is none
  shown is some(it) and it == time + offset
}
