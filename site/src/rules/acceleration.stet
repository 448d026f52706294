// Whether the driver waited for the rear of the train before accelerating into a higher limit.
import ./limits { limit_rises_at }
import ./route { Route }
import ./trace { Point, Trace }
import ./units { Position, Speed }

// A rise in the limit. The front leaves `limit` at `board`, and the rear at `clear`. `early_at` is
// the first position between them at which the train was gaining speed under power above that
// limit.
pub data Rise { limit: Speed, board: Position, clear: Int, early_at: Position? }

// How much of the train was still in the lower limit when the power was taken early.
pub fn Rise.meters_early(self) -> Int? { @clear - try @early_at }

// One for each rise in the whole train's limit whose board it was across at any point of the run.
pub fn rises_of(route: Route, trace: Trace) -> List<Rise> {
  claim are_rises_of(result, route, trace)

  // Early power is never missed, wherever the log begins or ends.
  claim every clear in 1..route.limits.size {
    every at in clear - route.train.length..clear {
      if limit_rises_at(route.limits, clear)
          and gains_above(route.limits[clear - 1], trace.points, at) {
        any it in result { it.clear == clear and it.early_at is not none }
      }
    }
  }

  (limits, length) = (route.limits, route.train.length)
  var found = List<Rise>()
  for clear in trace.first + 1..min(trace.points.size + length, limits.size) {
    if limits[clear] > limits[clear - 1] {
      found.push(rise_of(limits[clear - 1], clear - length, length, trace.points))
    }
  }

  found
}

// They're in order, so none is listed twice.
pub spec fn are_rises_of(found: [Rise], route: Route, trace: Trace) -> Bool {
  (every i in 1..found.size { found[i - 1].clear < found[i].clear })
    and (every clear in 0..route.limits.size {
      if crosses_a_rise(route, trace, clear) {
        any it in found { it.clear == clear }
      }
    })
    and every it in found {
      crosses_a_rise(route, trace, it.clear)
        and it.limit == route.limits[it.clear - 1]
        and is_judged(it, route.train.length, trace.points)
    }
}

// The limit rises at `clear`. The front got to that board, and the rear hadn't before the run
// began.
spec fn crosses_a_rise(route: Route, trace: Trace, clear: Int) -> Bool {
  limit_rises_at(route.limits, clear)
    and trace.first < clear
    and clear - route.train.length < trace.points.size
}

spec fn is_judged(rise: Rise, length: Int, points: [Point]) -> Bool {
  Rise { limit, board, clear, early_at } = rise

  // A driver is only blamed for powering above the limit with the rear still in it.
  if early_at is some(at) and not (board <= at < clear and gains_above(limit, points, at)) {
    return false
  }

  // And one who did so is always found, at the first meter that they did.
  clear == board + length and every at in board..clear {
    if gains_above(limit, points, at) { early_at is some(first) and first <= at }
  }
}

spec fn gains_above(limit: Int, points: [Point], at: Int) -> Bool {
  0 < at < points.size
    and points[at - 1].notch > 0
    and points[at].speed > max(points[at - 1].speed, limit)
}

fn rise_of(limit: Speed, board: Position, length: Position, points: [Point]) -> Rise {
  require board > 0 and points.size <= 100_001
  claim result.limit == limit and result.board == board and is_judged(result, length, points)

  clear = board + length
  for at in board..min(clear, points.size) {
    (before, here) = (points[at - 1], points[at])
    if before.notch > 0 and here.speed > before.speed and here.speed > limit {
      return Rise { limit, board, clear, early_at: at }
    }
  }

  Rise { limit, board, clear, early_at: none }
}
