import ../rules/helpers { test_route }
import ../rules/line { BrakeRate, Train }
import ../rules/log_file

fn run_for(edit train: Simulator, route: Route, notch: Notch, seconds: Int) {
  train.set_notch(notch)
  for _ in 0..seconds * 1000 / tick { train.advance(route) }
}

test "full power gives 0.85 m/s² from rest, less the drag" {
  var train = Simulator(0)
  run_for(edit train, test_route(), 4, 10)
  expect train.speed() == 3010 and train.at() == 42
}

test "the log has a sample each second, at each move of the handle, and on each side of the stop" {
  var train = Simulator(0)
  route = test_route()
  run_for(edit train, route, 4, 2)
  train.advance(route)
  train.set_notch(-1)
  run_for(edit train, route, -4, 4)
  expect train.log.map(it => Int(it.time))
    == [0, 1000, 2000, 2100, 3000, 4000, 5000, 5500, 5600, 6000]
  expect train.log[3].notch == -4 and train.log[7].speed > 0 and train.log[8].speed == 0
}

test "a train goes no further than the buffers" {
  var train = Simulator(3900)
  run_for(edit train, test_route(), 4, 30)
  expect train.at() == 4000 and train.is_at_buffers(test_route())
}

// Takes each notch for so many ticks, and goes through them all so many times.
fn nudge(moves: [(Notch, Int)], times: Int, route: Route = test_route()) -> Simulator {
  var train = Simulator(0)
  for _ in 0..times {
    for (notch, ticks) in moves {
      train.set_notch(notch)
      for _ in 0..ticks { train.advance(route) }
    }
  }

  train
}

test "the log of a train that's nudged along for hours opens again" {
  log = nudge([(1, 1), (0, 18)], 6000).log_so_far()
  expect log_file.read(log_file.text_to_save(log, none), 4000) == log
}

// The share of the distance that was really run which the logged speeds account for.
fn share_logged(train: Simulator) -> F64 {
  log = train.log_so_far()
  parts = List.filled_by(
    log.size - 1,
    i => (log[i].speed + log[i + 1].speed) * (log[i + 1].time - log[i].time),
  )
  F64(parts.sum()) / 720_000.0 / train.meters
}

type Ticks = Int where 1 <= it <= 40

// A log is refused under 80%, however many times the same moves are made.
test "however the handle is moved, the logged speeds add up to the distance that was run" (
  moves: List<(Notch, Ticks)>,
  brake: BrakeRate,
) {
  route = test_route(train: Train { length: 100, brake })
  var all: List<(Notch, Int)> = [(1, 1)]
  for (notch, ticks) in moves[..min(moves.size, 30)] { all.push((notch, ticks)) }

  expect 0.8 < share_logged(nudge(all, 1, route: route)) < 1.25
}

test "so do they for the shortest burst of any power, and a stop under any brake or none" {
  route = test_route(train: Train { length: 100, brake: 400 + 50 * each(0..=16) })
  train = nudge([(each(1..=4), 1), (each(-4..=0), 80)], 1, route: route)
  expect train.speed() == 0 and 0.8 < share_logged(train) < 1.25
}
