import ../rules/helpers { test_route }
import ../rules/log_file

fn run_for(edit train: Simulator, route: Route, notch: Notch, seconds: Int) {
  train.set_notch(notch)
  for _ in 0..seconds * 1000 / tick { train.advance(route) }
}

test "full power gives 0.85 m/s² from rest, less the drag" {
  var train = Simulator(0)
  run_for(edit train, test_route(), 4, 10)
  expect train.speed() == 3010 and train.at() == 42
}

test "the log has a sample each second, at each move of the handle, and at the stop" {
  var train = Simulator(0)
  route = test_route()
  run_for(edit train, route, 4, 2)
  train.advance(route)
  train.set_notch(-1)
  run_for(edit train, route, -4, 4)
  expect train.log.map(it => Int(it.time)) == [0, 1000, 2000, 2100, 3000, 4000, 5000, 5600, 6000]
  expect train.log[3].notch == -4 and train.log[7].speed == 0
}

test "a train goes no further than the buffers" {
  var train = Simulator(3900)
  run_for(edit train, test_route(), 4, 30)
  expect train.at() == 4000 and train.is_at_buffers(test_route())
}

// Takes each notch for so many ticks, and goes through them all so many times.
fn nudge(moves: [(Notch, Int)], times: Int, route: Route = test_route()) -> Simulator {
  var train = Simulator(0)
  for _ in 0..times {
    for (notch, ticks) in moves {
      train.set_notch(notch)
      for _ in 0..ticks { train.advance(route) }
    }
  }

  train
}

test "the log of a train that's nudged along for hours opens again" {
  log = nudge([(1, 1), (0, 18)], 6000).log_so_far()
  expect log_file.read(log_file.write(log), 4000) == log
}
