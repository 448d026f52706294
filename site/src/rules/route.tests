import ./helpers { test_route }
import ./line { Slope }

test "the limit in force follows the front down and the rear up" {
  route = test_route()
  expect [999, 1000, 1599, 1600].map(at => route.limits[at]) == [7200, 3600, 3600, 7200]
  expect route.posted_limit(1499) == 3600 and route.posted_limit(1500) == 7200
}

test "a fall weakens the brake as more of the train comes onto it" {
  route = test_route(slopes: [Slope { from: 500, to: 900, grade: -20 }])
  expect route.heights[900] == -8000

  // 0.5 m/s² on the level, less 9.81 × 0.02 with all of the train on the fall, or half of that.
  expect route.braking[500] == 129_600
  expect route.braking[550] == 104_172
  expect route.braking[600] == 78_744
  expect route.braking[1000] == 129_600
}

test "the weakest brake still holds on the steepest fall" {
  slopes = [Slope { from: 0, to: 4000, grade: -40 }]
  expect test_route(slopes: slopes, train: Train { length: 20, brake: 400 }).braking[500] == 1969
}
