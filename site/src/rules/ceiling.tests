import ./calls { calls_on }
import ./helpers { stands_at, test_route }
import ./line { Slope }

fn ceiling_with(places: [Position], slopes: [Slope] = []) -> List<Speed> {
  route = test_route(slopes: slopes)
  ceiling_of(route, calls_on(route.line, 0, stands_at(places)))
}

test "the ceiling falls along a braking curve, and rises once the rear is clear" {
  ceiling = ceiling_with([0, 3000])
  expect ceiling[700] == 7200 and ceiling[701] < 7200

  // 125 m from the board, v² = 10² + 2 × 0.5 × 125, so it's 15 m/s.
  expect ceiling[875] == 5400
  expect ceiling[1000] == 3600 and ceiling[1599] == 3600 and ceiling[1600] == 7200
}

test "the curve begins sooner on a fall, and later on a climb" {
  // The brake gives 0.5 ∓ 0.1962 m/s², so 300 m becomes 493.7 or 215.5.
  falling = ceiling_with([], slopes: [Slope { from: 0, to: 4000, grade: -20 }])
  expect falling[506] == 7200 and falling[507] < 7200
  climbing = ceiling_with([], slopes: [Slope { from: 0, to: 4000, grade: 20 }])
  expect climbing[784] == 7200 and climbing[785] < 7200
}

test "a train that has stopped short may leave past the mark" {
  ceiling = ceiling_with([2975])
  expect ceiling[2975] == 1800 and ceiling[2976] == 7200 and ceiling[3000] == 7200
}

test "a train that overruns may not move from the mark until it has stopped" {
  ceiling = ceiling_with([3020])
  expect ceiling[3000] == 0 and ceiling[3020] == 0 and ceiling[3021] == 7200
}

test "the stand that's nearest the mark is the call, and one far from it is none" {
  expect ceiling_with([2950, 2999])[2975] == 1800
  expect ceiling_with([2899])[3000] == 0 and ceiling_with([2900])[3000] == 7200
  expect ceiling_with([])[3000..3101].all(speed => speed == 0) and ceiling_with([])[3101] == 7200
}

test "nothing may pass the last station's mark" {
  ceiling = ceiling_with([3890])
  expect ceiling[3899] == 360 and ceiling[3900..].all(speed => speed == 0)
}
