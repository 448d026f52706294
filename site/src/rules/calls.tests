import ./helpers { test_route }

// Where the train called at Halt, whose mark is at 3000 m, and the last meter that Halt binds it.
fn halt_after(rests: [Position]) -> (Int?, Int) {
  call = calls_on(test_route().line, rests)[0]
  (call.overrun(), call.binds_until)
}

test "a rest up to 100 m either side of the mark is a call" {
  expect halt_after([2900]) == (-100, 2900) and halt_after([3100]) == (100, 3100)
  expect halt_after([2899]).0 is none and halt_after([3101]).0 is none
}

test "of several rests the nearest is the call, and of two as near the first" {
  expect halt_after([0, 2950, 2998, 3040]) == (-2, 2998)
  expect halt_after([2950, 3020]) == (20, 3020)
  expect halt_after([2990, 3010]) == (-10, 2990)
}
