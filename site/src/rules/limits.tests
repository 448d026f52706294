const zones: List<Zone> = [
  Zone { from: 0, to: 1000, limit: 9000 },
  Zone { from: 1000, to: 1200, limit: 4000 },
  Zone { from: 1200, to: 1250, limit: 10_000 },
  Zone { from: 1250, to: 3000, limit: 7000 },
]

test "a lower limit applies as the front reaches it" {
  expect limit_for(zones, 999, 150) == 9000
  expect limit_for(zones, 1000, 150) == 4000
}

test "a higher limit waits for the rear" {
  expect limit_for(zones, 1200, 0) == 10_000
  expect limit_for(zones, 1219, 20) == 4000
  expect limit_for(zones, 1220, 20) == 10_000
}

test "a zone that's shorter than the train never raises the limit" {
  expect limit_for(zones, 1349, 150) == 4000
  expect limit_for(zones, 1350, 150) == 7000
}
