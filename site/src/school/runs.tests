import ../rules/review { Review }
import ../rules/trace { Trace }

fn review_of(index: Int) -> Review {
  Review(Route(moor_line, school_train), Trace(sample_runs()[index].samples))
}

test "the hasty trainee makes each kind of mistake" {
  review = review_of(0)
  expect review.spells.map(spell => Int(spell.stretch.start))
    == [725, 5258, 6180, 8031, 10_735, 13_351]
  expect review.applications.count(it => it.verdict() == :late) == 3
  expect review.rises.filter_map(it => it.meters_early()) == [135, 80]
  expect review.calls.filter_map(it => it.overrun()) == [-1, 30, -2]
}

test "the timid trainee never speeds, and mostly brakes early" {
  review = review_of(1)
  expect review.spells.is_empty()
  expect review.applications.count(it => it.verdict() == :early) == 5
}

test "the instructor makes no mistakes" {
  review = review_of(2)
  expect review.spells.is_empty()
  expect review.applications.all(it => it.verdict() is :good | :holding)
  expect review.rises.all(it => it.early_at is none)
  expect review.calls.filter_map(it => it.overrun()) == [0, 0, 0]
}

test "none of the sample drivers brakes too lightly" {
  expect review_of(each(0..3)).applications.all(it => it.verdict() != :too_light)
}

// The rules work by the meter in whole numbers, and this model by the clock.
test "a full brake from the last braking point meets the limit at the foot of the fall" {
  for application in review_of(0).applications.filter(it => it.target.at == 11_400) {
    var at = F64(application.braking_point), speed = F64(application.speed) / 360.0
    while at < 11_400.0 {
      front = at.to_int_clamped()
      grade = F64(range_of(front - 160, front).sum(meter => Int(moor_line.grade_at(meter)))) / 160.0
      speed -= (0.7 + 9.81 * grade / 1000.0) * 0.01
      at += speed * 0.01
    }

    expect 69.7 < speed * 3.6 < 70.05
  }
}

fn range_of(from: Int, to: Int) -> List<Int> { List.filled_by(to - from, i => from + i) }
