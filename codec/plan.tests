const distances: List<Distance> = [1, 2, 24, 288, 1440]

// Plans a read from trimmed blocks that use these places in `distances`.
fn planned(predictors: [u8], from: Size, to: Size) -> Plan {
  var plan = Plan.new()
  plan.make(predictors.map(predictor => 2 * predictor + 1), distances, from, to)
  plan
}

fn Plan.needed(self) -> List<Int> {
  List.filled_by(@last + 1, number => number).filter(number => @needs(number))
}

test "blocks that look only at their tails need no others" {
  plan = planned([0, 0, 1, 0, 1], 800, 1100)
  expect plan.needed() == [3, 4]
  expect plan.first() == 3 and plan.reach == 0
}

test "an hour of a daily cycle needs only that hour of each day" {
  plan = planned(List.filled(6, u8(0)) + List.filled(14, u8(4)), 4500, 4560)
  expect plan.needed() == [0, 6, 11, 12, 17]
  expect plan.reach == 1440
}

test "a prediction from before the restart point starts the window there" {
  plan = planned([0, 0, 0, 4], 800, 810)
  expect plan.needed() == [3]
  expect plan.first() == 0
}

test "every value that a read depends on is in a block that's needed" (
  picks: [u8; 12],
  a: u16,
  b: u8,
) {
  predictors = picks.map(pick => pick % 5)
  from = Int(a) % (11 * block_size)
  plan = planned(predictors, from, from + b + 1)
  for wanted in from..=from + b {
    var at = wanted
    while at >= 0 {
      expect plan.needs(at / block_size)
      distance = distances[predictors[at / block_size]]
      if distance <= 2 { break }
      expect distance <= plan.reach
      at -= distance
    }

    expect plan.first() <= max(at, 0) / block_size
  }
}
