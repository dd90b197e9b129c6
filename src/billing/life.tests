const both_limits = Promise { hours: 3000, cycles: 2000, value: 9000 }

fn documented(hours: Hours?, cycles: Cycles?) -> Reading {
  Reading { hours, cycles, is_documented: true }
}

test "which limit comes first depends on how the part is flown" {
  reading = documented(3000, 1000)
  expect reading.life(both_limits, 1.5) == 1500
  expect reading.life(both_limits, 3) == 3000
  expect reading.life(both_limits, 8) == 3000
  expect both_limits.life(1.25) == 2500
  expect both_limits.life(2) == 3000
}

test "a component may have just one limit" {
  expect documented(700.5, none).life(Promise { hours: 3000, value: 1 }, 2) == 700.5
  expect documented(none, 700).life(Promise { cycles: 3000, value: 1 }, 2) == 1400
}

test "a recorded limit counts even if the contract doesn't name it" {
  expect documented(3000, 10).life(Promise { hours: 3000, value: 1 }, 2) == 20
}

test "undocumented life is none" {
  expect Reading { hours: 3000, cycles: 2000 }.life(both_limits, 2) == 0
  expect documented(3000, none).life(both_limits, 2) == 0
  expect documented(none, 2000).life(both_limits, 2) == 0
}

test "a shortfall costs its share of the value, and extra life earns nothing" {
  expect shortfall_charge(9000, 3000, 2000) == 3000
  expect shortfall_charge(9000, 3000, 0) == 9000
  expect shortfall_charge(100, 3, 1) == 66.66
  expect shortfall_charge(9000, 3000, 3000) == 0
  expect shortfall_charge(9000, 3000, 5000) == 0
  expect shortfall_charge(9000, 0, 0) == 0
}

test "the largest figures don't overflow" {
  most = Money.units(Int.max_value())
  promised = Promise { cycles: 1_000_000_000, value: most }.life(1_000_000)
  expect shortfall_charge(most, promised, 0) == most
}
