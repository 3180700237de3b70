import ./fish { Amount, Passage }

// For a target of 100, and an hour of 15 to 25 fish.
fn stake_of(low: Amount, high: Amount, is_complete: Bool) -> Stake {
  figure = Passage { up: 20, down: 0 }.give_or_take(25)
  priority_of(figure, Total { low, high }, 100, is_complete).stake
}

expect stake_of(90, 200, false) == :decisive
expect stake_of(89.99, 200, false) == :contested
expect stake_of(50, 109.99, true) == :decisive
expect stake_of(50, 110, true) == :contested
expect stake_of(50, 109.99, false) == :contested
expect stake_of(50, 99.99, true) == :routine
expect stake_of(114.99, 200, false) == :decisive
expect stake_of(115, 200, false) == :routine

test "a small run near its target comes before a large one that's far off" {
  small = Passage { up: 20, down: 0 }.give_or_take(25)
  large = Passage { up: 2_000, down: 0 }.give_or_take(25)
  near = priority_of(small, Total { low: 80, high: 200 }, 100, false)
  far = priority_of(large, Total { low: 1_500, high: 2_500 }, 50_000, false)
  expect near.stake == far.stake and near.weight > far.weight
}
