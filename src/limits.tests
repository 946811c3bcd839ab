const triangle: List<Limit> = [
  Limit { from: 0, to: 1, most: 5 },
  Limit { from: 1, to: 2, most: -2 },
  Limit { from: 2, to: 0, most: -4 },
  Limit { from: 2, to: 0, most: -3 },
]

test "only a closed loop that loses a day is a contradiction" {
  expect is_impossible_loop(triangle, [0, 1, 2])
  expect not is_impossible_loop(triangle, [0, 1, 3])
  expect not is_impossible_loop(triangle, [1, 2])
  expect not is_impossible_loop(triangle, [1, 0, 2])
  expect not is_impossible_loop(triangle, [0, 1, 4])
  expect not is_impossible_loop(triangle, [])
}
