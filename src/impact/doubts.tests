test "a landmark drops just the events whose pairs it all rules out" {
  crossing = Chains { backward: [0, 0, 0], forward: [0, 0, 0] }
  var doubt = Doubt { story: 0, firsts: [0, 1, 2], seconds: [0, 1, 2] }
  doubt.trim(Chains { backward: [-2, -1, none], forward: [0, 1, 2] }, crossing)
  expect doubt.firsts == [1, 2] and doubt.seconds == [0, 1, 2]

  doubt.trim(Chains { backward: [none, 3, 4], forward: [none, -4, -3] }, crossing)
  expect doubt.firsts == [1, 2] and doubt.seconds == [0, 2]

  doubt.trim(crossing, crossing)
  expect doubt.pair_count() == 0
}
