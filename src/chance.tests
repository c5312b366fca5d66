import ./samples { row }

test "a p-value counts the real map, and each reallocation that ties or beats it" {
  chance = Chance { highest_scores: [1.0, 2.0, 2.0, 3.0] }
  expect chance.p_value(3.5) == 0.2
  expect chance.p_value(3.0) == 0.4
  expect chance.p_value(2.0) == 0.8
  expect chance.p_value(0.5) == 1.0
}

test "a p-value is close to the exact probability" {
  // Five signatures all fall in one or the other of two equal districts once in 16 times.
  region = row([5, 0], [100, 100]).region()
  real_score = score(region, 5, 100) else panic("the district is above average")
  expect Chance(region, 100, 9_999, 1).p_value(real_score).is_near(1.0 / 16.0, 0.008)
}

test "with no signatures or no candidates, every highest score is 0" {
  expect Chance(row([0, 0], [9, 9]).region(), 9, 3, 1).highest_scores == [0.0; 3]
  expect Chance(row([5, 0], [9, 9]).region(), 8, 3, 1).highest_scores == [0.0; 3]
}
