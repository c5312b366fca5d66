import ./src/samples { row }

test "every district's rate is filled in" {
  var rates = [9.0; 3]
  smooth_rates(row([10, 11, 9], [100, 100, 100]).districts(), edit rates)
  expect rates == [0.105, 0.1, 0.1]
}

test "a refused call leaves the rates as they were" {
  var rates = [9.0; 2]
  expect smooth_rates(row([1, -1], [5, 5]).districts(), edit rates) fails :districts(
    :negative_count(1)
  )
  expect smooth_rates(row([1], [5]).districts(), edit rates) fails :wrong_output_size
  expect rates == [9.0, 9.0]
}

test "a problem is described with the districts at fault" {
  expect describe(:districts(:one_way_neighbor(4, 7)))
    == "district 4 lists 7 as a neighbor, but 7 doesn't list 4"
}
