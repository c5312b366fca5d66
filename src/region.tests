import ./samples { Sample, Sketch, row }

fn three_with(neighbor_starts: [Int], neighbors: [Int]) -> Sample {
  Sample { signatures: [1, 2, 3], populations: [10, 20, 30], neighbor_starts, neighbors }
}

test "a region has the caller's counts, their totals and the neighbors" {
  region = three_with([0, 1, 3, 4], [1, 0, 2, 1]).region()
  expect region.signatures == [1, 2, 3] and region.total_signatures == 6
  expect region.populations == [10, 20, 30] and region.total_population == 60
  expect region.neighbors == [[1], [0, 2], [1]]
}

test "a map may have no districts" { expect row([], []).region().size() == 0 }

test "order, repeats and a district that lists itself make no difference" {
  region = three_with([0, 2, 6, 7], [1, 0, 2, 0, 1, 2, 1]).region()
  expect region.neighbors == [[1], [0, 2], [1]]
}

test "every valid map is accepted, with just the borders that it lists" (sketch: Sketch) {
  sample = sketch.sample()
  for district, neighbors in sample.region().neighbors {
    listed = sample.districts().listed_by(district)
    everyone = List.filled_by(sample.populations.size, other => other)
    expect neighbors == everyone.filter(other => other != district and listed.has(other))
  }
}

test "arrays of different lengths are refused" {
  expect row([1], [10, 20]).region() fails :sizes_differ
}

test "starts that don't divide the neighbors into lists are refused" {
  starts = each<List<Int>>(
    [],
    [0, 1, 4],
    [0, 1, 3, 4, 4],
    [1, 1, 3, 4],
    [0, 3, 1, 4],
    [0, 1, 3, 3],
    [0, 9, 9, 4],
    [0, -1, 3, 4],
  )
  expect three_with(starts, [1, 0, 2, 1]).region() fails :bad_neighbor_starts
}

test "a negative count is refused" {
  expect row([1, -1], [10, 20]).region() fails :negative_count(1)
  expect row([0, 1], [Int.min_value(), 20]).region() fails :negative_count(0)
}

test "totals are accepted up to the limit" {
  expect row([max_total - 1, 1], [1, max_total - 1]).region().total_population == max_total
  expect row([max_total, 1], [1, 1]).region() fails :total_too_large
  expect row([0, 0], [1, Int.max_value()]).region() fails :total_too_large
}

test "signatures may outnumber people, unless there are no people" {
  expect row([5, 0], [2, 0]).region().total_signatures == 5
  expect row([5, 1], [2, 0]).region() fails :signatures_without_people(1)
}

test "a neighbor that doesn't exist is refused" {
  expect three_with([0, 0, 1, 1], [3]).region() fails :unknown_neighbor(1, 3)
  expect three_with([0, 0, 1, 1], [-1]).region() fails :unknown_neighbor(1, -1)
}

test "a border that only one side lists is refused" {
  expect three_with([0, 1, 3, 3], [1, 0, 2]).region() fails :one_way_neighbor(1, 2)
  expect three_with([0, 1, 2, 3], [1, 2, 1]).region() fails :one_way_neighbor(0, 1)
}

test "no arrays cause a panic" (sample: Sample) {
  _ = sample.region() catch _ { return }
}

fn two_towns_with(usual: [Int]) -> Region {
  row([9, 0, 1], [1_000, 0, 3_000]).with_usual(usual).region()
}

test "the populations stand in for usual signatures that aren't given" {
  region = two_towns_with([])
  expect region.usual == [1_000, 0, 3_000] and region.total_usual == 4_000
}

test "a usual of 0 counts as 1 where there are people" {
  region = two_towns_with([0, 0, 5])
  expect region.usual == [1, 0, 5] and region.total_usual == 6
}

test "each fault in the usual signatures has its own reason" {
  expect two_towns_with(each<List<Int>>([5], [5, 5], [5, 0, 5, 0])) fails :wrong_usual_size
  expect two_towns_with([5, 0, each(-1, Int.min_value())]) fails :negative_usual(2)
  expect two_towns_with([0, -1, 0]) fails :negative_usual(1)
  expect two_towns_with([5, 1, 5]) fails :usual_without_people(1)
  expect two_towns_with([0, 0, 0]) fails :usual_all_zero
}

test "usual signatures are accepted up to the limit, which counts the 1s" {
  expect two_towns_with([max_total - 1, 0, 0]).total_usual == max_total
  expect two_towns_with([max_total, 0, 0]) fails :usual_too_large
  expect two_towns_with([0, 0, each(max_total, Int.max_value())]) fails :usual_too_large
}

test "a map with no people may have usual signatures, but only zeros" {
  expect row([0, 0], [0, 0]).with_usual([0, 0]).region().total_usual == 0
  expect row([0, 0], [0, 0]).with_usual([0, 1]).region() fails :usual_without_people(1)
  expect row([], []).with_usual([0]).region() fails :wrong_usual_size
}
