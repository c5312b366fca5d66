import ./src/samples { Sketch, row }

test "every district's rate is filled in" {
  var rates = [9.0; 3]
  smooth_rates(row([10, 11, 9], [100, 100, 100]).districts(), edit rates)
  expect rates == [0.105, 0.1, 0.1]
}

test "a refused call leaves the rates as they were" {
  var rates = [9.0; 2]
  expect smooth_rates(row([1, -1], [5, 5]).districts(), edit rates) fails :districts(
    :negative_count(1)
  )
  expect smooth_rates(row([1], [5]).districts(), edit rates) fails :wrong_output_size
  expect rates == [9.0, 9.0]
}

test "a problem is described with the districts at fault" {
  expect describe(:districts(:one_way_neighbor(4, 7)))
    == "district 4 lists 7 as a neighbor, but 7 doesn't list 4"
}

const usual = Options { population_limit: 200, reallocations: 19, significance: 0.05, seed: 1 }

test "every district's cluster number is filled in" {
  var numbers = [9; 4]
  clusters = find_clusters(row([1, 40, 40, 1], [100; 4]).districts(), usual, edit numbers)
  expect numbers == [0, 1, 1, 0]
  expect clusters.map(cluster => cluster.p_value) == [0.05]
}

test "a refused call leaves the cluster numbers as they were" {
  (options, problem) = each(
    (Options { ..usual, population_limit: 0 }, Problem.bad_population_limit),
    (Options { ..usual, significance: 0.0 }, Problem.bad_significance),
    (Options { ..usual, significance: 1.5 }, Problem.bad_significance),
    (Options { ..usual, significance: F64.nan() }, Problem.bad_significance),
    (Options { ..usual, reallocations: 18 }, Problem.too_few_reallocations),
    (Options { ..usual, reallocations: -5 }, Problem.too_few_reallocations),
    (Options { ..usual, reallocations: 0, significance: 1.0 }, Problem.too_few_reallocations),
  )

  var numbers = [9; 2]
  expect find_clusters(row([1, 40], [100; 2]).districts(), options, edit numbers) fails problem
  expect find_clusters(row([1], [100]).districts(), usual, edit numbers) fails :wrong_output_size
  expect numbers == [9, 9]
}

// Whether one can walk between any two of the group's districts without leaving it.
fn can_walk_through(districts: Districts, group: [Int]) -> Bool {
  var reached = Set.of(group.first_items(1))
  for _ in group {
    for from in reached.keys() {
      reached.extend(districts.listed_by(from).filter(to => group.has(to)))
    }
  }

  reached.size == group.size
}

test "clusters are connected, within the limit, apart and strong" (
  sketch: Sketch,
  limit: u16,
  seed: u64,
) {
  sample = sketch.sample()
  options = Options { population_limit: Int(limit) + 1, reallocations: 3, significance: 0.5, seed }
  var numbers = List.filled(sample.populations.size, -1)
  clusters = find_clusters(sample.districts(), options, edit numbers)
  expect numbers.all(number => 0 <= number <= clusters.size)

  everyone = List.filled_by(numbers.size, district => district)
  for at, cluster in clusters {
    group = everyone.filter(district => numbers[district] == at + 1)
    people = group.sum(district => sample.populations[district])
    signatures = group.sum(district => sample.signatures[district])
    expect group == cluster.districts.sorted()
    expect can_walk_through(sample.districts(), group)
    expect people == cluster.population and people <= options.population_limit
    expect signatures * sample.populations.sum() > sample.signatures.sum() * people
    expect 0.25 <= cluster.p_value <= 0.5
    expect at == 0 or clusters[at - 1].score >= cluster.score
  }
}
