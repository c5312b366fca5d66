import random
import ./src/plain { has_plain_excess, plain_chains, plain_groups, plain_scores, plain_touch }
import ./src/reallocation { reallocate }
import ./src/samples { Sample, Sketch, grid, row }

test "every district's rate is filled in" {
  var rates = [9.0; 3]
  smooth_rates(row([10, 11, 9], [100, 100, 100]).districts(), edit rates)
  expect rates == [0.105, 0.1, 0.1]
}

test "a refused call leaves the rates as they were" {
  var rates = [9.0; 2]
  expect smooth_rates(row([1, -1], [5, 5]).districts(), edit rates) fails :districts(
    :negative_count(1)
  )
  expect smooth_rates(row([1], [5]).districts(), edit rates) fails :wrong_output_size
  expect rates == [9.0, 9.0]
}

test "a problem is described with the districts at fault" {
  expect describe(:districts(:one_way_neighbor(4, 7)))
    == "district 4 lists 7 as a neighbor, but 7 doesn't list 4"
}

const usual = Options { population_limit: 200, reallocations: 19, significance: 0.05, seed: 1 }

test "every district's cluster number is filled in" {
  var numbers = [9; 4]
  clusters = find_clusters(row([1, 40, 40, 1], [100; 4]).districts(), usual, edit numbers)
  expect numbers == [0, 1, 1, 0]
  expect clusters.map(cluster => cluster.p_value) == [0.05]
}

test "a refused call leaves the cluster numbers as they were" {
  (options, problem) = each(
    (Options { ..usual, population_limit: 0 }, Problem.bad_population_limit),
    (Options { ..usual, significance: 0.0 }, Problem.bad_significance),
    (Options { ..usual, significance: 1.5 }, Problem.bad_significance),
    (Options { ..usual, significance: F64.nan() }, Problem.bad_significance),
    (Options { ..usual, reallocations: 18 }, Problem.too_few_reallocations),
    (Options { ..usual, reallocations: -5 }, Problem.too_few_reallocations),
    (Options { ..usual, reallocations: 0, significance: 1.0 }, Problem.too_few_reallocations),
    (Options { ..usual, least_excess: Int.min_value() }, Problem.bad_least_excess),
    (Options { ..usual, least_excess: Int.max_value() }, Problem.bad_least_excess),
  )

  var numbers = [9; 2]
  expect find_clusters(row([1, 40], [100; 2]).districts(), options, edit numbers) fails problem
  expect find_clusters(row([1], [100]).districts(), usual, edit numbers) fails :wrong_output_size
  expect numbers == [9, 9]
}

// Scans as the petitions office does, and returns the cluster numbers and the clusters.
fn office_scan(
  sample: Sample,
  population_limit: Int,
  least_excess: Int = 0,
  join_touching: Bool = false,
) -> (List<Int>, List<Cluster>) {
  options = Options {
    population_limit,
    reallocations: 999,
    significance: 0.01,
    seed: 1,
    least_excess,
  }

  var numbers = List.filled(sample.populations.size, -1)
  clusters = find_clusters(sample.districts(), options, edit numbers, sample.usual, join_touching)
  (numbers, clusters)
}

fn scores(clusters: [Cluster]) -> List<Text> { clusters.map(cluster => cluster.score.to_fixed(2)) }

test "a town stands apart from a hamlet on the far side of a moor" {
  sample = row([90, 0, 0, 0, 2, 10, 10], [1_000, 0, 0, 0, 5, 1_000, 1_000])
  (numbers, clusters) = office_scan(sample, 1_500)
  expect numbers == [1, 0, 0, 0, 0, 0, 0]
  expect (clusters[0].population, clusters[0].signatures) == (1_000, 90)
  expect scores(clusters) == ["52.44"]
}

fn towns_two_apart() -> Sample {
  row([90, 0, 0, 80, 10, 10], [1_000, 0, 0, 1_000, 1_000, 1_000])
}

test "two empty districts keep two towns apart" {
  (numbers, clusters) = office_scan(towns_two_apart(), 2_000)
  expect numbers == [1, 0, 0, 2, 0, 0]
  expect scores(clusters) == ["22.10", "13.23"]
}

fn towns_one_apart() -> Sample { row([90, 0, 80, 10, 10], [1_000, 0, 1_000, 1_000, 1_000]) }

test "a cluster may cross one empty district" {
  (numbers, clusters) = office_scan(towns_one_apart(), 2_000)
  expect numbers == [1, 1, 1, 0, 0]
  expect scores(clusters) == ["67.76"]
}

test "a border between two empty districts still has to be listed by both" {
  sample = Sample {
    ..towns_two_apart(),
    neighbor_starts: [0, 1, 3, 4, 6, 8, 9],
    neighbors: [1, 0, 2, 3, 2, 4, 3, 5, 4],
  }

  expect office_scan(sample, 2_000) fails :districts(:one_way_neighbor(1, 2))
}

test "a limit that nobody fits is refused, however many signed" {
  sample = row(each([90, 80, 10, 10], [0; 4]), [1_000; 4])
  options = Options {
    population_limit: each(50, 999),
    reallocations: 999,
    significance: 0.01,
    seed: 1,
  }

  var numbers = [9; 4]
  expect find_clusters(sample.districts(), options, edit numbers) fails :nobody_fits
  expect numbers == [9; 4]
}

test "a limit that only an empty district fits is refused" {
  expect office_scan(towns_one_apart(), 50) fails :nobody_fits
}

test "any other reason to refuse comes before a limit that nobody fits" {
  tight = Options { ..usual, population_limit: 50 }
  (signatures, options, problem) = each(
    ([1, -1], tight, Problem.districts(:negative_count(1))),
    ([1, 40], Options { ..tight, population_limit: 0 }, Problem.bad_population_limit),
    ([1, 40], Options { ..tight, significance: 0.0 }, Problem.bad_significance),
    ([1, 40], Options { ..tight, reallocations: 18 }, Problem.too_few_reallocations),
    ([1, 40], Options { ..tight, least_excess: -1 }, Problem.bad_least_excess),
  )

  var numbers = [9; 2]
  expect find_clusters(row(signatures, [100; 2]).districts(), options, edit numbers) fails problem
  expect find_clusters(row([1], [100]).districts(), tight, edit numbers) fails :wrong_output_size
  expect office_scan(row([1], [100]).with_usual([0]), 50) fails :districts(:usual_all_zero)
}

test "a limit that a district just fits is accepted" {
  expect office_scan(row([90, 80, 10, 10], [1_000; 4]), 1_000).0 == [1, 2, 0, 0]
}

test "a map with no people has no clusters, and isn't refused" {
  expect office_scan(row([0, 0], [0, 0]), 50) == ([0, 0], [])
  expect office_scan(row([], []), 50) == ([], [])
}

test "a district over the limit is never reported, and the others are scanned" {
  expect office_scan(row([900, 10, 10], [5_000, 1_000, 1_000]), 1_000) == ([0, 0, 0], [])
}

test "a city that signs everything isn't a cluster, and a village that seldom signs can be" {
  sample = row([200, 200, 60, 20], [1_000; 4])
  (by_people, city) = office_scan(each(sample, sample.with_usual([1_000; 4])), 2_000)
  expect by_people == [1, 1, 0, 0] and scores(city) == ["116.44"]

  (by_usual, village) = office_scan(sample.with_usual([1_000, 1_000, 100, 100]), 2_000)
  expect by_usual == [0, 0, 1, 0] and scores(village) == ["24.15"]
  expect (village[0].population, village[0].signatures) == (1_000, 60)
  expect village[0].expected_signatures.to_fixed(2) == "21.82"

  expect office_scan(sample.with_usual([2_000, 2_000, 600, 200]), 2_000) == ([0; 4], [])
}

test "the limit goes by people, whatever the usual signatures" {
  sample = row([50, 40, 100, 100], [1_000; 4]).with_usual([10, 10, 5_000, 5_000])
  (apart, two) = office_scan(sample, 1_000)
  expect apart == [1, 2, 0, 0] and scores(two) == ["212.42", "160.29"]

  (together, one) = office_scan(sample, 2_000)
  expect together == [1, 1, 0, 0] and scores(one) == ["380.28"]
  expect office_scan(sample, 999) fails :nobody_fits
}

test "a district with people and a usual of 0 counts as having 1" {
  options = Options { population_limit: 1_000, reallocations: 99_999, significance: 1.0, seed: 1 }
  var numbers = [9; 2]
  clusters = find_clusters(row([2, 2], [1_000; 2]).districts(), options, edit numbers, [0, 3])
  expect numbers == [1, 0] and clusters.size == 1
  expect clusters[0].expected_signatures == 1.0 and clusters[0].score.to_fixed(3) == "0.575"
  expect clusters[0].p_value.is_near(0.578, 0.01)

  // So it has exactly twice what's expected.
  doubled = Options { ..options, least_excess: 100 }
  expect find_clusters(row([2, 2], [1_000; 2]).districts(), doubled, edit numbers, [0, 3])
    == clusters
  expect numbers == [1, 0]
}

test "districts with people and a usual of 0 aren't empty land" {
  sample = row([90, 0, 0, 80, 10], [1_000, 5, 5, 1_000, 1_000]).with_usual([100, 0, 0, 100, 900])
  expect office_scan(sample, 2_010).0 == [1, 1, 1, 1, 0]
}

fn towns_beside_a_park() -> Sample { row([9, 0, 1], [1_000, 0, 1_000]) }

test "usual signatures are accepted up to their limit" {
  expect office_scan(towns_beside_a_park().with_usual([5, 0, 5]), 1_000).0 == [0, 0, 0]
  expect office_scan(towns_beside_a_park().with_usual([999_999_999_999, 0, 0]), 1_000).0
    == [0, 0, 1]
}

test "bad usual signatures are refused, and leave the cluster numbers as they were" {
  (given, problem) = each<(List<Int>, DistrictsProblem)>(
    ([5, 5], :wrong_usual_size),
    ([-1, 0, 5], :negative_usual(0)),
    ([5, 1, 5], :usual_without_people(1)),
    ([0, 0, 0], :usual_all_zero),
    ([1_000_000_000_000, 0, 0], :usual_too_large),
  )

  options = Options { population_limit: 1_000, reallocations: 999, significance: 0.01, seed: 1 }
  var numbers = [9; 3]
  expect find_clusters(
    towns_beside_a_park().districts(),
    options,
    edit numbers,
    given,
  ) fails Problem.districts(problem)
  expect numbers == [9; 3]
}

test "the sharp core of a broad, mild area is reported in its place" {
  sample = row([400, 260, 260, 260, 105, 105, 105, 105], [1_000; 8])
  (least_excess, size, score) = each((0, 4, "187.99"), (50, 3, "131.00"), (100, 1, "92.28"))
  (numbers, clusters) = office_scan(sample, 4_000, least_excess)
  expect numbers == List.filled_by(8, district => Int(district < size))
  expect scores(clusters) == [score]
  expect office_scan(sample, 4_000, least_excess: 101) == ([0; 8], [])
}

test "growth goes on past a candidate that falls short, and that one hides no other" {
  sample = row([400, 200, 390, 70, 70, 70], [1_000; 6])
  (together, one) = office_scan(sample, 3_000, least_excess: 60)
  expect together == [1, 1, 1, 0, 0, 0] and scores(one) == ["275.30"]

  (apart, two) = office_scan(sample, 3_000, least_excess: 75)
  expect apart == [1, 0, 2, 0, 0, 0] and scores(two) == ["98.74", "89.77"]
}

test "exactly the least excess is enough, and a signature less isn't" {
  sample = row([3_300, 2_700], [1_000; 2])
  (numbers, clusters) = office_scan(sample, 1_000, least_excess: 10)
  expect numbers == [1, 0] and scores(clusters) == ["30.05"]
  expect office_scan(sample, 1_000, least_excess: 11) == ([0, 0], [])
  expect office_scan(row([3_299, 2_701], [1_000; 2]), 1_000, least_excess: 10) == ([0, 0], [])
}

test "the least excess is over what the usual signatures expect" {
  sample = row([300, 300, 80, 20, 100, 100], [1_000; 6]).with_usual([200, 200, 20, 80, 250, 250])
  expect office_scan(sample, 3_000).0 == [1, 1, 1, 0, 0, 0]

  (wide, pair) = office_scan(sample, 3_000, least_excess: 90)
  expect wide == [0, 1, 1, 0, 0, 0] and pair[0].expected_signatures == 198.0

  (narrow, core) = office_scan(sample, 3_000, least_excess: 100)
  expect narrow == [0, 0, 1, 0, 0, 0] and core[0].expected_signatures == 18.0
}

test "a least excess is accepted from 0 to 1,000,000" {
  expect office_scan(towns_beside_a_park(), 1_000, least_excess: 1_000_000) == ([0; 3], [])

  options = Options {
    population_limit: 1_000,
    reallocations: 999,
    significance: 0.01,
    seed: 1,
    least_excess: each(-1, 1_000_001),
  }

  var numbers = [9; 3]
  expect find_clusters(
    towns_beside_a_park().districts(),
    options,
    edit numbers,
  ) fails :bad_least_excess
  expect numbers == [9; 3]
}

test "asking for more doesn't make a group look less like chance" {
  // Chance often gives a large district a higher score than the hamlet's, but never its excess.
  sample = row([3, 333, 332, 332], [1, 333, 333, 333])
  options = Options { population_limit: 333, reallocations: 999, significance: 1.0, seed: 1 }
  var numbers = [9; 4]
  hamlet = find_clusters(sample.districts(), options, edit numbers)[0]
  expect hamlet.districts == [0] and hamlet.p_value > 0.15

  choosy = Options { ..options, least_excess: each(50, 200) }
  expect find_clusters(sample.districts(), choosy, edit numbers) == [hamlet]
}

// A cluster's population, signatures, expected signatures and score.
fn figures(cluster: Cluster) -> (Int, Int, Text, Text) {
  (
    cluster.population,
    cluster.signatures,
    cluster.expected_signatures.to_fixed(2),
    cluster.score.to_fixed(2),
  )
}

test "parts that touch are one cluster, with the score and p-value of the stronger" {
  sample = row([1_000, 210, 20, 20, 20, 20, 20, 20], [1_000; 8])
  (apart, parts) = office_scan(sample, 20_000)
  expect apart == [1, 2, 0, 0, 0, 0, 0, 0] and scores(parts) == ["1378.36", "6.14"]
  expect parts.map(each => each.p_value) == [0.001, 0.007]

  (together, joined) = office_scan(sample, 20_000, join_touching: true)
  expect together == [1, 1, 0, 0, 0, 0, 0, 0]
  expect joined.map(figures) == [(2_000, 1_210, "332.50", "1378.36")]
  expect joined[0].p_value == 0.001
}

test "a part that touches no other changes only its number" {
  sample = row([1_000, 270, 20, 20, 20, 20, 20, 20, 20, 250], [1_000; 10])
  (apart, parts) = office_scan(sample, 20_000)
  expect apart == [1, 2, 0, 0, 0, 0, 0, 0, 0, 3]

  (together, joined) = office_scan(sample, 20_000, join_touching: true)
  expect together == [1, 1, 0, 0, 0, 0, 0, 0, 0, 2]
  expect figures(joined[1]) == (1_000, 250, "166.00", "20.78") and joined[1] == parts[2]
}

test "joined clusters come in the order of their strongest parts" {
  sample = row([1_000, 270, 20, 20, 20, 20, 20, 20, 20, 350], [1_000; 10])
  expect office_scan(sample, 20_000).0 == [1, 3, 0, 0, 0, 0, 0, 0, 0, 2]
  expect office_scan(sample, 20_000, join_touching: true).0 == [1, 1, 0, 0, 0, 0, 0, 0, 0, 2]
}

test "a weak part links two stronger ones" {
  sample =
    row([300, 1_000, 200, 50, 50, 50], [1_000; 6]).with_usual([10, 3_000, 10, 2_000, 2_000, 2_000])
  expect office_scan(sample, 20_000).0 == [1, 3, 2, 0, 0, 0]

  (together, joined) = office_scan(sample, 20_000, join_touching: true)
  expect together == [1, 1, 1, 0, 0, 0]
  expect joined.map(figures) == [(3_000, 1_500, "552.44", "1260.55")]
}

test "each district of a joined cluster but the first borders an earlier one" {
  sample =
    row([900, 400, 1_000, 50, 50, 50], [1_000; 6]).with_usual([10, 600, 2_900, 2_000, 2_000, 2_000])
  (apart, parts) = office_scan(sample, 20_000)
  expect apart == [1, 2, 2, 0, 0, 0] and parts[1].districts == [2, 1]

  (_, joined) = office_scan(sample, 20_000, join_touching: true)
  expect joined.map(figures) == [(3_000, 2_300, "904.26", "4562.45")]
  expect joined[0].districts == [0, 1, 2]
}

fn rail_line() -> Sample {
  grid([50, 50, 50, 50, 50, 400, 300, 380, 350, 320, 50, 50, 50, 50, 50], [1_000; 15], 5)
}

test "a long, thin area is one cluster" {
  expect office_scan(rail_line(), 20_000, least_excess: 100).0
    == [0, 0, 0, 0, 0, 1, 5, 2, 3, 4, 0, 0, 0, 0, 0]

  (together, joined) = office_scan(rail_line(), 20_000, least_excess: 100, join_touching: true)
  expect together == [0, 0, 0, 0, 0, 1, 1, 1, 1, 1, 0, 0, 0, 0, 0]
  expect joined.map(figures) == [(5_000, 1_750, "750.00", "157.84")]
}

test "a long, thin area that's over the limit is several clusters that fit" {
  (numbers, clusters) = office_scan(rail_line(), 3_000, least_excess: 100, join_touching: true)
  expect numbers == [0, 0, 0, 0, 0, 1, 1, 1, 2, 2, 0, 0, 0, 0, 0]
  expect clusters.map(cluster => cluster.population) == [3_000, 2_000]
}

test "parts with an unmarked district between them don't touch" {
  sample = row([400, 200, 390, 70, 70, 70], [1_000; 6])
  apart = office_scan(sample, 20_000, least_excess: 75)
  expect apart.0 == [1, 0, 2, 0, 0, 0]
  expect office_scan(sample, 20_000, least_excess: 75, join_touching: true) == apart
}

test "parts that meet only at a corner don't touch" {
  sample = grid([400, 20, 20, 20, 300, 20, 20, 20, 20], [1_000; 9], 3)
  expect office_scan(sample, 20_000, least_excess: 200, join_touching: each(false, true)).0
    == [1, 0, 0, 0, 2, 0, 0, 0, 0]
}

test "there may be nothing to join" {
  expect office_scan(row([100; 4], [1_000; 4]), 20_000, join_touching: true) == ([0; 4], [])
  expect office_scan(row([], []), 20_000, join_touching: true) == ([], [])
}

test "joining changes no refusal" {
  expect office_scan(rail_line(), 999, join_touching: true) fails :nobody_fits
  expect office_scan(rail_line(), 0, join_touching: true) fails :bad_population_limit
}

// Expects a refusal just when the map has people, and the plain scan would look at none of them.
fn clusters_unless_refused(
  sample: Sample,
  options: Options,
  edit numbers: [Int],
) -> List<Cluster>? {
  looked_at = plain_groups(sample, options.population_limit).flatten()
  if sample.populations.sum() > 0 and looked_at.all(district => sample.populations[district] == 0) {
    expect find_clusters(sample.districts(), options, edit numbers, sample.usual) fails :nobody_fits
    return none
  }

  find_clusters(sample.districts(), options, edit numbers, sample.usual)
}

test "a scan is refused just when it would look at none of the map's people" {
  populations = List.filled_by(each(0..=3), _ => each(0, 2, 4))
  sample = row(populations.map(people => people / 2), populations)
  options = Options { ..usual, population_limit: each(1..=4) }
  var numbers = List.filled(populations.size, -1)
  _ = clusters_unless_refused(sample, options, edit numbers)
}

// Whether one can walk between any two of the group's districts without leaving it, or stepping
// from one empty district to another.
fn can_walk_through(districts: Districts, group: [Int]) -> Bool {
  var reached = Set.of(group.first_items(1))
  for _ in group {
    for from in reached.keys() {
      for to in districts.listed_by(from) {
        if group.has(to) and districts.populations[from] + districts.populations[to] > 0 {
          reached.add(to)
        }
      }
    }
  }

  reached.size == group.size
}

test "clusters are connected, within the limit, apart and strong" (
  sketch: Sketch,
  limit: u16,
  seed: u64,
) {
  sample = sketch.sample()
  options = Options { population_limit: Int(limit) + 1, reallocations: 3, significance: 0.5, seed }
  var numbers = List.filled(sample.populations.size, -1)
  clusters = clusters_unless_refused(sample, options, edit numbers) else return
  expect numbers.all(number => 0 <= number <= clusters.size)

  everyone = List.filled_by(numbers.size, district => district)
  for at, cluster in clusters {
    group = everyone.filter(district => numbers[district] == at + 1)
    people = group.sum(district => sample.populations[district])
    signatures = group.sum(district => sample.signatures[district])
    expect group == cluster.districts.sorted()
    expect can_walk_through(sample.districts(), group)
    expect people == cluster.population and people <= options.population_limit
    expect signatures * sample.populations.sum() > sample.signatures.sum() * people
    expect 0.25 <= cluster.p_value <= 0.5
    expect at == 0 or clusters[at - 1].score >= cluster.score
  }
}

// Checks every field of every cluster against the plain scan, and that none is left out. The two
// share only the random reallocations. Returns the number of clusters.
fn expect_plain_answer(sample: Sample, options: Options) -> Int {
  groups = plain_groups(sample, options.population_limit)
  highest = List.filled_by(options.reallocations, number => {
    dealt = reallocate(sample.region(), options.seed, number)
    plain_scores(sample, groups, dealt).map(group => group.score).max() else 0.0
  })

  var numbers = List.filled(sample.populations.size, -1)
  clusters = clusters_unless_refused(sample, options, edit numbers) else return 0
  var free = plain_scores(sample, groups, sample.signatures)
  free.retain(group => has_plain_excess(sample, group, options.least_excess))
  for cluster in clusters {
    // Rounding settles a tie between different counts, so the plain scan takes the cluster's.
    tied = free.filter(
      group => (group.expected, group.signatures)
        == (cluster.expected_signatures, cluster.signatures)
    )
    plain = tied.min_by(group => group.districts.size) else panic("no free group has its counts")
    expect free.all(group => group.score <= plain.score + 1e-9)
    expect cluster.districts == plain.districts
    expect cluster.population == plain.population
    expect cluster.score.is_near(plain.score, 1e-9)
    expect cluster.p_value == plain_p_value(highest, plain.score)
    expect cluster.p_value <= options.significance
    free.retain(group => not group.districts.any(district => cluster.districts.has(district)))
  }

  expect free.all(group => plain_p_value(highest, group.score) > options.significance)
  clusters.size
}

fn plain_p_value(highest: [F64], score: F64) -> F64 {
  F64(1 + highest.count(each => each >= score - 1e-7)) / F64(1 + highest.size)
}

test "the answer is a plain scan's, on maps of any shape" (sketch: Sketch, limit: u16, seed: u64) {
  significance = each(0.2, 1.0)
  options = Options { population_limit: Int(limit) + 1, reallocations: 4, significance, seed }
  _ = expect_plain_answer(sketch.sample(), options)
}

test "the answer is a plain scan's, with usual signatures, a least excess or both" (
  sketch: Sketch,
  given: List<u8>,
  percent: u8,
  limit: u16,
  seed: u64,
) {
  significance = each(0.2, 1.0)
  (numbers, least_excess) = each<(List<u8>, Int)>((given, 0), ([], percent), (given, percent))
  options = Options {
    population_limit: Int(limit) + 1,
    reallocations: 4,
    significance,
    seed,
    least_excess,
  }

  _ = expect_plain_answer(sketch.sample().with_usual_from(numbers), options)
}

test "usual signatures equal to the populations give just the answer that none do" (
  sketch: Sketch,
  limit: u16,
  seed: u64,
) {
  sample = sketch.sample()
  options = Options { population_limit: Int(limit) + 1, reallocations: 9, significance: 1.0, seed }
  var without = List.filled(sample.populations.size, -1), given = copy without
  expect clusters_unless_refused(sample, options, edit without)
    == clusters_unless_refused(sample.with_usual(sample.populations), options, edit given)
  expect without == given
}

test "the answer is a plain scan's, on small maps that are full of ties" (seed: u64) {
  var rng = random.new(seed)
  populations: List<Int> = List.filled_by(9, _ => rng.below(4))
  signatures: List<Int> = populations.map(people => rng.below(people + 1))
  limit = 1 + rng.below(12)
  options = Options {
    population_limit: limit,
    reallocations: 9,
    significance: each(0.5, 1.0),
    seed,
    least_excess: each(0, 50, 100),
  }

  given = List.filled_by(each(0, 9), _ => u8(rng.below(4)))
  _ = expect_plain_answer(grid(signatures, populations, 3).with_usual_from(given), options)
}

test "the answer is a plain scan's, on maps that are about half empty" (seed: u64) {
  var rng = random.new(seed)
  populations: List<Int> = List.filled_by(16, _ => rng.below(2) * (1 + rng.below(20)))
  signatures: List<Int> = populations.map(people => rng.below(people + 1))
  limit = 1 + rng.below(80)
  options = Options { population_limit: limit, reallocations: 9, significance: 1.0, seed }
  _ = expect_plain_answer(grid(signatures, populations, 4), options)
}

test "the answer is a plain scan's, with several batches and a significance that cuts it short" {
  var rng = random.new(5)
  populations: List<Int> = List.filled_by(30, _ => 50 + rng.below(100))
  sample = grid(populations.map(people => rng.below(people / 4)), populations, 6)
  options = Options { population_limit: 450, reallocations: 299, significance: 1.0, seed: 8 }
  all = expect_plain_answer(sample, options)
  expect 0 < expect_plain_answer(sample, Options { ..options, significance: 0.5 }) < all
}

// Checks every field of every joined cluster against the parts and the caller's arrays. Returns how
// many chains of several parts fit the limit, and how many don't.
fn expect_plain_joining(sample: Sample, options: Options) -> (Int, Int) {
  var apart = List.filled(sample.populations.size, -1), numbers = copy apart
  parts = clusters_unless_refused(sample, options, edit apart) else return (0, 0)
  joined = find_clusters(sample.districts(), options, edit numbers, sample.usual, true)
  expect numbers.map(number => number == 0) == apart.map(number => number == 0)

  var last_strongest = 0
  for at, cluster in joined {
    group = cluster.districts
    expect numbers.count(number => number == at + 1) == group.size
    expect Set.of(group).size == group.size and group.all(district => numbers[district] == at + 1)
    for size in 1..group.size { expect plain_touch(sample, group[..size], [group[size]]) }

    plain = plain_scores(sample, [group], sample.signatures)[0]
    expect (cluster.population, cluster.signatures, cluster.expected_signatures)
      == (plain.population, plain.signatures, plain.expected)
    expect plain.population <= options.population_limit
    expect has_plain_excess(sample, plain, options.least_excess)

    strongest = group.map(district => apart[district]).min() else panic("it has no districts")
    expect strongest > last_strongest
    expect (cluster.score, cluster.p_value)
      == (parts[strongest - 1].score, parts[strongest - 1].p_value)
    last_strongest = strongest

    for earlier in joined[..at].filter(other => plain_touch(sample, other.districts, group)) {
      expect earlier.population + cluster.population > options.population_limit
    }
  }

  for each in parts {
    expect Set.of(each.districts.map(district => numbers[district])).size == 1
  }

  var fitting = 0, too_large = 0
  for chain in plain_chains(sample, parts.map(each => each.districts)) {
    first = parts[chain[0]]
    cluster = joined[numbers[first.districts[0]] - 1]
    if chain.size == 1 {
      expect cluster == first
    } else if chain.sum(at => parts[at].population) <= options.population_limit {
      expect cluster.districts.sorted() == chain.flat_map(at => parts[at].districts).sorted()
      fitting += 1
    } else {
      too_large += 1
    }
  }

  (fitting, too_large)
}

test "joining is a plain joining, on maps of any shape" (
  sketch: Sketch,
  given: List<u8>,
  percent: u8,
  limit: u16,
) {
  options = Options {
    population_limit: Int(limit) + 1,
    reallocations: 1,
    significance: 1.0,
    seed: 1,
    least_excess: each(0, Int(percent)),
  }

  _ = expect_plain_joining(sketch.sample().with_usual_from(each<List<u8>>([], given)), options)
}

test "joining is a plain joining, on grids with empty land and many chains" {
  set_time_limit(120s)
  var rng = random.new(4), fitting = 0, too_large = 0
  for seed in 0..300 {
    populations: List<Int> = List.filled_by(36, _ => min(rng.below(3), 1) * (1 + rng.below(20)))
    signatures: List<Int> = populations.map(people => rng.below(people + 1))
    given = List.filled_by(36 * rng.below(2), _ => u8(rng.below(30)))
    options = Options {
      population_limit: 1 + rng.below(100),
      reallocations: 4,
      significance: 1.0,
      seed: u64(seed),
      least_excess: rng.below(60),
    }

    chains = expect_plain_joining(grid(signatures, populations, 6).with_usual_from(given), options)
    fitting += chains.0
    too_large += chains.1
  }

  expect fitting > 100 and too_large > 50
}
