import random
import ./plain { has_plain_excess, plain_groups, plain_scores }
import ./samples { Sample, Sketch, grid, row, with_borders }

fn within(population_limit: Int, significance: F64 = 0.05) -> Options {
  Options { population_limit, reallocations: 99, significance, seed: 1 }
}

fn groups(findings: Findings) -> List<List<Int>> {
  findings.clusters.map(cluster => cluster.districts.sorted())
}

test "two strong areas are found, the stronger first" {
  region = row([10, 60, 60, 10, 10, 10, 90, 90, 10, 10], [1_000; 10]).region()
  findings = scan(region, within(3_000))
  expect groups(findings) == [[6, 7], [1, 2]]
  expect findings.numbers == [0, 2, 2, 0, 0, 0, 1, 1, 0, 0]

  first = findings.clusters[0]
  expect (first.population, first.signatures, first.expected_signatures) == (2_000, 180, 72.0)
  expect first.score.is_near(180.0 * 2.5.ln() + 180.0 * 0.625.ln(), 1e-9)
  expect first.p_value == 0.01
}

test "an area that's over the limit is split, and a tie goes to the lower center" {
  region = row([10, 90, 90, 90, 10, 10, 10, 10], [1_000; 8]).region()
  expect groups(scan(region, within(3_000))) == [[1, 2, 3]]
  expect groups(scan(region, within(2_999))) == [[1, 2], [3]]
  expect groups(scan(region, within(999))) == []
}

test "strong districts that don't touch are separate clusters" {
  region = with_borders([90, 80, 10, 10], [1_000; 4], [(2, 3)]).region()
  expect groups(scan(region, within(2_000))) == [[0], [1]]
}

test "a district with no people is in a cluster only to link others" {
  region = row([0, 90, 0, 90, 0, 10, 10], [0, 500, 0, 500, 0, 500, 500]).region()
  expect groups(scan(region, within(1_000))) == [[1, 2, 3]]
}

test "a tiny district with an extreme rate isn't a cluster if chance explains it" {
  region = row([100, 100, 1, 100, 100], [1_000, 1_000, 2, 1_000, 1_000]).region()
  expect groups(scan(region, within(2_000))) == []
}

test "a tiny district isn't a cluster if chance often ties it, however the two scores round" {
  // One of two signatures in the tiny district scores ln(101 / 20), and so do both in any other.
  // Chance gives the first on 2% of maps, and the second on 20%.
  region = row([1, 1, 0, 0, 0, 0], [1, 20, 20, 20, 20, 20]).region()
  options = Options { population_limit: 20, reallocations: 9_999, significance: 0.05, seed: 1 }
  expect groups(scan(region, options)) == []

  tiny = scan(region, Options { ..options, significance: 1.0 }).clusters[0]
  expect tiny.districts == [0] and tiny.p_value.is_near(2_201.0 / 10_201.0, 0.015)
}

test "an even map, an unsigned one and an empty one have no clusters" {
  sample = each(row([1, 2, 3], [7, 14, 21]), row([0, 0], [5, 5]), row([0], [0]), row([], []))
  expect groups(scan(sample.region(), within(100, significance: 1.0))) == []
}

test "about one map in ten that has only noise shows a cluster at a significance of 0.1" {
  set_time_limit(120s)
  has_usual = each(false, true)
  var rng = random.new(3), false_alarms = 0
  for seed in 0..400 {
    populations: List<Int> = List.filled_by(9, _ => 10 + rng.below(90))
    usual: List<Int> = if has_usual { List.filled_by(9, _ => 1 + rng.below(500)) } else { [] }
    chances = (if has_usual { usual } else { populations }).map(each => F64(each))
    var signatures = List.filled(9, 0)
    for _ in 0..100 {
      district = rng.weighted(chances) else panic("there are people")
      signatures[district] += 1
    }

    options = Options {
      population_limit: 200,
      reallocations: 19,
      significance: 0.1,
      seed: u64(seed),
    }

    if scan(grid(signatures, populations, 3).with_usual(usual).region(), options).clusters.size
        > 0 {
      false_alarms += 1
    }
  }

  expect 22 <= false_alarms <= 58  // 40, give or take three standard deviations
}

// Lists every candidate, and goes through them from the strongest down. It takes its scores from
// `score`, so that ties fall the same way. petition.tests has the comparison that doesn't.
fn plain_clusters(sample: Sample, options: Options) -> List<Cluster> {
  region = sample.region()
  chance = Chance(region, options.population_limit, options.reallocations, options.seed)
  candidates = plain_groups(sample, options.population_limit)
  scored = plain_scores(sample, candidates, sample.signatures)
  all = scored.filter(group => has_plain_excess(sample, group, options.least_excess)).map(group => {
    value = score(region, group.signatures, group.usual) else panic("it's above average")
    Cluster {
      districts: group.districts,
      population: group.population,
      signatures: group.signatures,
      expected_signatures: group.expected,
      score: value,
      p_value: chance.p_value(value),
    }
  })

  var chosen = List<Cluster>(), taken = Set<Int>()
  for cluster in all.sorted_by(each => (-each.score, each.districts.size)) {
    if cluster.p_value <= options.significance
        and not cluster.districts.any(each => taken.has(each)) {
      taken.extend(cluster.districts)
      chosen.push(cluster)
    }
  }

  chosen
}

test "the scan picks what a plain search does" (
  sketch: Sketch,
  usual: List<u8>,
  percent: u8,
  limit: u16,
  seed: u64,
) {
  sample = sketch.sample().with_usual_from(each<List<u8>>([], usual))
  options = Options {
    population_limit: limit,
    reallocations: 4,
    significance: each(0.2, 1.0),
    seed,
    least_excess: each(0, Int(percent)),
  }

  expect scan(sample.region(), options).clusters == plain_clusters(sample, options)
}

test "the scan picks what a plain search does on a map with more centers than one batch" {
  var rng = random.new(9)
  sample = grid(List.filled_by(300, _ => rng.below(60)), [100; 300], 20)
  options = Options {
    population_limit: 1_000,
    reallocations: 4,
    significance: 1.0,
    seed: 2,
    least_excess: each(0, 60),
  }

  expect scan(sample.region(), options).clusters.size > 10
  expect scan(sample.region(), options).clusters == plain_clusters(sample, options)
}
