import random
import ./region { max_total }
import ./samples { Sample, Sketch, grid, row, with_borders }

test "a worked example" {
  // The middle district's neighborhood has 60 signatures among 300 people, an average of 0.2.
  // Its rates vary by 0.02, of which chance explains 0.002, so the weight is 0.018 / 0.02.
  region = row([10, 40, 10], [100, 100, 100]).region()
  expect local_average(region, 1) == 0.2
  expect smoothed_rate(region, 1).is_near(0.2 + 0.9 * 0.2, 1e-12)
}

test "a tiny district moves most of the way to its local average, and a large one hardly moves" {
  tiny = row([900, 3, 1_100], [100_000, 10, 100_000]).region()
  expect own_rate(tiny, 1) == 0.3
  expect smoothed_rate(tiny, 1).is_near(0.01147, 1e-5)

  large = row([900, 30_000, 1_100], [100_000, 100_000, 100_000]).region()
  expect 0.2999 < smoothed_rate(large, 1) < 0.3
}

test "differences that chance explains are smoothed away" {
  region = row([10, 11, 9], [100, 100, 100]).region()
  expect smoothed_rate(region, 1) == 0.1
}

test "an island keeps its own rate" {
  expect smoothed_rate(with_borders([3, 50], [10, 100], []).region(), 0) == 0.3
}

test "a district with no people gets its local average, and doesn't affect its neighbors" {
  region = row([0, 0, 10, 40], [0, 0, 100, 100]).region()
  expect smoothed_rate(region, 0) == 0.0
  expect smoothed_rate(region, 1) == 0.1
  expect smoothed_rate(region, 2) == smoothed_rate(row([10, 40], [100, 100]).region(), 0)
}

test "a petition that nobody signed has rates of 0" {
  expect smoothed_rate(row([0, 0], [5, 7]).region(), 0) == 0.0
}

test "the largest counts stay between the two rates" {
  counts = [1, 3, max_total - 3]
  region = row([each(counts), 3], [each(counts), each(1, 3)]).region()
  district = each(0, 1)
  own = own_rate(region, district)
  average = local_average(region, district)
  expect min(own, average) <= smoothed_rate(region, district) <= max(own, average)
}

test "a smoothed rate lies between the own rate and the local average" (sketch: Sketch) {
  sample = sketch.sample()
  region = sample.region()
  for district in 0..region.size() {
    var signatures = 0, people = 0
    for other in 0..region.size() {
      if other == district or sample.districts().listed_by(district).has(other) {
        signatures += sample.signatures[other]
        people += sample.populations[other]
      }
    }

    own = F64(sample.signatures[district]) / F64(max(sample.populations[district], 1))
    average = F64(signatures) / F64(max(people, 1))
    expect min(own, average) <= smoothed_rate(region, district) <= max(own, average)
  }
}

// Marshall's estimator as the paper gives it, from the caller's arrays.
fn plain_rate(sample: Sample, district: Int) -> F64 {
  listed = sample.districts().listed_by(district)
  near = List
    .filled_by(sample.populations.size, other => other)
    .filter(other => (other == district or listed.has(other)) and sample.populations[other] > 0)
  if near.is_empty() { return 0.0 }

  people = F64(near.sum(other => sample.populations[other]))
  mean = F64(near.sum(other => sample.signatures[other])) / people
  if not near.has(district) or mean == 0.0 { return mean }

  var spread = 0.0
  for other in near {
    size = F64(sample.populations[other])
    spread += size / people * (F64(sample.signatures[other]) / size - mean).powi(2)
  }

  variance = max(spread - mean / (people / F64(near.size)), 0.0)
  size = F64(sample.populations[district])
  mean + (F64(sample.signatures[district]) / size - mean) * variance / (variance + mean / size)
}

test "a rate moves as far as the plain formula says" (sketch: Sketch) {
  sample = sketch.sample()
  region = sample.region()
  for district in 0..region.size() {
    expect smoothed_rate(region, district).is_near(plain_rate(sample, district), 1e-9)
  }
}

test "smoothing brings noisy rates closer to the truth" {
  // Every district's true rate is 0.05, and each has from 5 to 204 people.
  var rng = random.new(7)
  populations: List<Int> = List.filled_by(400, _ => 5 + rng.below(200))
  signatures = populations.map(people => List.filled(people, 0).count(_ => rng.chance(0.05)))
  region = grid(signatures, populations, 20).region()

  var raw_error = 0.0, smoothed_error = 0.0
  for district in 0..400 {
    raw_error += (own_rate(region, district) - 0.05).powi(2)
    smoothed_error += (smoothed_rate(region, district) - 0.05).powi(2)
  }

  expect smoothed_error < raw_error / 3.0
}
