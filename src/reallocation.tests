import ./region { max_total }
import ./samples { Sketch, row }

test "every signature goes to a district with people" (sketch: Sketch, seed: u64, number: u16) {
  sample = sketch.sample()
  dealt = reallocate(sample.region(), seed, number)
  expect dealt.size == sample.signatures.size and dealt.sum() == sample.signatures.sum()
  for district, share in dealt { expect share == 0 or sample.populations[district] > 0 }
}

test "the largest total is kept" {
  region = row([max_total, 0, 0, 0], [1, max_total - 2, 1, 0]).region()
  expect reallocate(region, 1, each(0..20)).sum() == max_total
}

test "the seed and the number decide a reallocation" {
  region = row([900, 50, 50], [1_000, 1_000, 1_000]).region()
  expect reallocate(region, 1, 0) == reallocate(region, 1, 0)
  expect reallocate(region, 1, 0) != reallocate(region, 1, 1)
  expect reallocate(region, 1, 1) != reallocate(region, 2, 0)
}

// A published map can only be made again if a later version deals the same signatures. These were
// recorded from the library, and cover both ways of drawing.
test "a seed's reallocations don't change from one version to the next" {
  populations = [10, 590, 0, 100, 300]
  expect reallocate(row([12, 0, 0, 0, 0], populations).region(), 2_027, 0) == [0, 10, 0, 2, 0]
  expect reallocate(row([6_000_000, 0, 0, 0, 0], populations).region(), 2_027, 998)
    == [60193, 3540639, 0, 598922, 1800246]
}

test "a district's share has the mean and the variance that its people or its usual give it" {
  (signatures, parts) = ([200, 0, 0, 0], [10, 590, 100, 300])
  region = each(row(signatures, parts), row(signatures, [70, 2, 5, 9]).with_usual(parts)).region()
  district = each(0..4)
  chance = F64(parts[district]) / 1_000.0
  spread = (200.0 * chance * (1.0 - chance)).sqrt()

  var sum = 0.0, squares = 0.0
  for number in 0..10_000 {
    deviation = (F64(reallocate(region, 5, number)[district]) - 200.0 * chance) / spread
    sum += deviation
    squares += deviation * deviation
  }

  expect (sum / 10_000.0).abs() < 0.04
  expect (squares / 10_000.0 - 1.0).abs() < 0.06
}
