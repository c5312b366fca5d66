import random
import ./binomial { binomial }
import ./region { max_total }
import ./samples { row }

fn map_with(signatures: Int, population: Int) -> Region { row([signatures], [population]).region() }

test "a worked example" {
  // 30 ln(30 / 10) + 70 ln(70 / 90)
  region = map_with(100, 1_000)
  expect expected_signatures(region, 100) == 10.0
  expect score(region, 30, 100) is some(value) and value.is_near(15.366358680379, 1e-9)
}

test "usual signatures take the place of people in a score and in its ceiling" {
  (usual, people) = (each(1, 100, 999), each(1, 7_000))
  (region, by_people) = (row([100], [people]).with_usual([1_000]).region(), map_with(100, 1_000))
  expect expected_signatures(region, usual) == expected_signatures(by_people, usual)
  expect Ceiling(region, usual) == Ceiling(by_people, usual)
  for signatures in 0..=100 {
    expect score(region, signatures, usual) == score(by_people, signatures, usual)
  }
}

test "a group that's average or weak has no score" {
  region = map_with(100, 1_000)
  expect score(region, each(0, 9, 10), 100) is none
  expect score(region, 100, 1_000) is none
  expect score(region, 0, 0) is none
  expect score(map_with(0, 0), 0, 0) is none
}

test "a group may have every signature" {
  expect score(map_with(8, 1_000), 8, 500) is some(value) and value.is_near(8.0 * 2.0.ln(), 1e-12)
}

test "one extra signature is noticed among the largest totals" {
  region = map_with(max_total, max_total)
  half = max_total / 2
  expect score(region, half, half) is none
  expect score(region, half + 1, half) is some(value) and value.is_near(2e-12, 1e-14)
  expect score(region, max_total - 1, 1) is some(value) and value.is_finite()
}

test "a group that's a hair above average doesn't get a negative score" {
  region = map_with(325_457_428_282, max_total)
  expect score(region, 178_108_911_381, 547_257_170_688) is some(value) and 0.0 <= value < 1e-20
}

test "one signature decides the least excess among the largest totals" {
  region = map_with(max_total, max_total)
  (usual, percent, needed) =
    each((max_total / 2, 10, 550_000_000_000), (99_990_000, max_least_excess, 999_999_990_000))

  expect is_enough(region, needed, usual, percent)
  expect not is_enough(region, needed - 1, usual, percent)
  expect not is_enough(region, max_total, max_total, percent)
}

test "it matches the textbook formula" (inside: u8, outside: u8, people: u8, others: u8) {
  (c, total) = (F64(inside) + 1.0, F64(inside) + F64(outside) + 2.0)
  e = total * (F64(people) + 1.0) / (F64(people) + F64(others) + 2.0)
  region = map_with(Int(inside) + Int(outside) + 2, Int(people) + Int(others) + 2)
  if score(region, Int(inside) + 1, Int(people) + 1) is some(value) {
    expect c > e
    expect value.is_near(c * (c / e).ln() + (total - c) * ((total - c) / (total - e)).ln(), 1e-9)
  } else {
    expect c <= e
  }
}

fn expect_under_ceiling(region: Region, signatures: Int, population: Int) {
  if score(region, signatures, population) is some(value) {
    // Signatures without people score infinity, which no record on a real map can equal.
    expect population == 0 or Ceiling(region, population).may_beat(F64(signatures), value.sqrt())
    for record in [0.0, value / 2.0, value.nextafter(0.0)] {
      expect ceiling_allows(region, signatures, population, record)
    }
  }
}

test "the ceiling never rules out a score that a group has" (
  a: Count,
  b: Count,
  c: Count,
  d: Count,
) {
  if min(c, d) == 0 or c == d { return }
  region = map_with(max(a, b), max(c, d))
  expect_under_ceiling(region, min(a, b), min(c, d))

  // The bound is tightest just above the average.
  average = Int(i128(max(a, b)) * i128(min(c, d)) / i128(max(c, d)))
  for extra in [1, 2, 1_000, 1_000_000] {
    expect_under_ceiling(region, min(average + extra, max(a, b)), min(c, d))
  }
}

test "the ceiling never rules out a score on a small map, whatever the group" {
  for total in 0..=16 {
    for everyone in 1..=16 {
      region = map_with(total, everyone)
      for signatures in 0..=total {
        for population in 0..=everyone { expect_under_ceiling(region, signatures, population) }
      }
    }
  }
}

test "the ceiling never rules out a score, at any mix of magnitudes" (seed: u64) {
  var rng = random.new(seed)
  for _ in 0..200 {
    (total, everyone) = (1 + up_to(edit rng, max_total - 1), 1 + up_to(edit rng, max_total - 1))
    region = map_with(total, everyone)
    part = up_to(edit rng, everyone)
    for population in [part, everyone - part] {
      average = Int(i128(total) * i128(population) / i128(everyone))
      extra = up_to(edit rng, total - average)
      expect_under_ceiling(region, average + extra, population)
      expect_under_ceiling(region, total - extra, population)
    }
  }
}

test "the ceiling never rules out a score where less than one signature is expected" (seed: u64) {
  var rng = random.new(seed)
  for _ in 0..50 {
    everyone = 1 + up_to(edit rng, max_total - 1)
    total = 1 + up_to(edit rng, everyone - 1)
    region = map_with(total, everyone)
    for population in [up_to(edit rng, everyone / total), everyone / total / 2] {
      for signatures in 1..=min(total, 8) { expect_under_ceiling(region, signatures, population) }
    }
  }
}

// A number from 0 to `most`, which is as likely to have few digits as many.
fn up_to(edit rng: random.Rng, most: Int) -> Int { rng.below(min(most, 1 << rng.below(41)) + 1) }

test "the ceiling rules out a group that's well short of a score" {
  ceiling = Ceiling(map_with(100_000, 1_000_000), 10_000)
  expect not ceiling.may_beat(1_100.0, 6.0.sqrt())  // It scores 4.9.
}

test "the ceiling rules out a lone signature that's well short of a score" {
  ceiling = Ceiling(map_with(3, 1_000_000), 10_000)
  expect not ceiling.may_beat(1.0, 6.0.sqrt())  // It scores 2.7.
}

// The scan slows down whenever one of a batch's 128 reallocations gets past the ceiling.
test "chance seldom gets a group past the ceiling, however many people signed" {
  total = each(1, 2, 3, 10, 30, 100, 1_000, 100_000, 6_000_000, max_total)
  (districts, people) = (35_000, 1_500)
  region = map_with(total, districts * people)
  record = 9.0  // Most reallocations of a map this size score higher.

  var rng = random.new(total)
  for doublings in 0..=14 {
    population = people << doublings
    ceiling = Ceiling(region, population)
    var contenders = 0
    for _ in 0..5_000 {
      signatures = binomial(edit rng, total, population, region.total_population)
      if ceiling.may_beat(F64(signatures), record.sqrt()) { contenders += 1 }
    }

    expect contenders < 5_000 / 128
  }
}
