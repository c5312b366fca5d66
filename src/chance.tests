import ./plain { plain_groups, plain_scores }
import ./region { max_total }
import ./samples { Sample, Sketch, grid, row }

test "a p-value counts the real map, and each reallocation that ties or beats it" {
  chance = Chance { highest_scores: [1.0, 2.0, 2.0, 3.0] }
  expect chance.p_value(3.5) == 0.2
  expect chance.p_value(3.0) == 0.4
  expect chance.p_value(2.0) == 0.8
  expect chance.p_value(0.5) == 1.0
}

test "a score that differs only by rounding ties, and a higher one doesn't" {
  chance = Chance { highest_scores: [2.0] }
  expect chance.p_value(2.0 + 1e-8) == 1.0
  expect chance.p_value(2.0 + 1e-6) == 0.5
}

test "a p-value is close to the exact probability" {
  // Five signatures all fall in one or the other of two equal districts once in 16 times.
  region = row([5, 0], [100, 100]).region()
  real_score = score(region, 5, 100) else panic("the district is above average")
  expect Chance(region, 100, 9_999, 1).p_value(real_score).is_near(1.0 / 16.0, 0.008)
}

test "with no signatures or no candidates, every highest score is 0" {
  expect Chance(row([0, 0], [9, 9]).region(), 9, 3, 1).highest_scores == [0.0; 3]
  expect Chance(row([5, 0], [9, 9]).region(), 8, 3, 1).highest_scores == [0.0; 3]
}

// Scores every group in each reallocation. The batches have to match `score` to the last digit, and
// the plain formula to within rounding.
fn expect_plain_scores(sample: Sample, limit: Int, reallocations: Int, seed: u64) {
  region = sample.region()
  groups = plain_groups(sample, limit)
  var exact = List<F64>()
  for number in 0..reallocations {
    var highest = 0.0, plain_highest = 0.0
    for group in plain_scores(sample, groups, reallocate(region, seed, number)) {
      value = score(region, group.signatures, group.usual) else panic("it's above average")
      highest = max(highest, value)
      plain_highest = max(plain_highest, group.score)
    }

    // The plain formula loses digits as the total grows.
    expect highest.is_near(plain_highest, 1e-9 + 1e-15 * F64(region.total_signatures))
    exact.push(highest)
  }

  expect Chance(region, limit, reallocations, seed).highest_scores == exact.sorted_by(each => each)
}

test "batches give exactly the plain scores" (sketch: Sketch, limit: u16, seed: u64) {
  expect_plain_scores(sketch.sample(), limit, 5, seed)
}

test "batches give exactly the plain scores, with usual signatures" (
  sketch: Sketch,
  usual: List<u8>,
  limit: u16,
  seed: u64,
) {
  expect_plain_scores(sketch.sample().with_usual_from(usual), limit, 5, seed)
}

test "batches give exactly the plain scores, for the most lopsided usual signatures" {
  usual =
    each<List<Int>>([max_total - 3, 0, 0, 0], [1, max_total / 2, 0, max_total / 3], [0, 0, 1, 0])
  sample = row([each(1, 3, 1_000_000, max_total), 0, 0, 0], [1, 30, 10, 50]).with_usual(usual)
  expect_plain_scores(sample, each(45, 91), 40, 4)
}

test "batches give exactly the plain scores, however full the last one is" {
  sample = grid([9, 0, 4, 30, 2, 7], [50, 0, 20, 90, 35, 5], 3)
  expect_plain_scores(sample, 120, each(1, lanes - 1, lanes, lanes + 1, 2 * lanes + 3), 4)
}

test "batches give exactly the plain scores, for the smallest and the largest counts" {
  unit = each(1, max_total / 10)
  sample = row([each(1, 3, max_total), 0, 0, 0], [1, 3 * unit, unit, 5 * unit])
  expect_plain_scores(sample, max_total, 40, 4)
}

test "each lane of a batch is its own reallocation, with the real total" (
  sketch: Sketch,
  seed: u64,
) {
  sample = sketch.sample()
  (first, count) = each((0, lanes), (lanes, 3))
  rows = reallocate_batch(sample.region(), seed, first, count)
  for lane in 0..lanes {
    dealt = rows.map(cells => cells[lane].to_int() else panic("a count is finite"))
    if lane < count {
      expect dealt == reallocate(sample.region(), seed, first + lane)
      expect dealt.sum() == sample.signatures.sum()
    } else {
      expect dealt.all(share => share == 0)
    }
  }
}
