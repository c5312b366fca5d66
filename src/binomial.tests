import random
import ./region { max_total }

test "a sure outcome needs no luck" {
  var rng = random.new(1)
  expect binomial(edit rng, 0, 1, 2) == 0
  expect binomial(edit rng, 50, 0, 7) == 0
  expect binomial(edit rng, 50, 7, 7) == 50
}

test "a draw is at most the number of trials" (seed: u64, trials: Count, a: Count, b: Count) {
  var rng = random.new(seed)
  expect binomial(edit rng, trials, min(a, b), max(a, b)) <= trials
}

test "the ratio of two factorials matches a plain sum of logs" {
  low = each(0, 1, 14, 15, 16, 1_000, max_total - 40)
  high = low + each(0, 1, 40)
  var sum = 0.0
  for factor in low + 1..=high { sum += F64(factor).ln() }
  expect log_factorial_ratio(F64(high), F64(low)).is_near(sum, 1e-9)
  expect log_factorial_ratio(F64(low), F64(high)).is_near(-sum, 1e-9)
}

// The probability of each number of successes, worked out one trial at a time.
fn probabilities(trials: Int, chance: F64) -> List<F64> {
  var row = List.filled(trials + 1, 0.0)
  row[0] = 1.0
  for _ in 0..trials {
    for count in reverse 1..row.size {
      row[count] = row[count] * (1.0 - chance) + row[count - 1] * chance
    }

    row[0] *= 1.0 - chance
  }

  row
}

test "draws follow the distribution, by either method and on either side of a half" {
  (trials, percent) = each((1, 30), (12, 50), (300, 3), (300, 97), (20, 50), (250, 4), (400, 70))
  draws = 40_000
  var rng = random.new(trials), seen = List.filled(trials + 1, 0)
  for _ in 0..draws { seen[binomial(edit rng, trials, percent, 100)] += 1 }

  // Pearson's test, on the counts that are expected often enough for it.
  var chi_squared = 0.0, cells = 0.0
  for count, probability in probabilities(trials, F64(percent) / 100.0) {
    expected = probability * F64(draws)
    if expected < 5.0 { continue }
    chi_squared += (F64(seen[count]) - expected).powi(2) / expected
    cells += 1.0
  }

  expect chi_squared < cells + 4.0 * (2.0 * cells).sqrt()
}

// The share of the values of v, from 0 to 1, that accept this u.
fn accepted_share(trials: Count, chance: F64, u: F64) -> F64 {
  var low = 0.0, high = 1.0
  for _ in 0..24 {
    middle = (low + high) / 2.0
    if accepted_count(trials, chance, u, middle) is none { high = middle } else { low = middle }
  }

  low
}

// A slip in one of the method's constants is too small for random draws to show.
test "rejection gives each count its probability, when it's added up over u and v" {
  set_time_limit(120s)
  (trials, chance) = each((20, 0.5), (250, 0.04), (400, 0.3))
  steps = 100_000
  var weights = List.filled(trials + 1, 0.0), total = 0.0
  for step in 0..steps {
    u = (F64(step) + 0.5) / F64(steps) - 0.5
    count = accepted_count(trials, chance, u, 0.0) else continue
    share = accepted_share(trials, chance, u)
    weights[count] += share
    total += share
  }

  for count, probability in probabilities(trials, chance) {
    expect (weights[count] / total).is_near(probability, 2.0 / F64(steps))
  }
}

test "the mean and the variance are right for the most trials" {
  part = each(3, 1_000, max_total / 3, max_total - 3)
  draws = 20_000.0
  spread = (F64(part) * F64(max_total - part) / F64(max_total)).sqrt()
  var rng = random.new(part), sum = 0.0, squares = 0.0
  for _ in 0..20_000 {
    deviation = F64(binomial(edit rng, max_total, part, max_total) - part) / spread
    sum += deviation
    squares += deviation * deviation
  }

  expect (sum / draws).abs() < 0.03
  expect (squares / draws - 1.0).abs() < 0.04
}
