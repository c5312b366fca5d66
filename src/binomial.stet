// Draws from the binomial distribution, in a time that doesn't grow with the number of trials.

import math { tau }
import random { Rng }
import ./region { Count }

// Returns how many of the trials succeed, if each has a chance of `part` in `whole`.
pub fn binomial(edit rng: Rng, trials: Count, part: Count, whole: Count) -> Count {
  require part <= whole

  claim result <= trials
  claim if part == 0 { result == 0 } else if part == whole { result == trials }

  if trials == 0 or part == 0 { return 0 }
  if part == whole { return trials }

  // Both methods need a chance of at most a half, so count whichever outcome is the rarer.
  rarer_part = min(part, whole - part)
  chance = F64(rarer_part) / F64(whole)
  count = if F64(trials) * chance < 10.0 {
    by_inversion(edit rng, trials, chance)
  } else {
    by_rejection(edit rng, trials, chance)
  }

  if rarer_part == part { count } else { trials - count }
}

// Adds up the probabilities of 0, 1, 2 and so on, until they pass a uniform draw.
fn by_inversion(edit rng: Rng, trials: Count, chance: F64) -> Count {
  odds = chance / (1.0 - chance)
  probability_of_none = (F64(trials) * (-chance).log1p()).exp()

  // Rounding leaves the probabilities a hair short of 1, and a draw in that gap is made again.
  loop {
    var rest = rng.float(), probability = probability_of_none
    for count in 0..=trials {
      if rest < probability { return count }
      if probability == 0.0 { break }
      rest -= probability
      probability *= odds * F64(trials - count) / F64(count + 1)
    }
  }
}

// Hörmann's transformed rejection, BTRS, which needs a mean of at least 10.
fn by_rejection(edit rng: Rng, trials: Count, chance: F64) -> Count {
  loop {
    u = rng.float() - 0.5
    v = rng.float()
    if accepted_count(trials, chance, u, v) is some(count) { return count }
  }
}

// The count that u proposes, unless v rejects it. The constants, and the names a, b, u and v, are
// from "The generation of binomial random variates" (1993).
inline fn accepted_count(trials: Count, chance: F64, u: F64, v: F64) -> Count? {
  mean = F64(trials) * chance
  spread = (mean * (1.0 - chance)).sqrt()
  b = 1.15 + 2.53 * spread
  a = -0.0873 + 0.0248 * b + 0.01 * chance

  edge = 0.5 - u.abs()
  count = try ((2.0 * a / edge + b) * u + mean + 0.5).floor().to_int(0, trials)
  if edge >= 0.07 and v <= 0.92 - 4.2 / b { return count }

  height = v * (2.83 + 5.1 / b) * spread / (a / (edge * edge) + b)
  if height.ln() <= log_ratio_to_mode(F64(count), F64(trials), chance) { count } else { none }
}

// The log of this count's probability over that of the likeliest count.
fn log_ratio_to_mode(count: F64, trials: F64, chance: F64) -> F64 {
  mode = ((trials + 1.0) * chance).floor()
  (count - mode) * (chance / (1.0 - chance)).ln()
    + log_factorial_ratio(mode, count)
    + log_factorial_ratio(trials - mode, trials - count)
}

// Returns ln(a! / b!) by Stirling's series. It's arranged so that the large terms cancel on paper,
// since subtracting two logs of factorials would leave few digits when a and b are in the billions.
fn log_factorial_ratio(a: F64, b: F64) -> F64 {
  (a + 0.5) * ((a - b) / (b + 1.0)).log1p()
    + (a - b) * ((b + 1.0).ln() - 1.0)
    + stirling_remainder(a)
    - stirling_remainder(b)
}

// What ln(n!) has beyond (n + 0.5) ln(n + 1) - (n + 1) + ln(2 pi) / 2.
fn stirling_remainder(n: F64) -> F64 {
  x = n + 1.0
  if x < 16.0 {
    return x.ln_gamma() - (n + 0.5) * x.ln() + x - 0.5 * tau.ln()
  }

  (1.0 / 12.0 - (1.0 / 360.0 - 1.0 / 1260.0 / (x * x)) / (x * x)) / x
}
