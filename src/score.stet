// Scores a group of districts by Kulldorff's Poisson log likelihood ratio ("A spatial scan
// statistic", 1997). It says how much better two rates, inside and outside the group, explain the
// signatures than one rate for the whole map does. A rate here is per usual signature, which is per
// person if the caller gives none.

import ./region { Count, Region }
import ./totals { total_of }

// A proof can't follow the logarithms, so this is checked as the code runs. It rules out a NaN too,
// which would spoil every comparison of scores.
pub type Score = F64 where it >= 0.0

// A group's share of the petition's signatures, if it had the same share as of the usual ones.
pub fn expected_signatures(region: Region, usual: Count) -> F64 {
  if usual == 0 { return 0.0 }
  F64(region.total_signatures) * F64(usual) / F64(region.total_usual)
}

pub spec fn is_above_average(region: Region, signatures: Int, usual: Int) -> Bool {
  signatures * region.total_usual > region.total_signatures * usual
}

// Returns none unless the group has more signatures than expected.
pub fn score(region: Region, signatures: Count, usual: Count) -> Score? {
  claim (result is not none) == is_above_average(region, signatures, usual)

  // Whole numbers, so that rounding can't make a group that's exactly average look strong.
  scaled_excess =
    i128(signatures) * i128(region.total_usual) - i128(region.total_signatures) * i128(usual)
  if scaled_excess <= 0 { return none }

  excess = F64(scaled_excess) / F64(region.total_usual)
  inside = F64(signatures) * (excess / expected_signatures(region, usual)).log1p()
  signatures_outside = region.total_signatures - signatures
  if signatures_outside == 0 { return inside }

  expected_outside = expected_signatures(region, region.total_usual - usual)
  outside = F64(signatures_outside) * (-excess / expected_outside).log1p()

  // For a group that's a hair above average the two all but cancel, and can round to below 0.
  max(inside + outside, 0.0)
}

// The most that a scan may ask for, in percent.
pub const max_least_excess = 1_000_000

// The signatures are at least `percent` percent more than expected, with no rounding.
pub spec fn has_excess(region: Region, signatures: Int, usual: Int, percent: Int) -> Bool {
  100 * signatures * region.total_usual >= (100 + percent) * region.total_signatures * usual
}

pub fn is_enough(region: Region, signatures: Count, usual: Count, least_excess: Int) -> Bool {
  proved require 0 <= least_excess <= max_least_excess
  claim result == has_excess(region, signatures, usual, least_excess)

  // 0 asks for nothing more than having a score does.
  claim if least_excess == 0 and is_above_average(region, signatures, usual) { result }

  100 * i128(signatures) * i128(region.total_usual)
    >= i128(100 + least_excess) * i128(region.total_signatures) * i128(usual)
}

// The score of a group of districts, if each district has the signatures in `dealt`.
pub spec fn group_score(region: Region, dealt: [Int], group: [Int]) -> Score? {
  score(region, try Count.of(total_of(dealt, group)), try Count.of(total_of(region.usual, group)))
}

// A cheap upper bound on the scores of groups with the same usual signatures.
//
// Say that a group has x signatures more than the e that are expected, and that r are expected in
// the rest of the map. Its score is then at most x^2 (w + 1 / r), where w is `inside_weight`, since
// ln(1 + t) is at most t. So to score over s, it needs more than e + step * sqrt(s) signatures.
pub type Ceiling { expected: F64, step: F64 }

pub fn Ceiling.new(region: Region, usual: Count) -> Ceiling {
  expected = expected_signatures(region, usual)
  rest = expected_signatures(region, region.total_usual - usual)
  if expected == 0.0 or rest == 0.0 { return Ceiling { expected, step: 0.0 } }

  // Both are lowered by far more than any rounding here or in `score`.
  Ceiling {
    expected: expected * (1.0 - 1e-12),
    step: (1.0 - 1e-6) / (inside_weight(expected) + 1.0 / rest).sqrt(),
  }
}

// The most that ((e + x) ln(1 + x / e) - x) / x^2 can be. It falls as x grows, from 1 / 2e at 0.
fn inside_weight(expected: F64) -> F64 {
  if expected >= 0.5 { return 0.5 / expected }

  // 1 / 2e would rule out too little here, so start from one signature, the fewest that can score.
  excess = 1.0 - expected
  (-expected.ln() - excess) / (excess * excess)
}

// False only if these signatures can't score over the square of `root`.
pub inline fn Ceiling.may_beat(self, signatures: F64, root: F64) -> Bool {
  signatures > @expected + @step * root
}

// The ceiling never rules out a group that would beat a record. This rests on logarithms, so it's
// only tested, and the claims that need it say so.
pub spec fn is_ceiling_safe(region: Region) -> Bool {
  opaque

  every signatures in 0..=region.total_signatures {
    every usual in 0..=region.total_usual {
      every record: Score { ceiling_allows(region, signatures, usual, record) }
    }
  }
}

// It's ordinary code so that the tests can try the very rule that the proofs assume.
pub fn ceiling_allows(region: Region, signatures: Count, usual: Count, record: Score) -> Bool {
  value = score(region, signatures, usual) else return true
  not (record < value) or Ceiling(region, usual).may_beat(F64(signatures), record.sqrt())
}
