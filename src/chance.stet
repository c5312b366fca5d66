// Finds out how strong a cluster chance alone produces, by scanning random reallocations.

import parallel
import ./growth { Grower }
import ./reallocation { keeps_the_total, reallocate, reallocation }
import ./region { Count, Region, max_total }
import ./score { Ceiling, score }

// Reallocations are scanned this many at a time, side by side, so that they share the work of
// growing the candidates and the processor can use vectors.
const lanes = 128

// A number for each reallocation of a batch. A float holds any Count exactly.
type Row = [F64; lanes]

// Two groups with different counts can have the same score on paper, and round differently. So a
// reallocation that's this close to a real score ties with it, or the p-value would be too small.
const tie_margin = 1e-7

// The highest score anywhere on the map in each reallocation, from low to high. Judging a cluster
// against these allows for the many candidates that were tried.
pub type Chance { highest_scores: List<F64> }

pub fn Chance.new(region: Region, population_limit: Int, reallocations: Int, seed: u64) -> Chance {
  batches = parallel.filled_by(reallocations.ceil_div(lanes), batch => {
    first = batch * lanes
    count = min(lanes, reallocations - first)
    scan_batch(region, population_limit, reallocate_batch(region, seed, first, count), count)
  })

  var highest_scores = batches.flatten()
  highest_scores.sort_by(each => each)
  Chance { highest_scores }
}

// The share of maps that have a cluster at least this strong. The real map counts as one of them.
pub fn Chance.p_value(self, real_score: F64) -> F64 {
  least = real_score - tie_margin
  as_strong = @highest_scores.size - @highest_scores.partition_point(each => each < least)
  (F64(as_strong) + 1.0) / (F64(@highest_scores.size) + 1.0)
}

// Returns the highest score in each of the first `count` lanes. One that has no candidate above
// average gets 0.
simd fn scan_batch(region: Region, population_limit: Int, dealt: [Row], count: Int) -> List<F64> {
  // Whatever is scanned has exactly the real number of signatures.
  proved require is_batch(region, dealt, count)

  var grower = Grower(region), highest: Row = [0.0; lanes], roots: Row = [0.0; lanes]
  for center in 0..region.size() {
    var signatures: Row = [0.0; lanes], population = 0
    for member in grower.grow(region, center, population_limit) {
      population += region.populations[member]
      ceiling = Ceiling(region, population)
      row = dealt[member]

      // Hardly any candidate sets a record, and the ceiling shows that without a logarithm.
      var contenders = 0
      for lane in 0..lanes {
        signatures[lane] += row[lane]
        contenders += Int(ceiling.may_beat(signatures[lane], roots[lane]))
      }

      if contenders == 0 { continue }
      for lane in 0..count {
        if not ceiling.may_beat(signatures[lane], roots[lane]) { continue }
        whole = signatures[lane].to_int() else panic("a sum of counts is finite")
        value = score(region, whole, population) else continue
        highest[lane] = max(highest[lane], value)
        roots[lane] = highest[lane].sqrt()
      }
    }
  }

  highest[..count]
}

// Returns a row for each district, with `count` reallocations that start at number `first`. The
// lanes beyond those have no signatures.
fn reallocate_batch(region: Region, seed: u64, first: Int, count: Int) -> List<Row> {
  proved require 0 <= count <= lanes and 0 <= first <= Int.max_value() - count
  claim is_batch(region, result, count)
  claim every lane in 0..count {
    in_lane(result, lane) == reallocation(region, seed, first + lane)
  }

  var rows = List<Row>.filled(region.size(), [0.0; lanes])
  for lane in 0..count {
    invariant rows.size == region.size()
    invariant every done in 0..lane {
      keeps_the_total(region, reallocation(region, seed, first + done))
    }

    invariant every done in 0..lane { holds(rows, done, reallocation(region, seed, first + done)) }

    dealt = reallocate(region, seed, first + lane)
    prove dealt == reallocation(region, seed, first + lane)
    for district, share in dealt {
      invariant rows.size == region.size()
      invariant every done in 0..lane {
        holds(rows, done, reallocation(region, seed, first + done))
      }

      invariant every done in 0..district { identical(rows[done][lane], F64(dealt[done])) }

      rows[district][lane] = F64(share)
    }
  }

  prove every lane in 0..count {
    in_lane(rows, lane) == reallocation(region, seed, first + lane)
  } by {
    lane_reads_back(region, rows, lane, reallocation(region, seed, first + lane))
  }

  prove every lane in 0..count { keeps_the_total(region, in_lane(rows, lane)) }
  prove every lane in 0..count { holds(rows, lane, in_lane(rows, lane)) }
  rows
}

// Each of the first `count` lanes has whole numbers, which add up to the real total.
spec fn is_batch(region: Region, rows: [Row], count: Int) -> Bool {
  0 <= count <= lanes and every lane in 0..count {
    holds(rows, lane, in_lane(rows, lane)) and keeps_the_total(region, in_lane(rows, lane))
  }
}

// Each district's signatures in one lane.
spec fn in_lane(rows: [Row], lane: Int) -> [Int] {
  rows.map(row => (row.get(lane) else 0.0).to_int() else 0)
}

spec fn holds(rows: [Row], lane: Int, dealt: [Int]) -> Bool {
  opaque

  0 <= lane < lanes
    and rows.size == dealt.size
    and every district, row in rows { identical(row[lane], F64(dealt[district])) }
}

proof fn lane_reads_back(region: Region, rows: [Row], lane: Int, dealt: [Int]) {
  require keeps_the_total(region, dealt), holds(rows, lane, dealt)
  claim in_lane(rows, lane) == dealt

  prove every share in dealt { 0 <= share <= max_total }
  prove every share in dealt { F64(share).to_int() == share } by { floats_hold_counts(share, 0) }
}

proof fn floats_hold_counts(a: Count, b: Count) {
  claim F64(a).to_int() == a
  claim identical(F64(a) + F64(b), F64(a + b))
}
