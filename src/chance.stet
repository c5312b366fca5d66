// Finds out how strong a cluster chance alone produces, by scanning random reallocations.

import parallel
import ./growth { Grower }
import ./reallocation { reallocate }
import ./region { Region }
import ./score { Ceiling, score }

// Reallocations are scanned this many at a time, side by side, so that they share the work of
// growing the candidates and the processor can use vectors.
const lanes = 128

// A number for each reallocation of a batch. A float holds any Count exactly.
type Row = [F64; lanes]

// Two groups with different counts can have the same score on paper, and round differently. So a
// reallocation that's this close to a real score ties with it, or the p-value would be too small.
const tie_margin = 1e-7

// The highest score anywhere on the map in each reallocation, from low to high. Judging a cluster
// against these allows for the many candidates that were tried.
pub type Chance { highest_scores: List<F64> }

pub fn Chance.new(region: Region, population_limit: Int, reallocations: Int, seed: u64) -> Chance {
  batches = parallel.filled_by(reallocations.ceil_div(lanes), batch => {
    first = batch * lanes
    scan_batch(region, population_limit, seed, first, min(lanes, reallocations - first))
  })

  var highest_scores = batches.flatten()
  highest_scores.sort_by(each => each)
  Chance { highest_scores }
}

// The share of maps that have a cluster at least this strong. The real map counts as one of them.
pub fn Chance.p_value(self, real_score: F64) -> F64 {
  least = real_score - tie_margin
  as_strong = @highest_scores.size - @highest_scores.partition_point(each => each < least)
  (F64(as_strong) + 1.0) / (F64(@highest_scores.size) + 1.0)
}

// Returns the highest scores of `count` reallocations, starting with number `first`. One that has
// no candidate above average gets 0.
simd fn scan_batch(
  region: Region,
  population_limit: Int,
  seed: u64,
  first: Int,
  count: Int,
) -> List<F64> {
  dealt = reallocate_batch(region, seed, first, count)
  var grower = Grower(region), highest: Row = [0.0; lanes], roots: Row = [0.0; lanes]
  for center in 0..region.size() {
    var signatures: Row = [0.0; lanes], population = 0
    for member in grower.grow(region, center, population_limit) {
      population += region.populations[member]
      ceiling = Ceiling(region, population)
      row = dealt[member]

      // Hardly any candidate sets a record, and the ceiling shows that without a logarithm.
      var contenders = 0
      for lane in 0..lanes {
        signatures[lane] += row[lane]
        contenders += Int(ceiling.may_beat(signatures[lane], roots[lane]))
      }

      if contenders == 0 { continue }
      for lane in 0..count {
        if not ceiling.may_beat(signatures[lane], roots[lane]) { continue }
        whole = signatures[lane].to_int() else panic("a sum of counts is finite")
        value = score(region, whole, population) else continue
        highest[lane] = max(highest[lane], value)
        roots[lane] = highest[lane].sqrt()
      }
    }
  }

  highest[..count]
}

// Returns a row for each district. Lanes beyond `count` have no signatures.
fn reallocate_batch(region: Region, seed: u64, first: Int, count: Int) -> List<Row> {
  var rows = List<Row>.filled(region.size(), [0.0; lanes])
  for lane in 0..count {
    for district, share in reallocate(region, seed, first + lane) {
      rows[district][lane] = F64(share)
    }
  }

  rows
}
