// Finds out how strong a cluster chance alone produces, by scanning random reallocations.

import ./growth { Grower }
import ./reallocation { reallocate }
import ./region { Region }
import ./score { score }

// The highest score anywhere on the map in each reallocation, from low to high. Judging a cluster
// against these allows for the many candidates that were tried.
pub type Chance { highest_scores: List<F64> }

pub fn Chance.new(region: Region, population_limit: Int, reallocations: Int, seed: u64) -> Chance {
  var highest_scores =
    List.filled_by(reallocations, number => highest_score(region, population_limit, seed, number))
  highest_scores.sort_by(each => each)
  Chance { highest_scores }
}

// The share of maps that have a cluster at least this strong. The real map counts as one of them.
pub fn Chance.p_value(self, real_score: F64) -> F64 {
  as_strong = @highest_scores.size - @highest_scores.partition_point(each => each < real_score)
  (F64(as_strong) + 1.0) / (F64(@highest_scores.size) + 1.0)
}

// Returns 0 if no candidate is above average.
fn highest_score(region: Region, population_limit: Int, seed: u64, number: Int) -> F64 {
  dealt = reallocate(region, seed, number)
  var grower = Grower(region), highest = 0.0
  for center in 0..region.size() {
    var signatures = 0, population = 0
    for member in grower.grow(region, center, population_limit) {
      signatures += dealt[member]
      population += region.populations[member]
      if score(region, signatures, population) is some(value) { highest = max(highest, value) }
    }
  }

  highest
}
