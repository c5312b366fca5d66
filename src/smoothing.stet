// Shrinks each district's rate toward its local average, by Marshall's local empirical Bayes
// estimator (Applied Statistics 40, 1991). A district's neighborhood is itself and its neighbors.

import ./region { Count, Districts, Region, max_total }
import ./totals { counts_each_once, has_no_repeats, is_at_most_the_whole, total_among, total_of }

// Signatures per person, which is 0 where there are no people.
spec fn per_person(signatures: Int, people: Int) -> F64 {
  if people > 0 { F64(signatures) / F64(people) } else { 0.0 }
}

// The rule on a smoothed rate, in terms of the caller's arrays alone.
pub spec fn is_smoothed(rate: F64, districts: Districts, district: Int) -> Bool {
  people = districts.populations[district]
  own = per_person(districts.signatures[district], people)
  neighborhood = [district] + districts.list(district)
  average = per_person(
    total_among(districts.signatures, neighborhood),
    total_among(districts.populations, neighborhood),
  )

  is_between(rate, own, average) and (people > 0 or rate == average)
}

pub fn rate(signatures: Count, population: Count) -> F64 {
  claim identical(result, per_person(signatures, population))
  claim 0.0 <= result <= 2e12

  if population == 0 { 0.0 } else { F64(signatures) / F64(population) }
}

pub fn own_rate(region: Region, district: Int) -> F64 {
  claim identical(result, per_person(region.signatures[district], region.populations[district]))

  rate(region.signatures[district], region.populations[district])
}

// The rate of the district's neighborhood, taken as a whole.
pub fn local_average(region: Region, district: Int) -> F64 {
  proved require 0 <= district < region.size()
  spec members = [district] + region.neighbors[district]

  claim identical(
    result,
    per_person(total_of(region.signatures, members), total_of(region.populations, members)),
  )

  rate(
    neighborhood_total(region, region.signatures, district),
    neighborhood_total(region, region.populations, district),
  )
}

spec fn is_between(rate: F64, a: F64, b: F64) -> Bool { a <= rate <= b or b <= rate <= a }

pub proof fn neighborhood_is_the_callers(
  region: Region,
  districts: Districts,
  district: Int,
  counts: [Int],
) {
  require region.is_copy_of(districts), 0 <= district < region.size(), counts.size == region.size()
  claim total_of(counts, [district] + region.neighbors[district])
    == total_among(counts, [district] + districts.list(district))

  members = [district] + region.neighbors[district]
  counts_each_once(counts, members)
  prove every other in 0..counts.size {
    members.has(other) == ([district] + districts.list(district)).has(other)
  }
}

pub fn smoothed_rate(region: Region, district: Int) -> F64 {
  proved require 0 <= district < region.size()
  claim is_between(result, own_rate(region, district), local_average(region, district))
  claim region.populations[district] > 0 or result == local_average(region, district)

  own = own_rate(region, district)
  average = local_average(region, district)
  blend(average, own, own_weight(region, district, average))
}

fn neighborhood_total(region: Region, counts: [Count], district: Int) -> Count {
  proved require 0 <= district < region.size()
    and counts.size == region.size()
    and counts.sum() <= max_total
  claim never panics
  claim result == total_of(counts, [district] + region.neighbors[district])

  proof is_at_most_the_whole(counts, [district] + region.neighbors[district])
  counts[district] + region.neighbors[district].sum(other => counts[other])
}

// How far to trust the district's own rate, from 0 to 1. It's the share of that rate's variance
// that comes from real differences between districts, and not from chance.
fn own_weight(region: Region, district: Int, average: F64) -> F64 {
  proved require 0 <= district < region.size() and 0.0 <= average <= 2e12
  claim 0.0 <= result <= 1.0

  population = region.populations[district]
  if population == 0 { return 0.0 }

  real = real_variance(region, district, average)
  by_chance = average / F64(population)
  if real > 0.0 { 1.0 / (1.0 + by_chance / real) } else { 0.0 }
}

// How much the neighborhood's rates vary beyond what chance explains, which is negative if they
// vary less than that. The neighborhood has to have people.
fn real_variance(region: Region, district: Int, average: F64) -> F64 {
  proved require 0 <= district < region.size()
  claim never panics

  var squares = 0.0, people = 0.0, peopled_districts = 0.0
  for member in region.neighbors[district] + [district] {
    population = F64(region.populations[member])
    if population == 0.0 { continue }
    gap = own_rate(region, member) - average
    squares += population * gap * gap
    people += population
    peopled_districts += 1.0
  }

  (squares - average * peopled_districts) / people
}

// Goes this share of the way from one rate to the other.
fn blend(from: F64, to: F64, share: F64) -> F64 {
  // Rounding can overshoot by the last digit when the share is close to 1.
  (from + share * (to - from)).clamp(min(from, to), max(from, to))
}
