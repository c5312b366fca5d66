// Picks the strongest candidate, then the strongest that shares no district with it, and so on for
// as long as chance would rarely produce them.

import parallel
import ./chance { Chance, reallocations_as_strong, share_of_maps }
import ./growth { Grower, growth_from, is_connected }
import ./region { Region }
import ./score { Score, expected_signatures, group_score, is_above_average, is_ceiling_safe, score }
import ./totals { has_no_repeats, total_of }

// The centers that one core takes at a time, which share a Grower.
const centers_per_batch = 256

pub data Options {
  // The most people that a cluster may have.
  population_limit: Int,
  // How many random reallocations the clusters are tested against.
  reallocations: Int,
  // The largest p-value that's reported.
  significance: F64,
  seed: u64,
}

pub data Cluster {
  // In the order that they joined, so each but the first borders an earlier one.
  districts: List<Int>,
  population: Int,
  signatures: Int,
  // What its people would give at the whole map's rate.
  expected_signatures: F64,
  // The log likelihood ratio.
  score: F64,
  p_value: F64,
}

// The clusters, strongest first, and each district's cluster number. Those count from 1, and a
// district that's in no cluster has 0.
pub data Findings { clusters: List<Cluster>, numbers: List<Int> }

// What every reported cluster has to be.
pub spec fn Cluster.is_sound(self, region: Region, options: Options) -> Bool {
  @districts.size > 0
    and is_connected(region, @districts)
    and has_no_repeats(@districts)
    and @population == total_of(region.populations, @districts)
    and @population <= options.population_limit
    and @signatures == total_of(region.signatures, @districts)
    and is_above_average(region, @signatures, @population)
    and @p_value <= options.significance
}

// Its districts are a candidate, and its other fields are worked out from them.
pub spec fn Cluster.is_measured(self, region: Region, options: Options) -> Bool {
  opaque

  first = @districts.first() else return false
  value = group_score(region, region.signatures, @districts) else return false
  @districts.is_prefix_of(growth_from(region, first, options.population_limit))
    and identical(@score, value)
    and identical(
      @expected_signatures,
      F64(region.total_signatures) * F64(@population) / F64(region.total_population),
    )
    and (any as_strong in 0..=options.reallocations {
      identical(@p_value, share_of_maps(as_strong, options.reallocations))
    })
    and if is_ceiling_safe(region) { identical(@p_value, p_value_of(region, options, value)) }
}

// The share of maps, the real one and its reallocations, that have a candidate this strong.
pub spec fn p_value_of(region: Region, options: Options, real_score: Score) -> F64 {
  as_strong = reallocations_as_strong(
    region, options.population_limit, options.reallocations, options.seed, real_score,
  )
  share_of_maps(as_strong, options.reallocations)
}

// A cluster's districts have its number, and a district with a number is in that cluster.
pub spec fn numbers_match(numbers: [Int], clusters: [Cluster]) -> Bool {
  (every at, cluster in clusters {
    every district in cluster.districts { numbers.get(district) == at + 1 }
  })
    and every district, number in numbers {
      number == 0 or (1 <= number <= clusters.size and clusters[number - 1].districts.has(district))
    }
}

// The first `size` districts that grow from `center`.
data Candidate { center: Int, size: Int, population: Int, signatures: Int, score: Score }

pub fn scan(region: Region, options: Options) -> Findings {
  claim every cluster in result.clusters { cluster.is_sound(region, options) }
  claim options.reallocations < 0
    or every cluster in result.clusters { cluster.is_measured(region, options) }
  claim result.numbers.size == region.size() and numbers_match(result.numbers, result.clusters)

  limit = options.population_limit
  chance = Chance(region, limit, options.reallocations, options.seed)
  var clusters = List<Cluster>(), numbers = List.filled(region.size(), 0), grower = Grower(region)

  // The queue has each center's best candidate. Those that overlap a cluster are only replaced
  // when they come up, which is soon enough because a replacement is never stronger.
  var queue = Heap.of(first_candidates(region, limit, numbers), is_stronger)
  while queue.pop(is_stronger) is some(queued) {
    invariant every each in queue.items() { each.is_on(region, limit) }
    invariant options.reallocations < 0
      or every cluster in clusters { cluster.is_measured(region, options) }

    p_value = chance.p_value(queued.score)
    if not (p_value <= options.significance) { break }
    if numbers[queued.center] != 0 { continue }

    members = grower.grow(region, queued.center, limit)
    best = best_candidate(region, members, numbers) else continue
    if best.size != queued.size {
      queue.push(best, is_stronger)
      continue
    }

    prove identical(best.score, queued.score)
    districts = members[..best.size]
    assign(edit numbers, districts, clusters.size + 1)
    clusters.push(Cluster {
      districts,
      population: best.population,
      signatures: best.signatures,
      expected_signatures: expected_signatures(region, best.population),
      score: best.score,
      p_value,
    })
  }

  Findings { clusters, numbers }
}

fn assign(edit numbers: [Int], districts: [Int], number: Int) {
  claim every district, now in numbers {
    now == if districts.has(district) { number } else { (old numbers)[district] }
  }

  for district in districts { numbers[district] = number }
}

// A tie goes to the one with fewer districts, and then to the lower center.
fn is_stronger(a: Candidate, b: Candidate) -> Bool {
  if a.score != b.score { a.score > b.score } else { (a.size, a.center) < (b.size, b.center) }
}

// The best candidate of each center that has one.
fn first_candidates(region: Region, population_limit: Int, numbers: [Int]) -> List<Candidate> {
  claim every each in result { each.is_on(region, population_limit) }

  parallel
    .filled_by(region.size().ceil_div(centers_per_batch), batch => {
      first = batch * centers_per_batch
      best_of_centers(
        region,
        population_limit,
        numbers,
        first,
        min(first + centers_per_batch, region.size()),
      )
    })
    .flatten()
}

// The same, for the centers from `first` up to `end`.
fn best_of_centers(
  region: Region,
  population_limit: Int,
  numbers: [Int],
  first: Int,
  end: Int,
) -> List<Candidate> {
  claim every each in result { each.is_on(region, population_limit) }

  var grower = Grower(region), found = List<Candidate>()
  for center in first..end {
    members = grower.grow(region, center, population_limit)
    if best_candidate(region, members, numbers) is some(best) { found.push(best) }
  }

  found
}

// The strongest prefix of `members` that has no district of a cluster, if any is above average.
fn best_candidate(region: Region, members: [Int], numbers: [Int]) -> Candidate? {
  claim if result is some(best) { best.is_free_prefix(region, members, numbers) }

  var best: Candidate? = none, population = 0, signatures = 0
  for at, member in members {
    invariant population == total_of(region.populations, members[..at])
    invariant signatures == total_of(region.signatures, members[..at])
    invariant every earlier in members[..at] { numbers.get(earlier) == 0 }
    invariant if best is some(so_far) { so_far.is_free_prefix(region, members, numbers) }

    if numbers[member] != 0 { break }
    population += region.populations[member]
    signatures += region.signatures[member]
    value = score(region, signatures, population) else continue
    if best is some(so_far) and so_far.score >= value { continue }
    best = Candidate { center: members[0], size: at + 1, population, signatures, score: value }
  }

  best
}

// It's one of the map's candidates, with the right totals and score.
spec fn Candidate.is_on(self, region: Region, population_limit: Int) -> Bool {
  0 <= @center < region.size()
    and @is_prefix(region, growth_from(region, @center, population_limit))
}

spec fn Candidate.is_prefix(self, region: Region, members: [Int]) -> Bool {
  1 <= @size <= members.size
    and @center == members[0]
    and @population == total_of(region.populations, members[..@size])
    and @signatures == total_of(region.signatures, members[..@size])
    and is_above_average(region, @signatures, @population)
    and group_score(region, region.signatures, members[..@size]) is some(value)
    and identical(value, @score)
}

spec fn Candidate.is_free_prefix(self, region: Region, members: [Int], numbers: [Int]) -> Bool {
  @is_prefix(region, members) and every member in members[..@size] { numbers.get(member) == 0 }
}
