// Picks the strongest candidate, then the strongest that shares no district with it, and so on for
// as long as chance would rarely produce them. Those short of the least excess are passed over.

part proofs/clusters

import parallel
import ./chance { Chance, reallocations_as_strong, share_of_maps }
import ./growth { Grower, growth_from, is_connected }
import ./region { Count, Region }
import ./score {
  Score, expected_signatures, group_score, has_excess, is_above_average, is_ceiling_safe, is_enough,
  max_least_excess, score,
}
import ./totals { has_no_repeats, is_at_most_the_whole, total_of }

// The centers that one core takes at a time, which share a Grower.
const centers_per_batch = 256

pub data Options {
  // The most people that a cluster may have.
  population_limit: Int,
  // How many random reallocations the clusters are tested against.
  reallocations: Int,
  // The largest p-value that's reported.
  significance: F64,
  seed: u64,
  // How many percent more signatures than expected a cluster needs.
  least_excess: Int = 0,
}

pub data Cluster {
  // In the order that they joined, so each but the first borders an earlier one.
  districts: List<Int>,
  population: Int,
  signatures: Int,
  // The petition's total, times its share of the usual signatures.
  expected_signatures: F64,
  // The log likelihood ratio. A joined cluster has its strongest part's score and p-value.
  score: F64,
  p_value: F64,
}

// The clusters, strongest first, and each district's cluster number. Those count from 1, and a
// district that's in no cluster has 0.
pub data Findings { clusters: List<Cluster>, numbers: List<Int> }

// What every reported cluster has to be.
pub spec fn Cluster.is_sound(self, region: Region, options: Options) -> Bool {
  opaque

  @districts.size > 0
    and is_connected(region, @districts)
    and has_no_repeats(@districts)
    and @population == total_of(region.populations, @districts)
    and @population <= options.population_limit
    and @signatures == total_of(region.signatures, @districts)
    and is_above_average(region, @signatures, total_of(region.usual, @districts))
    and has_excess(region, @signatures, total_of(region.usual, @districts), options.least_excess)
    and @p_value <= options.significance
}

pub spec fn are_the_strongest(region: Region, options: Options, clusters: [Cluster]) -> Bool {
  opaque

  every at, cluster in clusters {
    cluster.is_measured(region, options) and cluster.is_strongest(region, options, clusters[..at])
  }
}

// Its districts are a candidate, and its other fields are worked out from them.
spec fn Cluster.is_measured(self, region: Region, options: Options) -> Bool {
  opaque

  first = @districts.first() else return false
  value = group_score(region, region.signatures, @districts) else return false
  @districts.is_prefix_of(growth_from(region, first, options.population_limit))
    and identical(@score, value)
    and @has_its_share_expected(region)
    and (any as_strong in 0..=options.reallocations {
      identical(@p_value, share_of_maps(as_strong, options.reallocations))
    })
}

// What's expected is the petition's total, times its districts' share of the usual signatures.
pub spec fn Cluster.has_its_share_expected(self, region: Region) -> Bool {
  usual = Count.of(total_of(region.usual, @districts)) else return false
  identical(
    @expected_signatures,
    F64(region.total_signatures) * F64(usual) / F64(region.total_usual),
  )
}

pub spec fn have_exact_p_values(region: Region, options: Options, clusters: [Cluster]) -> Bool {
  opaque

  every cluster in clusters {
    cluster.score >= 0.0 and identical(cluster.p_value, p_value_of(region, options, cluster.score))
  }
}

// The share of maps, the real one and its reallocations, that have a candidate this strong.
pub spec fn p_value_of(region: Region, options: Options, real_score: Score) -> F64 {
  opaque

  as_strong = reallocations_as_strong(
    region, options.population_limit, options.reallocations, options.seed, real_score,
  )
  share_of_maps(as_strong, options.reallocations)
}

// No candidate that has the least excess, and is apart from the earlier clusters, outranks it.
spec fn Cluster.is_strongest(self, region: Region, options: Options, earlier: [Cluster]) -> Bool {
  opaque

  center = @districts.first() else return false
  every other: Candidate {
    if other.is_left(region, options, earlier) {
      not other.outranks(@score, @districts.size, center)
    }
  }
}

// Chance explains every candidate that has the least excess and is apart from the clusters.
pub spec fn leaves_none_out(region: Region, options: Options, clusters: [Cluster]) -> Bool {
  opaque

  every other: Candidate {
    if other.is_left(region, options, clusters) {
      not (p_value_of(region, options, other.score) <= options.significance)
    }
  }
}

// Each significant candidate that has the least excess overlaps a cluster that's at least as
// strong, which may be the candidate itself.
pub spec fn yields_only_to_stronger(region: Region, options: Options, clusters: [Cluster]) -> Bool {
  opaque

  every other: Candidate {
    if other.is_left(region, options, [])
        and p_value_of(region, options, other.score) <= options.significance {
      other.yields_to_one_of(region, options, clusters)
    }
  }
}

spec fn Candidate.yields_to_one_of(
  self,
  region: Region,
  options: Options,
  clusters: [Cluster],
) -> Bool {
  any cluster in clusters {
    not (@score > cluster.score) and not @is_left(region, options, [cluster])
  }
}

// A district that fits the limit, has the least excess, and that chance wouldn't explain even by
// itself, is in a cluster.
pub spec fn misses_no_strong_district(region: Region, options: Options, numbers: [Int]) -> Bool {
  opaque

  every district, people in region.populations {
    if people <= options.population_limit
        and has_excess(
          region,
          region.signatures[district],
          region.usual[district],
          options.least_excess,
        )
        and group_score(region, region.signatures, [district]) is some(value)
        and p_value_of(region, options, value) <= options.significance {
      numbers.get(district) is some(number) and number > 0
    }
  }
}

// A cluster's districts have its number, and a district with a number is in that cluster.
pub spec fn numbers_match(numbers: [Int], clusters: [Cluster]) -> Bool {
  (every at, cluster in clusters {
    every district in cluster.districts { numbers.get(district) == at + 1 }
  })
    and every district, number in numbers {
      number == 0 or (1 <= number <= clusters.size and clusters[number - 1].districts.has(district))
    }
}

// The first `size` districts that grow from `center`.
data Candidate {
  center: Int,
  size: Int,
  population: Int,
  usual: Int,
  signatures: Int,
  score: Score,
}

pub fn scan(region: Region, options: Options) -> Findings {
  proved require options.reallocations >= 0 and 0 <= options.least_excess <= max_least_excess
  claim every cluster in result.clusters { cluster.is_sound(region, options) }
  claim are_the_strongest(region, options, result.clusters)
  claim if is_ceiling_safe(region) {
    have_exact_p_values(region, options, result.clusters)
      and leaves_none_out(region, options, result.clusters)
      and yields_only_to_stronger(region, options, result.clusters)
      and misses_no_strong_district(region, options, result.numbers)
  }

  claim result.numbers.size == region.size() and numbers_match(result.numbers, result.clusters)

  limit = options.population_limit

  // Chance isn't told the least excess, or asking for more would make a group look less like
  // chance.
  chance = Chance(region, limit, options.reallocations, options.seed)
  var clusters = List<Cluster>(), numbers = List.filled(region.size(), 0), grower = Grower(region)

  // The queue has each center's best candidate. Those that overlap a cluster are only replaced
  // when they come up, which is soon enough because a replacement is never stronger.
  var queue = Queue(first_candidates(region, options, numbers))
  loop {
    invariant are_reported_rightly(region, options, clusters)
    invariant if is_ceiling_safe(region) { have_exact_p_values(region, options, clusters) }
    invariant every each in queue.items() { each.is_on(region, limit) }
    invariant has_the_best(region, options, numbers, queue.items(), -1)

    spec waiting = queue.items()
    queued = queue.pop() else break

    proof the_top_is_unbeaten(region, options, numbers, waiting, queued, queue.items())
    p_value = chance.p_value(queued.score)
    if not (p_value <= options.significance) {
      prove if is_ceiling_safe(region) { leaves_none_out(region, options, clusters) } by {
        weaker_ones_are_explained(region, options, numbers, clusters, queued)
      }

      break
    }

    if numbers[queued.center] != 0 { continue }

    members = grower.grow(region, queued.center, limit)
    best = best_candidate(region, members, numbers, options.least_excess) else continue

    prove best.center == queued.center and best.is_on(region, limit)
    if best.size != queued.size {
      spec others = queue.items()
      queue.push(best)
      proof the_center_is_covered_again(region, options, numbers, others, best, queue.items())
      continue
    }

    prove identical(best, queued)
    cluster = Cluster {
      districts: members[..best.size],
      population: best.population,
      signatures: best.signatures,
      expected_signatures: expected_signatures(region, best.usual),
      score: best.score,
      p_value,
    }

    proof left_ones_are_free(region, options, numbers, clusters)
    prove cluster.is_measured(region, options)
    proof one_more_is_reported(region, options, clusters, cluster)
    spec before = numbers
    assign(edit numbers, cluster.districts, clusters.size + 1)
    proof the_center_is_taken(region, options, before, numbers, queue.items(), best.center)
    clusters.push(cluster)
  }

  proof strong_districts_are_candidates(region, options, numbers, clusters)
  proof left_out_ones_yield(region, options, clusters)
  Findings { clusters, numbers }
}

// Candidates, which come out strongest first.
type Queue { heap: Heap<Candidate> }
  claim is_heap(@heap.items(), is_stronger)

spec fn Queue.items(self) -> [Candidate] { @heap.items() }

fn Queue.new(take candidates: List<Candidate>) -> Queue {
  claim every each in result.items() { is_among(each, old candidates) }
  claim every each in old candidates { is_among(each, result.items()) }

  Queue { heap: Heap.of(candidates, is_stronger) }
}

fn Queue.push(edit self, candidate: Candidate) {
  claim is_one_more(@items(), (old self).items(), candidate)

  @heap.push(candidate, is_stronger)
}

fn Queue.pop(edit self) -> Candidate? {
  claim (result is none) == (old self).items().is_empty()
  claim if result is some(top) {
    is_one_more((old self).items(), @items(), top)
      and every each in (old self).items() { not is_stronger(each, top) }
  }

  @heap.pop(is_stronger)
}

pub fn assign(edit numbers: [Int], districts: [Int], number: Int) {
  claim every district, now in numbers {
    now == if districts.has(district) { number } else { (old numbers)[district] }
  }

  for district in districts { numbers[district] = number }
}

// A tie goes to the one with fewer districts, and then to the lower center.
fn is_stronger(a: Candidate, b: Candidate) -> Bool {
  claim result == a.outranks(b.score, b.size, b.center)

  if a.score != b.score { a.score > b.score } else { (a.size, a.center) < (b.size, b.center) }
}

// The best candidate of each center that has one.
fn first_candidates(region: Region, options: Options, numbers: [Int]) -> List<Candidate> {
  proved require numbers.size == region.size() and 0 <= options.least_excess <= max_least_excess
  claim every each in result { each.is_on(region, options.population_limit) }
  claim has_the_best(region, options, numbers, result, -1)

  batches = parallel.filled_by(region.size().ceil_div(centers_per_batch), batch => {
    first = batch * centers_per_batch
    best_of_centers(region, options, numbers, first, min(first + centers_per_batch, region.size()))
  })

  proof batches_have_the_best(region, options, numbers, batches)
  batches.flatten()
}

// The same, for the centers from `first` up to `end`.
fn best_of_centers(
  region: Region,
  options: Options,
  numbers: [Int],
  first: Int,
  end: Int,
) -> List<Candidate> {
  proved require numbers.size == region.size() and first >= 0 and end <= region.size()
  proved require 0 <= options.least_excess <= max_least_excess
  claim never panics except [score]
  claim every each in result { each.is_on(region, options.population_limit) }
  claim has_the_best_of(region, options, numbers, result, first, end)

  var grower = Grower(region), found = List<Candidate>()
  for center in first..end {
    members = grower.grow(region, center, options.population_limit)
    if best_candidate(region, members, numbers, options.least_excess) is some(best) {
      found.push(best)
    }
  }

  found
}

// The strongest prefix of `members` that has no district of a cluster, among those that are above
// average and have the least excess.
fn best_candidate(region: Region, members: [Int], numbers: [Int], least_excess: Int) -> Candidate? {
  proved require numbers.size == region.size() and has_no_repeats(members)
  proved require every member in members { 0 <= member < region.size() }
  proved require 0 <= least_excess <= max_least_excess
  claim if result is some(best) { best.is_free_prefix(region, members, numbers, least_excess) }
  claim every other: Candidate {
    if other.is_free_prefix(region, members, numbers, least_excess) {
      result is some(best) and not is_stronger(other, best)
    }
  }

  var best: Candidate? = none, population = 0, usual = 0, signatures = 0
  for at, member in members {
    invariant population == total_of(region.populations, members[..at])
    invariant usual == total_of(region.usual, members[..at])
    invariant signatures == total_of(region.signatures, members[..at])
    invariant every earlier in members[..at] { numbers.get(earlier) == 0 }
    invariant if best is some(so_far) {
      so_far.is_free_prefix(region, members, numbers, least_excess) and so_far.size <= at
    }

    invariant every other: Candidate {
      if other.size <= at
          and other.is_prefix(region, members)
          and other.has_excess(region, least_excess) {
        best is some(so_far) and not is_stronger(other, so_far)
      }
    }

    if numbers[member] != 0 { break }
    proof is_at_most_the_whole(region.populations, members[..at + 1])
    proof is_at_most_the_whole(region.usual, members[..at + 1])
    proof is_at_most_the_whole(region.signatures, members[..at + 1])
    population += region.populations[member]
    usual += region.usual[member]
    signatures += region.signatures[member]
    value = score(region, signatures, usual) else continue
    if best is some(so_far) and so_far.score >= value { continue }
    if not is_enough(region, signatures, usual, least_excess) { continue }
    best = Candidate {
      center: members[0],
      size: at + 1,
      population,
      usual,
      signatures,
      score: value,
    }
  }

  best
}

// It's one of the map's candidates, with the right totals and score.
spec fn Candidate.is_on(self, region: Region, population_limit: Int) -> Bool {
  0 <= @center < region.size()
    and @is_prefix(region, growth_from(region, @center, population_limit))
}

spec fn Candidate.has_excess(self, region: Region, least_excess: Int) -> Bool {
  has_excess(region, @signatures, @usual, least_excess)
}

// It's one of the map's candidates, has the least excess, and shares no district with these
// clusters.
spec fn Candidate.is_left(self, region: Region, options: Options, clusters: [Cluster]) -> Bool {
  @is_on(region, options.population_limit)
    and @has_excess(region, options.least_excess)
    and every district in growth_from(region, @center, options.population_limit)[..@size] {
      every cluster in clusters { not cluster.districts.has(district) }
    }
}

// The higher score wins, then the one with fewer districts, and then the lower center.
spec fn Candidate.outranks(self, other_score: F64, size: Int, center: Int) -> Bool {
  @score > other_score
    or (@score == other_score and (@size < size or (@size == size and @center < center)))
}

spec fn Candidate.is_prefix(self, region: Region, members: [Int]) -> Bool {
  1 <= @size <= members.size
    and @center == members[0]
    and @population == total_of(region.populations, members[..@size])
    and @usual == total_of(region.usual, members[..@size])
    and @signatures == total_of(region.signatures, members[..@size])
    and is_above_average(region, @signatures, @usual)
    and group_score(region, region.signatures, members[..@size]) is some(value)
    and identical(value, @score)
}

spec fn Candidate.is_free_prefix(
  self,
  region: Region,
  members: [Int],
  numbers: [Int],
  least_excess: Int,
) -> Bool {
  @is_prefix(region, members)
    and @has_excess(region, least_excess)
    and every member in members[..@size] { numbers.get(member) == 0 }
}

// A group that's in both lists, in whatever order its districts joined, has one score and p-value.
pub spec fn agree_on_figures(first: [Cluster], second: [Cluster]) -> Bool {
  every a in first {
    every b in second {
      if is_permutation(a.districts, b.districts) {
        identical(a.score, b.score) and identical(a.p_value, b.p_value)
      }
    }
  }
}
