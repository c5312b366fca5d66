// Why the queue always yields the strongest candidate that's left.

part of clusters

// It's one of the map's candidates, has the least excess, and has no district with a cluster
// number.
spec fn Candidate.is_free(self, region: Region, options: Options, numbers: [Int]) -> Bool {
  0 <= @center < region.size()
    and @is_free_prefix(
      region,
      growth_from(region, @center, options.population_limit),
      numbers,
      options.least_excess,
    )
}

spec fn is_among(candidate: Candidate, others: [Candidate]) -> Bool {
  any each in others { identical(each, candidate) }
}

// `more` has what `fewer` does, and `extra`.
spec fn is_one_more(more: [Candidate], fewer: [Candidate], extra: Candidate) -> Bool {
  is_among(extra, more)
    and (every each in fewer { is_among(each, more) })
    and every each in more { identical(each, extra) or is_among(each, fewer) }
}

spec fn are_reported_rightly(region: Region, options: Options, clusters: [Cluster]) -> Bool {
  every at, cluster in clusters {
    cluster.is_sound(region, options)
      and cluster.is_measured(region, options)
      and cluster.is_strongest(region, options, clusters[..at])
  }
}

// One of `queued` has its center, and is at least as strong.
spec fn Candidate.is_covered(self, queued: [Candidate]) -> Bool {
  any each in queued { each.center == @center and not is_stronger(self, each) }
}

// Every free candidate is covered, unless it grows from the center that's being looked at.
spec fn has_the_best(
  region: Region,
  options: Options,
  numbers: [Int],
  queued: [Candidate],
  except_center: Int,
) -> Bool {
  opaque

  every other: Candidate {
    if other.is_free(region, options, numbers) and other.center != except_center {
      other.is_covered(queued)
    }
  }
}

spec fn has_the_best_of(
  region: Region,
  options: Options,
  numbers: [Int],
  queued: [Candidate],
  first: Int,
  end: Int,
) -> Bool {
  every other: Candidate {
    if other.is_free(region, options, numbers) and first <= other.center < end {
      other.is_covered(queued)
    }
  }
}

spec fn is_unbeaten(region: Region, options: Options, numbers: [Int], top: Candidate) -> Bool {
  opaque

  every other: Candidate {
    if other.is_free(region, options, numbers) { not is_stronger(other, top) }
  }
}

proof fn batches_have_the_best(
  region: Region,
  options: Options,
  numbers: [Int],
  batches: [List<Candidate>],
) {
  require every at, batch in batches {
    has_the_best_of(
      region,
      options,
      numbers,
      batch,
      at * centers_per_batch,
      min((at + 1) * centers_per_batch, region.size()),
    )
  }

  claim has_the_best_of(
    region,
    options,
    numbers,
    batches.flat_map(batch => batch),
    0,
    batches.size * centers_per_batch,
  )

  if batches.last() is some(last) {
    rest = batches[..batches.size - 1]
    batches_have_the_best(region, options, numbers, rest)
  }
}

proof fn left_ones_are_free(region: Region, options: Options, numbers: [Int], clusters: [Cluster]) {
  require numbers.size == region.size(), numbers_match(numbers, clusters)
  claim every other: Candidate {
    if other.is_left(region, options, clusters) { other.is_free(region, options, numbers) }
  }
}

proof fn weaker_ones_are_explained(
  region: Region,
  options: Options,
  numbers: [Int],
  clusters: [Cluster],
  top: Candidate,
) {
  require numbers.size == region.size(), numbers_match(numbers, clusters)
  require is_unbeaten(region, options, numbers, top)
  require 0 <= options.reallocations <= 1 << 56,
    not (p_value_of(region, options, top.score) <= options.significance)
  claim leaves_none_out(region, options, clusters)

  left_ones_are_free(region, options, numbers, clusters)
  prove every other: Candidate {
    if other.score <= top.score {
      p_value_of(region, options, other.score) >= p_value_of(region, options, top.score)
    }
  } by {
    weaker_is_likelier(region, options, other.score, top.score)
  }
}

proof fn weaker_is_likelier(region: Region, options: Options, weak: Score, strong: Score) {
  require weak <= strong, 0 <= options.reallocations <= 1 << 56
  claim p_value_of(region, options, weak) >= p_value_of(region, options, strong)

  spec few = reallocations_as_strong(
    region, options.population_limit, options.reallocations, options.seed, strong,
  )
  spec many = reallocations_as_strong(
    region, options.population_limit, options.reallocations, options.seed, weak,
  )
  prove weak - 1e-7 <= strong - 1e-7
  prove 0 <= few <= many <= options.reallocations
}

proof fn one_more_is_reported(
  region: Region,
  options: Options,
  clusters: [Cluster],
  cluster: Cluster,
) {
  require are_reported_rightly(region, options, clusters), cluster.is_sound(region, options)
  require cluster.is_measured(region, options)
  require cluster.is_strongest(region, options, clusters)
  claim are_reported_rightly(region, options, clusters + [cluster])
}

proof fn the_top_is_unbeaten(
  region: Region,
  options: Options,
  numbers: [Int],
  before: [Candidate],
  top: Candidate,
  after: [Candidate],
) {
  require has_the_best(region, options, numbers, before, -1), is_one_more(before, after, top)
  require every each in before { not is_stronger(each, top) }
  claim is_unbeaten(region, options, numbers, top)
  claim has_the_best(region, options, numbers, after, top.center)
}

proof fn the_center_is_covered_again(
  region: Region,
  options: Options,
  numbers: [Int],
  before: [Candidate],
  best: Candidate,
  after: [Candidate],
) {
  require has_the_best(region, options, numbers, before, best.center),
    is_one_more(after, before, best)
  require every other: Candidate {
    if other.is_free_prefix(
      region,
      growth_from(region, best.center, options.population_limit),
      numbers,
      options.least_excess,
    ) {
      not is_stronger(other, best)
    }
  }

  claim has_the_best(region, options, numbers, after, -1)
}

proof fn the_center_is_taken(
  region: Region,
  options: Options,
  before: [Int],
  after: [Int],
  queued: [Candidate],
  center: Int,
) {
  require has_the_best(region, options, before, queued, center)
  require before.size == after.size, after.get(center) != 0
  require every district, number in after { number != 0 or before[district] == 0 }
  claim has_the_best(region, options, after, queued, -1)
}

proof fn strong_districts_are_candidates(
  region: Region,
  options: Options,
  numbers: [Int],
  clusters: [Cluster],
) {
  require numbers.size == region.size(), numbers_match(numbers, clusters)
  claim if leaves_none_out(region, options, clusters) {
    misses_no_strong_district(region, options, numbers)
  }

  prove every district, people in region.populations {
    if people <= options.population_limit
        and has_excess(
          region,
          region.signatures[district],
          region.usual[district],
          options.least_excess,
        )
        and numbers[district] == 0
        and group_score(region, region.signatures, [district]) is some(value) {
      Candidate {
        center: district,
        size: 1,
        population: people,
        usual: region.usual[district],
        signatures: region.signatures[district],
        score: value,
      }.is_left(region, options, clusters)
    }
  }
}

proof fn left_out_ones_yield(region: Region, options: Options, clusters: [Cluster]) {
  require are_reported_rightly(region, options, clusters)
  claim if leaves_none_out(region, options, clusters) {
    yields_only_to_stronger(region, options, clusters)
  }

  prove every other: Candidate {
    if other.is_left(region, options, []) {
      other.is_left(region, options, clusters) or other.yields_to_one_of(region, options, clusters)
    }
  } by {
    is_left_or_yields(region, options, clusters, other)
  }
}

// The first cluster that overlaps a candidate was picked while that candidate was still left.
proof fn is_left_or_yields(
  region: Region,
  options: Options,
  clusters: [Cluster],
  other: Candidate,
) {
  require are_reported_rightly(region, options, clusters), other.is_left(region, options, [])
  claim other.is_left(region, options, clusters)
    or other.yields_to_one_of(region, options, clusters)

  if clusters.last() is some(last) {
    earlier = clusters[..clusters.size - 1]
    is_left_or_yields(region, options, earlier, other)
  }
}

pub proof fn figures_ignore_the_least_excess(
  region: Region,
  options: Options,
  least_excess: Int,
  first: [Cluster],
  second: [Cluster],
) {
  spec changed = Options { ..options, least_excess }

  require are_the_strongest(region, options, first), have_exact_p_values(region, options, first)
  require are_the_strongest(region, changed, second), have_exact_p_values(region, changed, second)

  claim agree_on_figures(first, second)

  prove every a in first {
    every b in second {
      if is_permutation(a.districts, b.districts) {
        identical(a.score, b.score) and identical(a.p_value, b.p_value)
      }
    }
  } by {
    permutation_sum(a.districts, b.districts, district => region.signatures.get(district) else 0)
    permutation_sum(a.districts, b.districts, district => region.usual.get(district) else 0)
  }
}
