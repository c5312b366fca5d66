// Why parts that touch make a sound cluster.

part of joining

spec fn have_same_districts(a: [Int], b: [Int]) -> Bool {
  (every district in a { b.has(district) }) and every district in b { a.has(district) }
}

// What a sound cluster's districts are, whatever its other fields.
spec fn is_sound_group(region: Region, options: Options, group: [Int]) -> Bool {
  opaque

  signatures = total_of(region.signatures, group)
  usual = total_of(region.usual, group)
  group.size > 0
    and is_connected(region, group)
    and has_no_repeats(group)
    and total_of(region.populations, group) <= options.population_limit
    and is_above_average(region, signatures, usual)
    and has_excess(region, signatures, usual, options.least_excess)
}

// The members are in parts and had no number. Now they have this one, and nothing else has changed.
spec fn is_gathered(
  apart: [Int],
  before: [Int],
  after: [Int],
  members: [Int],
  number: Int,
) -> Bool {
  apart.size == after.size
    and before.size == after.size
    and (every district in members {
      0 <= district < after.size and apart[district] != 0 and before[district] == 0
    })
    and every district, now in after {
      now == if members.has(district) { number } else { before[district] }
    }
}

// A walk that never stops inside a connected group reaches all of it, wherever it began, since
// borders go both ways.
proof fn all_or_none_are_reached(region: Region, group: [Int], reached: [Int]) {
  require is_connected(region, group)
  require every a in group {
    every b in group {
      if reached.has(a) and touches(region, a, b) { reached.has(b) }
    }
  }

  claim every district in group { reached.has(district) == reached.has(group[0]) }

  if group.size > 1 {
    rest = group[..group.size - 1]
    all_or_none_are_reached(region, rest, reached)
  }
}

proof fn order_changes_no_total(counts: [Int], a: [Int], b: [Int]) {
  require has_no_repeats(a), has_no_repeats(b), have_same_districts(a, b)
  require every district in a { 0 <= district < counts.size }
  claim total_of(counts, a) == total_of(counts, b)

  counts_each_once(counts, a)
  counts_each_once(counts, b)
}

proof fn relisting_keeps_it_sound(
  region: Region,
  options: Options,
  cluster: Cluster,
  group: [Int],
) {
  require cluster.is_sound(region, options), have_same_districts(group, cluster.districts)
  require is_connected(region, group), has_no_repeats(group)
  claim is_sound_group(region, options, group)
  claim total_of(region.populations, group) == cluster.population

  // The limit and the excess depend on these three totals alone.
  order_changes_no_total(region.populations, group, cluster.districts)
  order_changes_no_total(region.signatures, group, cluster.districts)
  order_changes_no_total(region.usual, group, cluster.districts)
}

// If two groups each have the least excess, then so do both together.
proof fn touching_groups_are_sound(region: Region, options: Options, a: [Int], at: Int, b: [Int]) {
  require is_sound_group(region, options, a), is_sound_group(region, options, b)
  require 0 <= at < a.size,
    touches(region, a[at], b[0]),
    every district in b { not a.has(district) }
  require total_of(region.populations, a) + total_of(region.populations, b)
    <= options.population_limit
  claim is_sound_group(region, options, a + b)

  prove is_connected(region, a + b)
}

// Each of these districts that `member` touches is in no part, or has a number, or is in a part
// that has too many people to join a cluster with this population.
spec fn has_no_room_for(
  region: Region,
  options: Options,
  parts: Findings,
  numbers: [Int],
  population: Int,
  member: Int,
  others: [Int],
) -> Bool {
  every other in others {
    if touches(region, member, other)
        and numbers.get(other) == 0
        and parts.clusters.get((parts.numbers.get(other) else 0) - 1) is some(left) {
      population + left.population > options.population_limit
    }
  }
}

spec fn is_full(
  region: Region,
  options: Options,
  parts: Findings,
  numbers: [Int],
  group: [Int],
) -> Bool {
  opaque

  population = total_of(region.populations, group)
  every member in group {
    0 <= member < region.size()
      and has_no_room_for(
        region,
        options,
        parts,
        numbers,
        population,
        member,
        region.neighbors[member],
      )
  }
}

proof fn fewer_districts_total_less(counts: [Int], fewer: [Int], more: [Int]) {
  require has_no_repeats(fewer),
    has_no_repeats(more),
    every district in fewer { more.has(district) }
  require every district in more { 0 <= district < counts.size }
  require every count in counts { count >= 0 }
  claim total_of(counts, fewer) <= total_of(counts, more)

  counts_each_once(counts, fewer)
  counts_each_once(counts, more)
}

// An earlier cluster had no room for the part that it touches, so it has none for this whole
// cluster.
proof fn one_more_is_joined(
  region: Region,
  options: Options,
  parts: Findings,
  before: [Int],
  after: [Int],
  clusters: [Cluster],
  cluster: Cluster,
) {
  require are_sound(region, options, parts), cluster.is_sound(region, options)
  require every each in clusters { each.is_sound(region, options) }
  require joins_all_that_fit(region, options, clusters)
  require every each in clusters { is_full(region, options, parts, before, each.districts) }
  require numbers_match(before, clusters)
  require is_gathered(parts.numbers, before, after, cluster.districts, clusters.size + 1)
  require splits_no_part(parts.numbers, after)
  claim joins_all_that_fit(region, options, clusters + [cluster])
  claim every each in clusters { is_full(region, options, parts, after, each.districts) }

  prove every district in cluster.districts {
    parts.clusters[parts.numbers[district] - 1].population <= cluster.population
  } by {
    fewer_districts_total_less(
      region.populations,
      parts.clusters[parts.numbers[district] - 1].districts,
      cluster.districts,
    )
  }

  prove every each in clusters {
    if groups_touch(region, each.districts, cluster.districts) {
      each.population + cluster.population > options.population_limit
    }
  }
}

// A connected group of marked districts can't reach beyond a part that touches no other.
proof fn stays_in_a_lone_part(region: Region, parts: Findings, at: Int, group: [Int]) {
  require numbers_match(parts.numbers, parts.clusters), 0 <= at < parts.clusters.size
  require touches_no_other(region, parts.clusters, at), is_connected(region, group)
  require every district in group { parts.numbers.get(district) is some(number) and number != 0 }
  require any district in group { parts.clusters[at].districts.has(district) }
  claim every district in group { parts.clusters[at].districts.has(district) }

  lone = parts.clusters[at].districts

  all_or_none_are_reached(region, group, lone)
}

proof fn nothing_follows(start: [Int], group: [Int]) {
  require start.is_prefix_of(group),
    has_no_repeats(group),
    every district in group { start.has(district) }
  claim group == start
}

proof fn lone_parts_are_kept(region: Region, options: Options, parts: Findings, joined: Findings) {
  require are_sound(region, options, parts), are_sound(region, options, joined)
  require every each in parts.clusters { each.has_its_share_expected(region) }
  require every each in joined.clusters { each.has_its_share_expected(region) }
  require marks_the_same(parts.numbers, joined.numbers),
    follow_their_strongest(parts, joined.clusters)
  claim keeps_lone_parts(region, parts.clusters, joined.clusters)

  prove every at, lone in parts.clusters {
    if touches_no_other(region, parts.clusters, at) {
      any cluster in joined.clusters { identical(cluster, lone) }
    }
  } by {
    cluster = joined.clusters[joined.numbers[lone.districts[0]] - 1]
    prove cluster.is_sound(region, options) and cluster.districts.has(lone.districts[0])

    stays_in_a_lone_part(region, parts, at, cluster.districts)
    prove first_part(parts, cluster) == at + 1
    prove lone.districts.is_prefix_of(cluster.districts)
    nothing_follows(lone.districts, cluster.districts)
  }
}
