// Joins clusters that touch, so that one strong area is reported once. The clusters that the scan
// found are called parts here.
//
// A joined cluster is held to the same rules as any other: it stays within the population limit,
// and never steps from one empty district to another.

part proofs/joining

import ./clusters { Cluster, Findings, Options, assign, numbers_match }
import ./growth { is_connected }
import ./region { Region }
import ./score { expected_signatures, has_excess, is_above_average }
import ./totals { counts_each_once, has_no_repeats, total_of }

// Each cluster is what a reported one has to be, and the numbers say just what the clusters do.
pub spec fn are_sound(region: Region, options: Options, findings: Findings) -> Bool {
  findings.numbers.size == region.size()
    and numbers_match(findings.numbers, findings.clusters)
    and every cluster in findings.clusters { cluster.is_sound(region, options) }
}

// Just the same districts have a number.
pub spec fn marks_the_same(apart: [Int], together: [Int]) -> Bool {
  apart.size == together.size
    and every district, number in apart { (number == 0) == (together[district] == 0) }
}

// Two districts that had the same number still do.
pub spec fn splits_no_part(apart: [Int], together: [Int]) -> Bool {
  apart.size == together.size and every a in 0..apart.size {
    every b in 0..apart.size {
      if apart[a] == apart[b] { together[a] == together[b] }
    }
  }
}

// Each cluster begins with its strongest part and has that one's score and p-value, and they come
// in the order of those parts.
pub spec fn follow_their_strongest(parts: Findings, clusters: [Cluster]) -> Bool {
  opaque

  every at, cluster in clusters {
    is_led_by_its_strongest(parts, cluster) and every earlier in 0..at {
      first_part(parts, clusters[earlier]) < first_part(parts, cluster)
    }
  }
}

spec fn is_led_by_its_strongest(parts: Findings, cluster: Cluster) -> Bool {
  first = first_part(parts, cluster)
  strongest = parts.clusters.get(first - 1) else return false
  strongest.districts.is_prefix_of(cluster.districts)
    and identical(cluster.score, strongest.score)
    and identical(cluster.p_value, strongest.p_value)
    and every district in cluster.districts { (parts.numbers.get(district) else 0) >= first }
}

// The number of the part that the cluster's first district is in.
spec fn first_part(parts: Findings, cluster: Cluster) -> Int {
  parts.numbers.get(cluster.districts.first() else -1) else 0
}

// Two clusters touch only if together they'd break the population limit.
pub spec fn joins_all_that_fit(region: Region, options: Options, clusters: [Cluster]) -> Bool {
  opaque

  every at, cluster in clusters {
    every earlier in 0..at {
      if groups_touch(region, clusters[earlier].districts, cluster.districts) {
        clusters[earlier].population + cluster.population > options.population_limit
      }
    }
  }
}

// A part that touches no other is one of the clusters, in every field.
pub spec fn keeps_lone_parts(region: Region, parts: [Cluster], clusters: [Cluster]) -> Bool {
  opaque

  every at, lone in parts {
    if touches_no_other(region, parts, at) {
      any cluster in clusters { identical(cluster, lone) }
    }
  }
}

spec fn touches_no_other(region: Region, parts: [Cluster], at: Int) -> Bool {
  lone = parts.get(at) else return false
  every other_at, other in parts {
    other_at == at or not groups_touch(region, lone.districts, other.districts)
  }
}

spec fn groups_touch(region: Region, first: [Int], second: [Int]) -> Bool {
  any a in first {
    any b in second { touches(region, a, b) }
  }
}

// The two are neighbors, and one of them has people.
spec fn touches(region: Region, a: Int, b: Int) -> Bool {
  0 <= a < region.size()
    and region.neighbors[a].has(b)
    and (region.populations[a] > 0 or region.populations[b] > 0)
}

// Each part that no stronger one has taken in starts a cluster.
pub fn join_parts(region: Region, options: Options, parts: Findings) -> Findings {
  proved require are_sound(region, options, parts)
  proved require every each in parts.clusters { each.has_its_share_expected(region) }
  claim are_sound(region, options, result)
  claim marks_the_same(parts.numbers, result.numbers)
  claim splits_no_part(parts.numbers, result.numbers)
  claim follow_their_strongest(parts, result.clusters)
  claim joins_all_that_fit(region, options, result.clusters)
  claim keeps_lone_parts(region, parts.clusters, result.clusters)
  claim every cluster in result.clusters { cluster.has_its_share_expected(region) }

  var clusters = List<Cluster>(), numbers = List.filled(region.size(), 0)
  for at, strongest in parts.clusters {
    invariant numbers.size == region.size() and numbers_match(numbers, clusters)
    invariant splits_no_part(parts.numbers, numbers)
    invariant every district, number in parts.numbers {
      if number <= at { (number == 0) == (numbers[district] == 0) }
    }

    invariant every cluster in clusters { first_part(parts, cluster) <= at }

    if numbers[strongest.districts[0]] != 0 { continue }

    spec before = numbers
    districts = gather(region, options, parts, strongest, edit numbers, clusters.size + 1)
    cluster = with_districts(region, strongest, districts)
    prove first_part(parts, cluster) == at + 1
    prove is_led_by_its_strongest(parts, cluster)
    proof one_more_is_joined(region, options, parts, before, numbers, clusters, cluster)
    clusters.push(cluster)
  }

  joined = Findings { clusters, numbers }
  proof lone_parts_are_kept(region, options, parts, joined)
  joined
}

// Gives `number` to the districts of `strongest`, and to those of the parts that it takes in, and
// returns them. It takes the nearest first, and passes over any that has a number or doesn't fit.
fn gather(
  region: Region,
  options: Options,
  parts: Findings,
  strongest: Cluster,
  edit numbers: [Int],
  number: Int,
) -> List<Int> {
  proved require are_sound(region, options, parts) and splits_no_part(parts.numbers, numbers)
  proved require any each in parts.clusters { identical(each, strongest) }
  proved require number > 0 and every district in strongest.districts { numbers.get(district) == 0 }
  claim is_sound_group(region, options, result) and strongest.districts.is_prefix_of(result)
  claim is_gathered(parts.numbers, old numbers, numbers, result, number)
  claim splits_no_part(parts.numbers, numbers)
  claim is_full(region, options, parts, numbers, result)

  var members = copy strongest.districts, population = strongest.population, next = 0
  assign(edit numbers, members, number)
  while next < members.size {
    invariant population == total_of(region.populations, members)

    member = members[next]
    for at, neighbor in region.neighbors[member] {
      invariant is_sound_group(region, options, members)
        and strongest.districts.is_prefix_of(members)
      invariant population == total_of(region.populations, members)
      invariant is_gathered(parts.numbers, old numbers, numbers, members, number)
      invariant splits_no_part(parts.numbers, numbers)
      invariant members.get(next) == member
      invariant every done in members[..next] {
        has_no_room_for(region, options, parts, numbers, population, done, region.neighbors[done])
      }

      invariant has_no_room_for(
        region,
        options,
        parts,
        numbers,
        population,
        member,
        region.neighbors[member][..at],
      )

      if parts.numbers[neighbor] == 0 or numbers[neighbor] != 0 { continue }
      if is_empty_land(region, member, neighbor) { continue }

      touched = parts.clusters[parts.numbers[neighbor] - 1]
      if touched.population > options.population_limit - population { continue }

      added = listed_from(region, touched.districts, neighbor)
      proof relisting_keeps_it_sound(region, options, touched, added)
      proof touching_groups_are_sound(region, options, members, next, added)
      assign(edit numbers, added, number)
      members.extend(added)
      population += touched.population
    }

    next += 1
  }

  members
}

// Lists a connected group again, so that it begins at `entry` and each other district borders an
// earlier one. A part's own list begins at its center, which needn't be where it's touched.
fn listed_from(region: Region, group: [Int], entry: Int) -> List<Int> {
  proved require is_connected(region, group) and group.has(entry)
  claim result.first() == entry and is_connected(region, result) and has_no_repeats(result)
  claim have_same_districts(result, group)

  var listed: List<Int> = [entry], unlisted = Set.of(group), next = 0
  unlisted.swap_remove(entry)
  while next < listed.size {
    invariant listed.first() == entry and is_connected(region, listed) and has_no_repeats(listed)
    invariant every district in listed { group.has(district) }
    invariant every district: Int {
      unlisted.has(district) == (group.has(district) and not listed.has(district))
    }

    invariant every done in listed[..next] {
      every other in region.neighbors[done] {
        not (touches(region, done, other) and unlisted.has(other))
      }
    }

    member = listed[next]
    for at, neighbor in region.neighbors[member] {
      invariant listed.first() == entry and is_connected(region, listed) and has_no_repeats(listed)
      invariant every district in listed { group.has(district) }
      invariant every district: Int {
        unlisted.has(district) == (group.has(district) and not listed.has(district))
      }

      invariant listed.get(next) == member
      invariant every done in listed[..next] {
        every other in region.neighbors[done] {
          not (touches(region, done, other) and unlisted.has(other))
        }
      }

      invariant every other in region.neighbors[member][..at] {
        not (touches(region, member, other) and unlisted.has(other))
      }

      if is_empty_land(region, member, neighbor) { continue }
      if unlisted.swap_remove(neighbor) { listed.push(neighbor) }
    }

    next += 1
  }

  proof all_or_none_are_reached(region, group, listed)
  listed
}

fn is_empty_land(region: Region, a: Int, b: Int) -> Bool {
  region.populations[a] == 0 and region.populations[b] == 0
}

// Only the parts were tested against chance, so the score and the p-value stay the strongest's.
fn with_districts(region: Region, strongest: Cluster, take districts: List<Int>) -> Cluster {
  proved require is_connected(region, districts) and total_of(region.usual, districts) > 0
  claim result.has_its_share_expected(region)
  claim result.districts == old districts
  claim result.population == total_of(region.populations, result.districts)
  claim result.signatures == total_of(region.signatures, result.districts)

  usual = districts.sum(district => region.usual[district])
  Cluster {
    population: districts.sum(district => region.populations[district]),
    signatures: districts.sum(district => region.signatures[district]),
    expected_signatures: expected_signatures(region, usual),
    score: strongest.score,
    p_value: strongest.p_value,
    districts,
  }
}
