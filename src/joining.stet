// Joins clusters that touch, so that one strong area is reported once. The clusters that the scan
// found are called parts here.
//
// A joined cluster is held to the same rules as any other: it stays within the population limit,
// and never steps from one empty district to another.

import ./clusters { Cluster, Findings, assign }
import ./region { Region }
import ./score { expected_signatures }

// Each part that no stronger one has taken in starts a cluster.
pub fn join_parts(region: Region, parts: Findings, population_limit: Int) -> Findings {
  var clusters = List<Cluster>(), numbers = List.filled(region.size(), 0)
  for strongest in parts.clusters {
    if numbers[strongest.districts[0]] != 0 { continue }

    districts = gather(region, parts, population_limit, strongest, edit numbers, clusters.size + 1)
    clusters.push(with_districts(region, strongest, districts))
  }

  Findings { clusters, numbers }
}

// Gives `number` to the districts of `strongest`, and to those of the parts that it takes in, and
// returns them. It takes the nearest first, and passes over any that has a number or doesn't fit.
fn gather(
  region: Region,
  parts: Findings,
  population_limit: Int,
  strongest: Cluster,
  edit numbers: [Int],
  number: Int,
) -> List<Int> {
  var members = copy strongest.districts, population = strongest.population, next = 0
  assign(edit numbers, members, number)
  while next < members.size {
    member = members[next]
    for neighbor in region.neighbors[member] {
      if parts.numbers[neighbor] == 0 or numbers[neighbor] != 0 { continue }
      if is_empty_land(region, member, neighbor) { continue }

      touched = parts.clusters[parts.numbers[neighbor] - 1]
      if touched.population > population_limit - population { continue }

      assign(edit numbers, touched.districts, number)
      members.extend(listed_from(region, touched.districts, neighbor))
      population += touched.population
    }

    next += 1
  }

  members
}

// Lists a connected group again, so that it begins at `entry` and each other district borders an
// earlier one. A part's own list begins at its center, which needn't be where it's touched.
fn listed_from(region: Region, group: [Int], entry: Int) -> List<Int> {
  var listed: List<Int> = [entry], unlisted = Set.of(group), next = 0
  unlisted.swap_remove(entry)
  while next < listed.size {
    member = listed[next]
    for neighbor in region.neighbors[member] {
      if is_empty_land(region, member, neighbor) { continue }
      if unlisted.swap_remove(neighbor) { listed.push(neighbor) }
    }

    next += 1
  }

  listed
}

fn is_empty_land(region: Region, a: Int, b: Int) -> Bool {
  region.populations[a] == 0 and region.populations[b] == 0
}

// Only the parts were tested against chance, so the score and the p-value stay the strongest's.
fn with_districts(region: Region, strongest: Cluster, take districts: List<Int>) -> Cluster {
  usual = districts.sum(district => region.usual[district])
  Cluster {
    population: districts.sum(district => region.populations[district]),
    signatures: districts.sum(district => region.signatures[district]),
    expected_signatures: expected_signatures(region, usual),
    score: strongest.score,
    p_value: strongest.p_value,
    districts,
  }
}
