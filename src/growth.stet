// Grows candidate clusters outward from a district.
//
// Growth looks only at borders and populations. So the real signatures and every reallocation are
// judged on the same candidates, which is what makes the comparison fair.

import ./region { Region }
import ./totals { has_no_repeats, total_of }

// Scratch space, so that growing a small group doesn't take time for every district on the map.
// No district is marked between calls.
pub type Grower { is_member: List<Bool> }

pub fn Grower.new(region: Region) -> Grower {
  Grower { is_member: List.filled(region.size(), false) }
}

// Each district after the first borders an earlier one.
pub spec fn is_connected(region: Region, group: [Int]) -> Bool {
  (every district in group { 0 <= district < region.size() }) and every at in 1..group.size {
    any earlier in 0..at { region.neighbors[group[earlier]].has(group[at]) }
  }
}

// Returns districts in the order that they join: the center, its neighbors, their neighbors and so
// on, passing over any that would break the population limit. Each prefix is a candidate cluster.
pub fn Grower.grow(edit self, region: Region, center: Int, population_limit: Int) -> List<Int> {
  claim is_connected(region, result) and has_no_repeats(result)
  claim result.is_empty() or total_of(region.populations, result) <= population_limit

  var population: Int = region.populations[center]
  if population > population_limit { return [] }

  var members: List<Int> = [center], next = 0
  @is_member[center] = true
  while next < members.size {
    invariant every member in members { @is_member[member] }
    invariant population == total_of(region.populations, members) and population <= population_limit

    for neighbor in region.neighbors[members[next]] {
      invariant is_connected(region, members) and has_no_repeats(members)
      invariant population == total_of(region.populations, members)
        and population <= population_limit

      if @is_member[neighbor] or region.populations[neighbor] > population_limit - population {
        continue
      }

      @is_member[neighbor] = true
      members.push(neighbor)
      population += region.populations[neighbor]
    }

    next += 1
  }

  for member in members { @is_member[member] = false }
  members
}
