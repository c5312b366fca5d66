// Grows candidate clusters outward from a district.
//
// Growth looks only at borders and populations. So the real signatures and every reallocation are
// judged on the same candidates, which is what makes the comparison fair.

import ./region { Region }

// Scratch space, so that growing a small group doesn't take time for every district on the map.
// No district is marked between calls.
pub type Grower { is_member: List<Bool> }

pub fn Grower.new(region: Region) -> Grower {
  Grower { is_member: List.filled(region.size(), false) }
}

// Returns districts in the order that they join: the center, its neighbors, their neighbors and so
// on, passing over any that would break the population limit. Each prefix is a candidate cluster.
pub fn Grower.grow(edit self, region: Region, center: Int, population_limit: Int) -> List<Int> {
  var population: Int = region.populations[center]
  if population > population_limit { return [] }

  var members: List<Int> = [center], next = 0
  @is_member[center] = true
  while next < members.size {
    for neighbor in region.neighbors[members[next]] {
      if @is_member[neighbor] or region.populations[neighbor] > population_limit - population {
        continue
      }

      @is_member[neighbor] = true
      members.push(neighbor)
      population += region.populations[neighbor]
    }

    next += 1
  }

  for member in members { @is_member[member] = false }
  members
}
