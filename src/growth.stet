// Grows candidate clusters outward from a district.
//
// Growth looks only at borders and populations. So the real signatures and every reallocation are
// judged on the same candidates, which is what makes the comparison fair.
//
// A border between two districts with no people doesn't count. Such districts always fit the limit,
// so growth would otherwise run across any amount of empty land.

import ./region { Region }
import ./totals { has_no_repeats, total_of }

// Scratch space, so that growing a small group doesn't take time for every district on the map.
pub type Grower { is_member: List<Bool> }
  // No district is marked between calls, so one call can't affect the next.
  claim every is_marked in @is_member { not is_marked }

pub fn Grower.new(region: Region) -> Grower {
  claim result.is_for(region)

  Grower { is_member: List.filled(region.size(), false) }
}

pub spec fn Grower.is_for(self, region: Region) -> Bool { @is_member.size == region.size() }

// Each district after the first borders an earlier one, and one of those two has people.
pub spec fn is_connected(region: Region, group: [Int]) -> Bool {
  (every district in group { 0 <= district < region.size() }) and every at in 1..group.size {
    any earlier in 0..at {
      region.neighbors[group[earlier]].has(group[at])
        and (region.populations[group[earlier]] > 0 or region.populations[group[at]] > 0)
    }
  }
}

// What grows from `center`. Each member has a turn, in the order that they joined, at which it
// invites its neighbors. There can't be more turns than districts.
pub spec fn growth_from(region: Region, center: Int, population_limit: Int) -> [Int] {
  opaque

  claim every district in result { district == center or 0 <= district < region.size() }
  claim total_of(region.populations, [center]) > population_limit or result.first() == center

  if total_of(region.populations, [center]) > population_limit { return [] }
  after_turns(region, center, population_limit, region.size())
}

spec fn after_turns(region: Region, center: Int, population_limit: Int, turns: Int) -> [Int] {
  claim every district in result { district == center or 0 <= district < region.size() }
  claim result.first() == center

  if turns <= 0 { return [center] }
  group = after_turns(region, center, population_limit, turns - 1)
  member = group.get(turns - 1) else return group
  invited = region.neighbors.get(member) else return group
  after_inviting(region, population_limit, group, member, invited)
}

spec fn are_both_empty(region: Region, a: Int, b: Int) -> Bool {
  region.populations.get(a) == 0 and region.populations.get(b) == 0
}

// Each district that `member` invites joins, unless it's in the group already, or doesn't fit, or
// neither of the two has people.
spec fn after_inviting(
  region: Region,
  population_limit: Int,
  group: [Int],
  member: Int,
  invited: [Int],
) -> [Int] {
  claim every district in result { group.has(district) or invited.has(district) }
  claim group.is_prefix_of(result)

  last = invited.last() else return group
  so_far = after_inviting(region, population_limit, group, member, invited[..invited.size - 1])
  if are_both_empty(region, member, last) { return so_far }
  fits = total_of(region.populations, so_far + [last]) <= population_limit
  if fits and not so_far.has(last) { so_far + [last] } else { so_far }
}

// Each of these neighbors of `member` is in the group, or is too large to join it, unless neither
// of the two has people.
spec fn has_all_that_fit(
  region: Region,
  population_limit: Int,
  group: [Int],
  member: Int,
  others: [Int],
) -> Bool {
  every other in others {
    group.has(other)
      or are_both_empty(region, member, other)
      or total_of(region.populations, group) + (region.populations.get(other) else 0)
        > population_limit
  }
}

// Returns districts in the order that they join: the center, its neighbors, their neighbors and so
// on, passing over any that would break the population limit. Each prefix is a candidate cluster.
pub fn Grower.grow(edit self, region: Region, center: Int, population_limit: Int) -> List<Int> {
  proved require @is_for(region) and 0 <= center < region.size()
  claim @is_for(region)
  claim result == growth_from(region, center, population_limit)
  claim is_connected(region, result) and has_no_repeats(result)
  claim result.is_empty() or total_of(region.populations, result) <= population_limit

  // It starts whenever the center fits, and stops only when nothing fits across a border that
  // counts.
  claim region.populations[center] > population_limit or result.first() == center
  claim every member in result {
    has_all_that_fit(region, population_limit, result, member, region.neighbors[member])
  }

  var population: Int = region.populations[center]
  if population > population_limit { return [] }

  var members: List<Int> = [center], next = 0
  @is_member[center] = true
  while next < members.size {
    invariant members == after_turns(region, center, population_limit, next)
    invariant population == total_of(region.populations, members) and population <= population_limit

    member = members[next]
    is_empty = region.populations[member] == 0
    spec before = members
    spec invited = region.neighbors[member]
    for at, neighbor in region.neighbors[member] {
      invariant every district, is_marked in @is_member { is_marked == members.has(district) }
      invariant members == after_inviting(region, population_limit, before, member, invited[..at])
      invariant has_all_that_fit(region, population_limit, members, member, invited[..at])
      invariant is_connected(region, members)

      invariant population == total_of(region.populations, members)
        and population <= population_limit

      if @is_member[neighbor] or region.populations[neighbor] > population_limit - population {
        continue
      }

      if is_empty and region.populations[neighbor] == 0 { continue }

      @is_member[neighbor] = true
      members.push(neighbor)
      population += region.populations[neighbor]
    }

    next += 1
  }

  // The turns that are left change nothing.
  proof pigeonhole_in_range(members, member => member, 0, region.size())
  prove every turns in next..region.size() + 1 {
    after_turns(region, center, population_limit, turns) == members
  }

  for member in members { @is_member[member] = false }

  members
}
