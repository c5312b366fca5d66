// A slow, plain scan for the tests of the other modules, written from README.md and NOTES.md. It
// reads the caller's arrays and calls none of the code that it checks, so keep it that way.

import ./samples { Sample }

// A border between two districts that both have no people doesn't count.
fn are_neighbors(sample: Sample, a: Int, b: Int) -> Bool {
  if sample.populations[a] == 0 and sample.populations[b] == 0 { return false }
  sample.neighbors[sample.neighbor_starts[a]..sample.neighbor_starts[a + 1]].has(b)
}

// The districts that grow from `center`, one ring around it at a time.
pub fn plain_growth(sample: Sample, center: Int, population_limit: Int) -> List<Int> {
  if sample.populations[center] > population_limit { return [] }

  var group: List<Int> = [center], ring: List<Int> = [center]
  while not ring.is_empty() {
    inside = group.size
    for member in ring {
      for other in 0..sample.populations.size {
        if not are_neighbors(sample, member, other) or group.has(other) { continue }
        people = (group + [other]).sum(district => sample.populations[district])
        if people <= population_limit { group.push(other) }
      }
    }

    ring = group[inside..]
  }

  group
}

// Every group that the scan may report, by center and then by size.
pub fn plain_groups(sample: Sample, population_limit: Int) -> List<List<Int>> {
  var groups = List<List<Int>>()
  for center in 0..sample.populations.size {
    grown = plain_growth(sample, center, population_limit)
    for size in 1..=grown.size { groups.push(grown[..size]) }
  }

  groups
}

pub data Scored {
  districts: List<Int>,
  population: Int,
  usual: Int,
  signatures: Int,
  expected: F64,
  score: F64,
}

// How much a district usually signs. Its people stand in if that isn't given, and a district with
// people counts as signing at least 1.
fn plain_usual(sample: Sample, district: Int) -> Int {
  people = sample.populations[district]
  if sample.usual.is_empty() { people } else { max(sample.usual[district], min(people, 1)) }
}

// Scores each group that has more than expected, if the districts had these signatures.
pub fn plain_scores(sample: Sample, groups: [List<Int>], dealt: [Int]) -> List<Scored> {
  usuals = List.filled_by(dealt.size, district => plain_usual(sample, district))
  (total, all_usual) = (dealt.sum(), usuals.sum())
  groups.filter_map(districts => {
    population = districts.sum(district => sample.populations[district])
    usual = districts.sum(district => usuals[district])
    signatures = districts.sum(district => dealt[district])
    if i128(signatures) * i128(all_usual) <= i128(total) * i128(usual) { return none }

    expected = F64(total) * F64(usual) / F64(all_usual)
    score = log_term(signatures, expected) + log_term(total - signatures, F64(total) - expected)
    Scored { districts, population, usual, signatures, expected, score }
  })
}

// Kulldorff's ratio has one of these for the group, and one for the rest of the map.
fn log_term(seen: Int, expected: F64) -> F64 {
  if seen == 0 { 0.0 } else { F64(seen) * (F64(seen) / expected).ln() }
}

// Whether the group's real signatures are at least `percent` percent more than expected.
pub fn has_plain_excess(sample: Sample, group: Scored, percent: Int) -> Bool {
  // Both are multiplied by the map's usual signatures, so that they're whole numbers.
  all_usual =
    List.filled_by(sample.populations.size, district => plain_usual(sample, district)).sum()
  seen = i128(group.signatures) * i128(all_usual)
  expected = i128(sample.signatures.sum()) * i128(group.usual)
  (seen - expected) * 100 >= expected * i128(percent)
}

pub fn plain_touch(sample: Sample, first: [Int], second: [Int]) -> Bool {
  first.any(a => second.any(b => are_neighbors(sample, a, b)))
}

// Sorts the parts into chains, whatever their population. A chain has its parts' positions in
// order, and the chains are in the order of their first parts.
pub fn plain_chains(sample: Sample, parts: [List<Int>]) -> List<List<Int>> {
  var chains = List<List<Int>>()
  for at, districts in parts {
    touched = chains.filter(chain => chain.any(each => plain_touch(sample, parts[each], districts)))
    chains.retain(chain => not touched.has(chain))
    chains.push((touched.flatten() + [at]).sorted())
  }

  chains.sorted()
}
