// What a group of districts adds up to. Only claims use this.

pub spec fn has_no_repeats(group: [Int]) -> Bool {
  every at in 0..group.size {
    every earlier in 0..at { group[earlier] != group[at] }
  }
}

// What the group's districts add up to.
pub spec fn total_of(counts: [Int], group: [Int]) -> Int {
  group.sum(district => counts.get(district) else 0)
}

// The same, but a district that the group names twice is counted once.
pub spec fn total_among(counts: [Int], group: [Int]) -> Int {
  range_list(0, counts.size).sum(district => if group.has(district) { counts[district] } else { 0 })
}

pub proof fn counts_each_once(counts: [Int], group: [Int]) {
  require has_no_repeats(group), every district in group { 0 <= district < counts.size }
  claim total_of(counts, group) == total_among(counts, group)

  if group.last() is some(last) {
    rest = group[..group.size - 1]
    counts_each_once(counts, rest)
    sum_differs_at(
      range_list(0, counts.size),
      last,
      district => if group.has(district) { counts[district] } else { 0 },
      district => if rest.has(district) { counts[district] } else { 0 },
    )
  }
}

pub proof fn is_at_most_the_whole(counts: [Int], group: [Int]) {
  require has_no_repeats(group), every district in group { 0 <= district < counts.size }
  require every count in counts { count >= 0 }
  claim 0 <= total_of(counts, group) <= counts.sum()

  counts_each_once(counts, group)
}
