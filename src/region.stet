// Checks the caller's flat arrays, and turns them into the form that the other modules work on.

// The statistics are worked out in floats, which lose too many digits on totals far beyond this.
pub const max_total = 1_000_000_000_000

// A number of people or of signatures.
pub type Count = Int where 0 <= it <= max_total

// The caller's arrays. Districts are numbered from 0, and the neighbors of district d are
// `neighbors[neighbor_starts[d]..neighbor_starts[d + 1]]`.
pub data Districts {
  signatures: [Int],
  populations: [Int],
  neighbor_starts: [Int],
  neighbors: [Int],
}

// The districts that one district lists.
pub fn Districts.listed_by(self, district: Int) -> [Int] {
  @neighbors[@neighbor_starts[district]..@neighbor_starts[district + 1]]
}

// What the caller's arrays have to be, as README.md and NOTES.md give it.
pub spec fn Districts.is_valid(self) -> Bool {
  @signatures.size == @populations.size
    and @is_divided_into_lists()
    and are_counts(@signatures)
    and are_counts(@populations)
    and (every district, people in @populations { people > 0 or @signatures[district] == 0 })
    and @has_two_way_borders()
}

pub spec fn Districts.has_two_way_borders(self) -> Bool {
  every district in 0..@populations.size {
    every other in @list(district) {
      0 <= other < @populations.size and @list(other).has(district)
    }
  }
}

pub spec fn Districts.is_divided_into_lists(self) -> Bool {
  @neighbor_starts.size == @populations.size + 1
    and @neighbor_starts[0] == 0
    and @neighbor_starts[@populations.size] == @neighbors.size
    and every at in 1..@neighbor_starts.size { @neighbor_starts[at - 1] <= @neighbor_starts[at] }
}

// The claims' own reading of a district's list, so that a slip in `listed_by` doesn't change them.
pub spec fn Districts.list(self, district: Int) -> [Int] {
  start = @neighbor_starts.get(district) else return []
  end = @neighbor_starts.get(district + 1) else return []
  if 0 <= start <= end <= @neighbors.size { @neighbors[start..end] } else { [] }
}

pub spec fn are_counts(numbers: [Int]) -> Bool {
  (every number in numbers { number >= 0 }) and numbers.sum() <= 1_000_000_000_000
}

// What the caller's usual signatures have to be. An empty list means that none are given.
pub spec fn are_valid_usual(given: [Int], populations: [Int]) -> Bool {
  given.is_empty()
    or (given.size == populations.size
      and (every district, number in given {
        number == 0 or (number > 0 and populations[district] > 0)
      })
      and (populations.sum() == 0 or any number in given { number > 0 })
      and counted_usual(given, populations).sum() <= 1_000_000_000_000)
}

// What each district counts as usually signing: its population if none are given, and otherwise the
// caller's number, or 1 if that's 0 and it has people.
pub spec fn counted_usual(given: [Int], populations: [Int]) -> [Int] {
  if given.is_empty() { return populations }
  range_list(0, given.size)
    .map(at => if given[at] == 0 and (populations.get(at) else 0) > 0 { 1 } else { given[at] })
}

// The first number in a case is the district that's at fault.
pub type DistrictsProblem =
  | sizes_differ
  | bad_neighbor_starts
  | negative_count(Int)
  | total_too_large
  | signatures_without_people(Int)
  | unknown_neighbor(Int, Int)
  | one_way_neighbor(Int, Int)
  | wrong_usual_size
  | negative_usual(Int)
  | usual_without_people(Int)
  | usual_all_zero
  | usual_too_large

DistrictsProblem is Shown {
  fn text(self) -> Text {
    match self {
      :sizes_differ => "signatures and populations must have the same length"
      :bad_neighbor_starts =>
        "neighbor starts must go from 0 to the length of neighbors without falling, "
          + "and have one entry more than there are districts"
      :negative_count(district) => "district {district} has a negative count"
      :total_too_large => "signatures and populations must each add up to at most {max_total}"
      :signatures_without_people(district) => "district {district} has signatures but no people"
      :unknown_neighbor(district, other) =>
        "district {district} lists {other} as a neighbor, but there is no such district"
      :one_way_neighbor(district, other) =>
        "district {district} lists {other} as a neighbor, but {other} doesn't list {district}"
      :wrong_usual_size => "usual signatures must have one entry for each district, or be empty"
      :negative_usual(district) => "district {district} has negative usual signatures"
      :usual_without_people(district) => "district {district} has usual signatures but no people"
      :usual_all_zero => "usual signatures can't all be 0 on a map that has people"
      :usual_too_large => "usual signatures must add up to at most {max_total}, "
        + "counting 1 for each district that has people and a usual of 0"
    }
  }
}

// Districts that have been checked. Each list of neighbors is in order, has no repeats and leaves
// out the district itself.
pub type Region {
  pub readonly signatures: List<Count>,
  pub readonly populations: List<Count>,
  // How much each district usually signs, which decides its share of the expected signatures. It's
  // the populations, if the caller gives none.
  pub readonly usual: List<Count>,
  pub readonly neighbors: List<List<Int>>,
  pub readonly total_signatures: Count,
  pub readonly total_population: Count,
  pub readonly total_usual: Count,
}
  claim @signatures.size == @populations.size and @neighbors.size == @populations.size
  claim @total_signatures == @signatures.sum() and @total_population == @populations.sum()
  claim @usual.size == @populations.size and @total_usual == @usual.sum()
  claim @total_signatures == 0 or (@total_population > 0 and @total_usual > 0)
  claim every district, people in @populations { (people > 0) == (@usual[district] > 0) }
  claim every district, people in @populations { people > 0 or @signatures[district] == 0 }
  claim every district, others in @neighbors {
    is_rising(others)
      and every other in others { 0 <= other < @neighbors.size and other != district }
  }
  claim is_two_way(@neighbors)

pub fn Region.size(self) -> Size { @populations.size }

// It has the caller's counts, and each of the caller's borders exactly once.
pub spec fn Region.is_copy_of(self, districts: Districts) -> Bool {
  @signatures == districts.signatures
    and @populations == districts.populations
    and every district, neighbors in @neighbors {
      is_tidied(neighbors, district, districts.list(district))
    }
}

pub spec fn is_tidied(neighbors: [Int], district: Int, listed: [Int]) -> Bool {
  (every other in neighbors { other != district and listed.has(other) })
    and (every other in listed { other == district or neighbors.has(other) })
    and is_rising(neighbors)
}

pub spec fn is_rising(numbers: [Int]) -> Bool {
  every at in 1..numbers.size { numbers[at - 1] < numbers[at] }
}

pub fn Region.new(districts: Districts, usual_signatures: [Int] = []) -> Region
    fails DistrictsProblem {
  claim succeeds
    == (districts.is_valid() and are_valid_usual(usual_signatures, districts.populations))
  claim if succeeds { result.is_copy_of(districts) }
  claim if succeeds {
    result.usual == counted_usual(usual_signatures, districts.populations)
  }

  size = districts.populations.size
  if districts.signatures.size != size { fail :sizes_differ }
  if not has_valid_starts(districts) { fail :bad_neighbor_starts }

  (signatures, total_signatures) = checked_counts(districts.signatures)
  (populations, total_population) = checked_counts(districts.populations)
  for district in 0..size {
    if signatures[district] > 0 and populations[district] == 0 {
      fail :signatures_without_people(district)
    }
  }

  neighbors = checked_borders(districts)
  (usual, total_usual) = checked_usual(usual_signatures, populations)
  Region {
    signatures,
    populations,
    usual,
    neighbors,
    total_signatures,
    total_population,
    total_usual,
  }
}

fn has_valid_starts(districts: Districts) -> Bool {
  claim result == districts.is_divided_into_lists()

  starts = districts.neighbor_starts
  starts.size == districts.populations.size + 1
    and starts[0] == 0
    and starts[starts.size - 1] == districts.neighbors.size
    and starts.is_sorted()
}

// Returns the counts and their total.
fn checked_counts(numbers: [Int]) -> (List<Count>, Count) fails DistrictsProblem {
  claim succeeds == are_counts(numbers)
  claim if succeeds { result.0 == numbers and result.1 == result.0.sum() }

  var counts = List<Count>(), total: Count = 0
  for district, number in numbers {
    if number < 0 { fail :negative_count(district) }
    if number > max_total - total { fail :total_too_large }
    counts.push(number)
    total += number
  }

  (counts, total)
}

// Returns what each district counts as usually signing, and the total.
fn checked_usual(given: [Int], populations: [Count]) -> (List<Count>, Count)
    fails DistrictsProblem {
  proved require populations.sum() <= max_total
  claim succeeds == are_valid_usual(given, populations)
  claim if succeeds {
    result.0 == counted_usual(given, populations) and result.1 == result.0.sum()
  }

  if given.is_empty() { return (populations, populations.sum()) }
  if given.size != populations.size { fail :wrong_usual_size }
  for district, number in given {
    if number < 0 { fail :negative_usual(district) }
    if number > 0 and populations[district] == 0 { fail :usual_without_people(district) }
  }

  if given.all(number => number == 0) and populations.sum() > 0 { fail :usual_all_zero }

  // If nothing were expected of a district's people, one signature there would score infinity.
  counted = List.filled_by(given.size, district => {
    if given[district] == 0 and populations[district] > 0 { 1 } else { given[district] }
  })

  prove counted == counted_usual(given, populations)
  checked_counts(counted) catch :total_too_large { fail :usual_too_large }
}

// Returns each district's neighbors.
fn checked_borders(districts: Districts) -> List<List<Int>> fails DistrictsProblem {
  proved require districts.is_divided_into_lists()
  claim succeeds == districts.has_two_way_borders()
  claim if succeeds {
    result.size == districts.populations.size
      and is_two_way(result)
      and every district, others in result { is_tidied(others, district, districts.list(district)) }
  }

  size = districts.populations.size
  var neighbors = List<List<Int>>()
  for district in 0..size {
    invariant neighbors.size == district
    invariant every done, others in neighbors { is_tidied(others, done, districts.list(done)) }
    invariant every done in 0..district {
      every other in districts.list(done) { 0 <= other < size }
    }

    neighbors.push(checked_neighbors(district, districts.listed_by(district), size))
  }

  check_both_ways(neighbors)
  neighbors
}

spec fn is_two_way(neighbors: [List<Int>]) -> Bool {
  opaque

  every district, others in neighbors {
    every other in others {
      0 <= other < neighbors.size and neighbors[other].has(district)
    }
  }
}

fn checked_neighbors(district: Int, listed: [Int], size: Size) -> List<Int> fails DistrictsProblem {
  claim succeeds == every other in listed { 0 <= other < size }
  claim if succeeds { is_tidied(result, district, listed) }

  if listed.first_where(other => not (0 <= other < size)) is some(other) {
    fail :unknown_neighbor(district, other)
  }

  var neighbors = listed.filter(other => other != district)
  neighbors.sort()
  neighbors.dedup()
  neighbors
}

fn check_both_ways(neighbors: [List<Int>]) fails DistrictsProblem {
  proved require every others in neighbors { is_rising(others) }
  claim succeeds == is_two_way(neighbors)

  for district, others in neighbors {
    for other in others {
      back = neighbors[other]
      if back.get(back.partition_point(each => each < district)) != district {
        fail :one_way_neighbor(district, other)
      }
    }
  }
}

// The order of a neighbor list, a repeat in it, and a district that lists itself make no difference
// to a region, and the other modules see nothing else of the caller's arrays.
pub proof fn only_the_borders_matter(
  a: Region,
  first: Districts,
  b: Region,
  second: Districts,
  usual_signatures: [Int],
) {
  require a.is_copy_of(first), b.is_copy_of(second)
  require a.usual == counted_usual(usual_signatures, first.populations)
  require b.usual == counted_usual(usual_signatures, second.populations)
  require first.signatures == second.signatures, first.populations == second.populations
  require every district in 0..first.populations.size {
    every other in 0..first.populations.size {
      other == district or first.list(district).has(other) == second.list(district).has(other)
    }
  }

  claim identical(a, b)

  prove every district in 0..a.size() { a.neighbors[district] == b.neighbors[district] } by {
    same_members_sorted(a.neighbors[district], b.neighbors[district], (x, y) => x < y)
  }
}

pub proof fn populations_are_the_default_usual(districts: Districts) {
  require districts.is_valid()
  claim are_valid_usual(districts.populations, districts.populations)
  claim identical(Region(districts, districts.populations), Region(districts))

  only_the_borders_matter(
    Region(districts, districts.populations),
    districts,
    Region(districts),
    districts,
    [],
  )
}
