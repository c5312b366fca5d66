// Finds out how strong a cluster chance alone produces, by scanning random reallocations.

part proofs/chance

import parallel
import ./growth { Grower, growth_from }
import ./reallocation { keeps_the_total, reallocate, reallocation }
import ./region { Count, Region, max_total }
import ./score { Ceiling, Score, ceiling_allows, group_score, is_ceiling_safe, score }
import ./totals { has_no_repeats, is_at_most_the_whole, total_of }

// Reallocations are scanned this many at a time, side by side, so that they share the work of
// growing the candidates and the processor can use vectors.
const lanes = 128

// A number for each reallocation of a batch. A float holds any Count exactly.
type Row = [F64; lanes]

// Two groups with different counts can have the same score on paper, and round differently. So a
// reallocation that's this close to a real score ties with it, or the p-value would be too small.
const tie_margin = 1e-7

// The highest score anywhere on the map in each reallocation, from low to high. Judging a cluster
// against these allows for the many candidates that were tried.
pub type Chance { highest_scores: List<F64> }
  claim every value in @highest_scores { value >= 0.0 }
  claim every at in 0..@highest_scores.size {
    every earlier in 0..at { @highest_scores[earlier] <= @highest_scores[at] }
  }

pub fn Chance.new(region: Region, population_limit: Int, reallocations: Int, seed: u64) -> Chance {
  proved require reallocations >= 0
  claim result.size() == reallocations
  claim if is_ceiling_safe(region) {
    every real_score: Score {
      result.as_strong(real_score)
        == reallocations_as_strong(region, population_limit, reallocations, seed, real_score)
    }
  }

  batches = parallel.filled_by(reallocations.ceil_div(lanes), batch => {
    first = batch * lanes
    scan_reallocations(region, population_limit, seed, first, min(lanes, reallocations - first))
  })

  var highest_scores = batches.flatten()
  proof batches_join_up(region, population_limit, seed, batches, reallocations)
  highest_scores.sort_by(each => each)
  Chance { highest_scores }
}

// The share of maps that have a cluster at least this strong. The real map counts as one of them.
pub fn Chance.p_value(self, real_score: Score) -> F64 {
  claim identical(result, share_of_maps(@as_strong(real_score), @size()))

  least = real_score - tie_margin
  weaker = @highest_scores.partition_point(each => each < least)
  (F64(@highest_scores.size - weaker) + 1.0) / (F64(@highest_scores.size) + 1.0)
}

pub spec fn Chance.size(self) -> Int { @highest_scores.size }

pub spec fn Chance.as_strong(self, real_score: Score) -> Int {
  claim 0 <= result <= @size()

  @highest_scores.count(each => is_as_strong(each, real_score))
}

spec fn is_as_strong(by_chance: F64, real_score: Score) -> Bool { by_chance >= real_score - 1e-7 }

// The p-value when this many of the reallocations are as strong as the real map.
pub spec fn share_of_maps(as_strong: Int, reallocations: Int) -> F64 {
  (F64(Size.of(as_strong) else 0) + 1.0) / (F64(Size.of(reallocations) else 0) + 1.0)
}

// How many of a seed's first reallocations have a candidate, anywhere, that's this strong.
pub spec fn reallocations_as_strong(
  region: Region,
  population_limit: Int,
  reallocations: Int,
  seed: u64,
  real_score: Score,
) -> Int {
  range_list(0, reallocations).count(
    number => is_as_strong(
      highest_score(region, population_limit, reallocation(region, seed, number)),
      real_score,
    )
  )
}

// The highest score of any candidate on a map with these signatures, or 0 if none is above average.
pub spec fn highest_score(region: Region, population_limit: Int, dealt: [Int]) -> Score {
  opaque

  highest_of_centers(region, population_limit, dealt, region.size())
}

spec fn highest_of_centers(
  region: Region,
  population_limit: Int,
  dealt: [Int],
  centers: Int,
) -> Score {
  if centers <= 0 { return 0.0 }
  earlier = highest_of_centers(region, population_limit, dealt, centers - 1)
  highest_of_prefixes(region, dealt, growth_from(region, centers - 1, population_limit), earlier)
}

spec fn highest_of_prefixes(region: Region, dealt: [Int], members: [Int], earlier: Score) -> Score {
  if members.is_empty() { return earlier }
  shorter = highest_of_prefixes(region, dealt, members[..members.size - 1], earlier)
  higher(shorter, group_score(region, dealt, members))
}

spec fn higher(record: Score, challenger: Score?) -> Score {
  if challenger is some(value) and value > record { value } else { record }
}

// Returns the highest scores of `count` reallocations, starting with number `first`.
fn scan_reallocations(
  region: Region,
  population_limit: Int,
  seed: u64,
  first: Int,
  count: Int,
) -> List<F64> {
  proved require 0 <= count <= lanes and 0 <= first <= Int.max_value() - count
  claim never panics except [score]
  claim result.size == count and are_highest(region, population_limit, seed, first, result)

  dealt = reallocate_batch(region, seed, first, count)
  scan_batch(region, population_limit, dealt, count)
}

spec fn are_highest(
  region: Region,
  population_limit: Int,
  seed: u64,
  first: Int,
  scores: [F64],
) -> Bool {
  every at, value in scores {
    value >= 0.0
      and if is_ceiling_safe(region) {
        identical(
          value,
          highest_score(region, population_limit, reallocation(region, seed, first + at)),
        )
      }
  }
}

// Returns the highest score in each of the first `count` lanes.
simd fn scan_batch(region: Region, population_limit: Int, dealt: [Row], count: Int) -> List<F64> {
  // Whatever is scanned has exactly the real number of signatures.
  proved require is_batch(region, dealt, count)
  claim result.size == count
  claim every value in result { value >= 0.0 }
  claim if is_ceiling_safe(region) {
    every lane, value in result {
      identical(value, highest_score(region, population_limit, in_lane(dealt, lane)))
    }
  }

  var grower = Grower(region), records = Records {}
  for center in 0..region.size() {
    invariant if is_ceiling_safe(region) {
      every lane in 0..count {
        identical(
          records.highest[lane],
          highest_of_centers(region, population_limit, in_lane(dealt, lane), center),
        )
      }
    }

    members = grower.grow(region, center, population_limit)
    var signatures: Row = [0.0; lanes], usual = 0
    spec earlier = records.highest
    for at, member in members {
      invariant usual == total_of(region.usual, members[..at])
      invariant every lane in 0..count {
        is_scanned(
          region,
          in_lane(dealt, lane),
          members[..at],
          earlier[lane],
          signatures[lane],
          records.highest[lane],
        )
      }

      proof is_at_most_the_whole(region.usual, members[..at + 1])
      prove every lane in 0..count {
        (signatures[lane] + dealt[member][lane]).to_int(0, max_total) is not none
      } by {
        adds_exactly(region, dealt, lane, members, at)
      }

      usual += region.usual[member]
      spec sums = signatures
      spec highest = records.highest
      records.add(region, edit signatures, dealt[member], usual, count)
      prove every lane in 0..count {
        is_scanned(
          region,
          in_lane(dealt, lane),
          members[..at + 1],
          earlier[lane],
          signatures[lane],
          records.highest[lane],
        )
      } by {
        scans_one_more(
          region,
          dealt,
          lane,
          members,
          at,
          earlier[lane],
          sums[lane],
          highest[lane],
          usual,
        )
      }
    }
  }

  records.highest[..count]
}

// The highest score so far in each lane, and its square root, which is what a ceiling asks for.
type Records { highest: Row = [0.0; lanes], roots: Row = [0.0; lanes] }
  claim every lane in 0..lanes {
    @highest[lane] >= 0.0 and identical(@roots[lane], @highest[lane].sqrt())
  }

// Adds a district's row to a candidate's signatures, and scores the larger candidate.
inline fn Records.add(
  edit self,
  region: Region,
  edit signatures: Row,
  row: Row,
  usual: Count,
  count: Int,
) {
  proved require 0 <= count <= lanes and usual <= region.total_usual
  proved require every lane in 0..count {
    (signatures[lane] + row[lane]).to_int(0, max_total) is not none
  }

  claim every lane in 0..lanes {
    identical(signatures[lane], (old signatures)[lane] + row[lane])
  }

  claim every lane in 0..count {
    identical(@highest[lane], raised(region, (old @highest)[lane], signatures[lane], usual))
  }

  // Hardly any candidate sets a record, and the ceiling shows that without a logarithm.
  ceiling = Ceiling(region, usual)
  var contenders = 0
  for lane in 0..lanes {
    invariant contenders > 0
      or every done in 0..lane { not ceiling.may_beat(signatures[done], @roots[done]) }

    signatures[lane] += row[lane]
    contenders += Int(ceiling.may_beat(signatures[lane], @roots[lane]))
  }

  if contenders == 0 { return }
  for lane in 0..count {
    if not ceiling.may_beat(signatures[lane], @roots[lane]) { continue }
    whole = signatures[lane].to_int() else panic("a sum of counts is finite")
    value = score(region, whole, usual) else continue
    if value <= @highest[lane] { continue }
    @highest[lane] = value
    @roots[lane] = value.sqrt()
  }
}

// What one lane's record becomes after a candidate.
spec fn raised(region: Region, record: Score, signatures: F64, usual: Count) -> Score {
  if usual > region.total_usual { return record }
  if not Ceiling(region, usual).may_beat(signatures, record.sqrt()) { return record }
  whole = signatures.to_int(0, max_total) else return record
  higher(record, score(region, whole, usual))
}

// Returns a row for each district, with `count` reallocations that start at number `first`. The
// lanes beyond those have no signatures.
fn reallocate_batch(region: Region, seed: u64, first: Int, count: Int) -> List<Row> {
  proved require 0 <= count <= lanes and 0 <= first <= Int.max_value() - count
  claim is_batch(region, result, count)
  claim every lane in 0..count {
    in_lane(result, lane) == reallocation(region, seed, first + lane)
  }

  var rows = List<Row>.filled(region.size(), [0.0; lanes])
  for lane in 0..count {
    invariant every done in 0..lane {
      keeps_the_total(region, reallocation(region, seed, first + done))
    }

    invariant every done in 0..lane { holds(rows, done, reallocation(region, seed, first + done)) }

    dealt = reallocate(region, seed, first + lane)
    prove dealt == reallocation(region, seed, first + lane)
    for district, share in dealt { rows[district][lane] = F64(share) }
  }

  prove every lane in 0..count {
    in_lane(rows, lane) == reallocation(region, seed, first + lane)
  } by {
    lane_reads_back(region, rows, lane, reallocation(region, seed, first + lane))
  }

  rows
}

// Each of the first `count` lanes has whole numbers, which add up to the real total.
spec fn is_batch(region: Region, rows: [Row], count: Int) -> Bool {
  rows.size == region.size() and 0 <= count <= lanes and every lane in 0..count {
    holds(rows, lane, in_lane(rows, lane)) and keeps_the_total(region, in_lane(rows, lane))
  }
}

// Each district's signatures in one lane.
spec fn in_lane(rows: [Row], lane: Int) -> [Int] {
  rows.map(row => (row.get(lane) else 0.0).to_int() else 0)
}

// The lane's floats are exactly these whole numbers.
spec fn holds(rows: [Row], lane: Int, dealt: [Int]) -> Bool {
  opaque

  0 <= lane < lanes
    and rows.size == dealt.size
    and every district, row in rows { identical(row[lane], F64(dealt[district])) }
}
