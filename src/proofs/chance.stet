// The lemmas that tie a batch's floats to the whole numbers of its reallocations.

part of chance

// One lane's sum and record are right, after the candidates that are prefixes of `group`.
spec fn is_scanned(
  region: Region,
  dealt: [Int],
  group: [Int],
  earlier: Score,
  signatures: F64,
  record: Score,
) -> Bool {
  0 <= total_of(dealt, group) <= max_total
    and identical(signatures, F64(total_of(dealt, group)))
    and if is_ceiling_safe(region) {
      identical(record, highest_of_prefixes(region, dealt, group, earlier))
    }
}

proof fn scans_one_more(
  region: Region,
  rows: [Row],
  lane: Int,
  members: [Int],
  at: Int,
  earlier: Score,
  signatures: F64,
  record: Score,
  usual: Count,
) {
  spec dealt = in_lane(rows, lane)
  spec group = members[..at + 1]
  spec sum = signatures + rows[members[at]][lane]

  require 0 <= at < members.size, has_no_repeats(members)
  require every member in members { 0 <= member < region.size() }
  require holds(rows, lane, dealt), keeps_the_total(region, dealt)
  require usual == total_of(region.usual, group)
  require is_scanned(region, dealt, members[..at], earlier, signatures, record)

  claim is_scanned(region, dealt, group, earlier, sum, raised(region, record, sum, usual))

  is_at_most_the_whole(region.usual, group)
  adds_exactly(region, rows, lane, members, at)
  if is_ceiling_safe(region) {
    prove ceiling_allows(region, total_of(dealt, group), usual, record)
    prove identical(
      raised(region, record, sum, usual),
      higher(record, group_score(region, dealt, group)),
    )
  }
}

proof fn adds_exactly(region: Region, rows: [Row], lane: Int, members: [Int], at: Int) {
  spec dealt = in_lane(rows, lane)
  spec sum = total_of(dealt, members[..at + 1])

  require 0 <= at < members.size, has_no_repeats(members)
  require every member in members { 0 <= member < region.size() }
  require holds(rows, lane, dealt), keeps_the_total(region, dealt)

  claim 0 <= total_of(dealt, members[..at]) <= sum <= region.total_signatures
  claim identical(F64(total_of(dealt, members[..at])) + rows[members[at]][lane], F64(sum))
  claim F64(sum).to_int() == sum and F64(sum).to_int(0, max_total) == sum

  is_at_most_the_whole(dealt, members[..at])
  floats_hold_counts(total_of(dealt, members[..at]), dealt[members[at]])
}

proof fn lane_reads_back(region: Region, rows: [Row], lane: Int, dealt: [Int]) {
  require keeps_the_total(region, dealt), holds(rows, lane, dealt)
  claim in_lane(rows, lane) == dealt
}

proof fn floats_hold_counts(a: Count, b: Count) {
  claim F64(a).to_int() == a
  claim identical(F64(a) + F64(b), F64(a + b))
}

proof fn batches_join_up(
  region: Region,
  population_limit: Int,
  seed: u64,
  batches: [List<F64>],
  reallocations: Int,
) {
  require every at, batch in batches {
    batch.size == min(lanes, reallocations - at * lanes)
      and are_highest(region, population_limit, seed, at * lanes, batch)
  }

  claim batches.flat_map(batch => batch).size == max(0, min(batches.size * lanes, reallocations))
  claim are_highest(region, population_limit, seed, 0, batches.flat_map(batch => batch))

  if batches.last() is some(last) {
    rest = batches[..batches.size - 1]
    batches_join_up(region, population_limit, seed, rest, reallocations)
  }
}
