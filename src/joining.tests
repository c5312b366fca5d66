import ./clusters { Options, scan }
import ./samples { Sample, row, with_borders }

// Returns the parts, and what joining makes of them.
fn scan_and_join(
  sample: Sample,
  population_limit: Int,
  least_excess: Int = 0,
) -> (Findings, Findings) {
  options = Options {
    population_limit,
    reallocations: 99,
    significance: 0.01,
    seed: 1,
    least_excess,
  }

  parts = scan(sample.region(), options)
  (parts, join_parts(sample.region(), options, parts))
}

fn lists(findings: Findings) -> List<List<Int>> {
  findings.clusters.map(cluster => cluster.districts)
}

test "a part is listed again from where it's touched" {
  sample =
    row([900, 400, 1_000, 50, 50, 50], [1_000; 6]).with_usual([10, 600, 2_900, 2_000, 2_000, 2_000])
  (parts, joined) = scan_and_join(sample, 20_000)
  expect lists(parts) == [[0], [2, 1]]
  expect lists(joined) == [[0, 1, 2]]
}

// Five strong districts in a row, each beside a weak one. A least excess of 65 makes each a part.
fn strong_line() -> Sample {
  with_borders([10, 10, 10, 10, 10, 300, 320, 400, 380, 350], [1_000; 10], [
    (0, 5),
    (1, 6),
    (2, 7),
    (3, 8),
    (4, 9),
    (5, 6),
    (6, 7),
    (7, 8),
    (8, 9),
  ])
}

test "a chain that just fits the limit is one cluster" {
  (parts, joined) = scan_and_join(strong_line(), 5_000, least_excess: 65)
  expect lists(parts) == [[7], [8], [9], [6], [5]]
  expect lists(joined) == [[7, 6, 8, 5, 9]]
  expect joined.numbers == [0, 0, 0, 0, 0, 1, 1, 1, 1, 1]
}

test "a chain that's over the limit is joined as far as it fits, from its strongest part" {
  (limit, expected) = each<(Int, List<List<Int>>)>(
    (4_999, [[7, 6, 8, 5], [9]]),
    (2_000, [[7, 6], [8, 9], [5]]),
    (1_999, [[7], [8], [9], [6], [5]]),
  )

  (parts, joined) = scan_and_join(strong_line(), limit, least_excess: 65)
  expect parts.clusters.size == 5
  expect lists(joined) == expected
}

test "a part that doesn't fit is passed over, and a smaller one still joins" {
  sample = with_borders([700, 900, 200, 0], [2_000, 1_000, 1_000, 9_000], [(0, 1), (1, 2)])
  (parts, joined) = scan_and_join(sample.with_usual([200, 10, 100, 9_000]), 2_500)
  expect lists(parts) == [[1], [0], [2]]
  expect lists(joined) == [[1, 2], [0]]
}

// Two pairs of towns, each with an empty district between them. The border is between the pairs.
fn two_parks(border: (Int, Int)) -> Sample {
  with_borders(
    [90, 0, 90, 80, 0, 80, 10],
    [1_000, 0, 1_000, 1_000, 0, 1_000, 9_000],
    [(0, 1), (1, 2), (3, 4), (4, 5), border],
  )
}

test "parts that meet only where neither has people stay apart" {
  (parts, joined) = scan_and_join(two_parks((1, 4)), 8_000)
  expect parts.numbers == [1, 1, 1, 2, 2, 2, 0]
  expect joined == parts
}

test "a part's empty district touches a district with people" {
  sample = two_parks((1, 3)).with_usual([1, 0, 1, 100, 0, 100, 9_000])
  (parts, joined) = scan_and_join(sample, 8_000)
  expect parts.numbers == [1, 1, 1, 2, 2, 2, 0]
  expect joined.numbers == [1, 1, 1, 1, 1, 1, 0]
}

test "an empty district that's in no part keeps two parts apart" {
  sample = row([900, 0, 200, 10], [1_000, 0, 1_000, 1_000]).with_usual([10, 0, 200, 9_000])
  (parts, joined) = scan_and_join(sample, 20_000)
  expect parts.numbers == [1, 0, 2, 0]
  expect joined == parts
}
