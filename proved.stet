// The rules that compare two scans. Only proofs use this file.

import ./petition { Problem, find_clusters }
import ./src/clusters { Findings, Options, agree_on_figures, figures_ignore_the_least_excess }
import ./src/joining { follow_their_strongest, keeps_lone_parts, marks_the_same, splits_no_part }
import ./src/region { Districts, Region, populations_are_the_default_usual }
import ./src/score { is_ceiling_safe }

// All that `find_clusters` answers, since a claim can't make a call that fills in an array.
fn findings(
  districts: Districts,
  options: Options,
  usual_signatures: [Int],
  join_touching: Bool = false,
) -> Findings fails Problem {
  var numbers = List.filled(districts.populations.size, 0)
  clusters = find_clusters(districts, options, edit numbers, usual_signatures, join_touching)
  Findings { clusters, numbers }
}

// Usual signatures equal to the populations give just the answer that none do.
pub proof fn populations_as_usual_change_nothing(
  districts: Districts,
  options: Options,
  join_touching: Bool,
) {
  claim if findings(districts, options, [], join_touching) returns without {
    identical(findings(districts, options, districts.populations, join_touching), without)
  }

  if districts.is_valid() { populations_are_the_default_usual(districts) }
}

// A part that two scans report has the same score and p-value in both, if they differ only in the
// least excess. Like the other claims on p-values, it supposes that the ceiling is right.
pub proof fn least_excess_changes_no_figures(
  districts: Districts,
  options: Options,
  usual_signatures: [Int],
  least_excess: Int,
  first: Findings,
  second: Findings,
) {
  spec changed = Options { ..options, least_excess }

  require findings(districts, options, usual_signatures) returns found and identical(found, first)
  require findings(districts, changed, usual_signatures) returns again and identical(again, second)
  require is_ceiling_safe(Region(districts, usual_signatures))

  claim agree_on_figures(first.clusters, second.clusters)

  figures_ignore_the_least_excess(
    Region(districts, usual_signatures),
    options,
    least_excess,
    first.clusters,
    second.clusters,
  )
}

// What a scan reports with joining is made of the very parts that it reports without.
pub proof fn joining_only_joins_the_parts(
  districts: Districts,
  options: Options,
  usual_signatures: [Int],
  parts: Findings,
  joined: Findings,
) {
  require findings(districts, options, usual_signatures) returns found and identical(found, parts)
  require findings(districts, options, usual_signatures, true) returns again
    and identical(again, joined)

  claim marks_the_same(parts.numbers, joined.numbers)
  claim splits_no_part(parts.numbers, joined.numbers)
  claim follow_their_strongest(parts, joined.clusters)
  claim keeps_lone_parts(Region(districts, usual_signatures), parts.clusters, joined.clusters)
}
