// The rules that compare two scans. Only proofs use this file.

import ./petition { Problem, find_clusters }
import ./src/clusters { Findings, Options, agree_on_figures, figures_ignore_the_least_excess }
import ./src/region { Districts, Region, populations_are_the_default_usual }
import ./src/score { is_ceiling_safe }

// All that `find_clusters` answers, since a claim can't make a call that fills in an array.
fn findings(districts: Districts, options: Options, usual_signatures: [Int]) -> Findings
    fails Problem {
  var numbers = List.filled(districts.populations.size, 0)
  clusters = find_clusters(districts, options, edit numbers, usual_signatures)
  Findings { clusters, numbers }
}

// Usual signatures equal to the populations give just the answer that none do.
pub proof fn populations_as_usual_change_nothing(districts: Districts, options: Options) {
  claim if findings(districts, options, []) returns without {
    identical(findings(districts, options, districts.populations), without)
  }

  if districts.is_valid() { populations_are_the_default_usual(districts) }
}

// A group that two scans report has the same score and p-value in both, if they differ only in the
// least excess. Like the other claims on p-values, it supposes that the ceiling is right.
pub proof fn least_excess_changes_no_figures(
  districts: Districts,
  options: Options,
  usual_signatures: [Int],
  least_excess: Int,
  first: Findings,
  second: Findings,
) {
  spec changed = Options { ..options, least_excess }

  require findings(districts, options, usual_signatures) returns found and identical(found, first)
  require findings(districts, changed, usual_signatures) returns again and identical(again, second)
  require is_ceiling_safe(Region(districts, usual_signatures))

  claim agree_on_figures(first.clusters, second.clusters)

  figures_ignore_the_least_excess(
    Region(districts, usual_signatures),
    options,
    least_excess,
    first.clusters,
    second.clusters,
  )
}
