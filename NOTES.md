# Notes

## Open questions about the spec
The spec is a short brief, so these were decided here. Another answer to any of the first four would
change maps that have been published.
- **Should a strong area be found whatever its shape and its districts' numbers?** It isn't. Only one
  order of growth is tried from each district. On a 10 by 10 grid where each district has 100
  signatures, a row of ten with 125 is missed. So are two side by side with 132, which have p = 0.006
  once one of them is renumbered. Trying more shapes, such as every pair of neighbors, would find
  more, but takes longer and raises the score that each cluster needs.
- **Should growth go on through districts with no people?** It does, however far, since they always
  fit. So a town and a hamlet of 5 on opposite sides of a moor can be one cluster of 422 districts.
  It's slow too: 10,000 districts take 22 s and not 0.4 s if 65% are empty, and 35,000 take many
  minutes. Growth could stop at the first district that doesn't fit, or count empty ones toward a
  limit on districts.
- **Should a tiny district be steadied more?** Its own rate counts as evidence that its neighborhood
  really varies. So 5 signatures from 5 people, between two districts of 1,000 at 1%, are smoothed
  only to 50%. The variation could be judged from the neighbors alone, or from the whole map.
- **May a cluster include a weak district?** It may, if the group is stronger for what lies beyond.
  A district where nobody signed gets the cluster number of two strong ones on either side of it.
- **What if a district is over the population limit by itself?** It's never in a cluster, however
  strong, and nothing says so. If every district is, the answer is "no clusters". That call could be
  refused, as one with too few reallocations is.
- **May a district have more signatures than people?** It may, since a small district's population
  is often out of date. So signatures are treated as Poisson counts, and a reallocation may overfill
  a district too. For a petition that a large share of people signed, that errs toward finding
  fewer clusters: 88% of 1,000 people, where 80% signed elsewhere, is put down to chance. One
  signature in a district with no people has the whole call refused, as it has no rate.
- **What if only one of two districts lists the other as a neighbor?** It's refused. Either list
  could be the wrong one, and a guess could join districts that don't touch.
- **What is the rate of a district with no people?** Its own rate counts as 0, and it's given its
  local average. That is 0 too if none of its neighbors has people.
- **Does the local average include the district itself?** It does, so an island keeps its own rate,
  even if that's 3 signatures from 5 people. It could borrow from the whole map instead.

## Rules that must always hold
1. Every reported cluster is connected.
2. No reported cluster has more people than the population limit.
3. No district is in two clusters, and the cluster numbers say just what the clusters do.
4. Each random reallocation has exactly the real number of signatures.
5. A smoothed rate lies between the district's own rate and its local average.
6. A reported cluster has more support than the rest of the map, and chance would rarely produce it.
   No candidate that meets this is left out, unless it overlaps a cluster that's at least as strong.
7. The same districts, options and seed always give the same answer.
8. Good input is never refused.

## Other rules
- A call that is refused leaves the caller's arrays as they were.
- The order of a neighbor list, a repeat in it, and a district that lists itself make no difference.
- Growth takes a district's neighbors in the order of their numbers, and passes over any that would
  break the population limit. So renumbering the districts can change a cluster, or lose it.
- Of two candidates with the same score, the one with fewer districts wins, and then the one that
  grew from the lower district. If their counts differ, rounding may settle a tie first.
- A reallocation that scores up to 10^-7 less than a cluster counts as just as strong, so that
  rounding can't hide a tie and make the p-value too small.
- Options that no cluster could meet because there are too few reallocations are refused.
