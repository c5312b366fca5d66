# Notes

## Open questions about the spec
The spec is a short brief, so these were decided here.
- **May a district have more signatures than people?** It may, since a small district's population
  is often out of date. So signatures are treated as Poisson counts, and a reallocation may overfill
  a district too. For a petition that a large share of people signed, that errs toward finding
  fewer clusters. Signatures in a district with no people are refused, as they have no rate.
- **What if only one of two districts lists the other as a neighbor?** It's refused. Either list
  could be the wrong one, and a guess could join districts that don't touch.
- **What is the rate of a district with no people?** Its own rate counts as 0, and it's given its
  local average. That is 0 too if none of its neighbors has people.
- **Does the local average include the district itself?** It does, so an island keeps its own rate.

## Rules that must always hold
1. Every reported cluster is connected.
2. No reported cluster has more people than the population limit.
3. No district is in two clusters, and the cluster numbers say just what the clusters do.
4. Each random reallocation has exactly the real number of signatures.
5. A smoothed rate lies between the district's own rate and its local average.
6. A reported cluster has more support than the rest of the map, and chance would rarely produce it.
   No candidate that meets this is left out, unless it overlaps a cluster that's at least as strong.
7. The same districts, options and seed always give the same answer.
8. Good input is never refused.

## Other rules
- A call that is refused leaves the caller's arrays as they were.
- The order of a neighbor list, a repeat in it, and a district that lists itself make no difference.
- Growth takes a district's neighbors in the order of their numbers, and passes over any that would
  break the population limit. So renumbering the districts can change a cluster's edge.
- Of two candidates with the same score, the one with fewer districts wins, and then the one that
  grew from the lower district. If their counts differ, rounding may settle a tie first.
- A reallocation that scores up to 10^-7 less than a cluster counts as just as strong, so that
  rounding can't hide a tie and make the p-value too small.
- Options that no cluster could meet because there are too few reallocations are refused.
