# Notes

## Open questions about the spec
- May a joined cluster have more people than the population limit? The ticket on joining has every
  chain of touching parts reported as one cluster, and doesn't name the limit. SPEC.md says that
  every reported cluster stays within it. The limit is kept, so a chain that's over it comes out as
  several clusters.
- Do two parts touch if they meet only where neither district has people? That ticket counts any
  border, but a cluster never steps from one empty district to another. That rule is kept too, so
  they don't.

## Rules that must always hold
The *parts* are the clusters that a scan reports when it isn't asked to join them.

1. Every reported cluster, joined or not, is connected, without any step from one empty district to
   another.
2. No reported cluster, joined or not, has more people than the population limit.
3. No district is in two clusters, and the cluster numbers say just what the clusters do.
4. Each random reallocation has exactly the real number of signatures, and is judged on the same
   candidates as the real signatures.
5. A smoothed rate lies between the district's own rate and its local average.
6. A reported cluster has more signatures than expected, by at least the least excess, and each
   of its parts is one that chance would rarely produce. No candidate that meets this is left out,
   unless it overlaps a part that's at least as strong.
7. The same districts, usual signatures, options and seed always give the same answer.
8. Good input is never refused.
9. On a map that has people, "no clusters" means that some district with people was looked at.
10. Usual signatures take the place of people in what's expected, in scores and in reallocations,
    and nowhere else. Usual signatures equal to the populations give just the answer that none do.
11. With the same seed, a part's score and p-value are the same whatever the least excess.
12. Joining is off unless it's asked for. It never changes which districts are marked, never splits
    a part, and changes no refusal.
13. With joining, two clusters touch only if together they'd break the population limit. A part that
    touches no other is reported as it is, apart from its number.
14. A joined cluster has the totals of its districts, and the score and p-value of its strongest
    part. Clusters come in the order of their strongest parts.

## Other rules
- A call that is refused leaves the caller's arrays as they were. No call changes the usual
  signatures.
- Smoothing doesn't look at the usual signatures, so it doesn't refuse bad ones either.
- A map with no people may have usual signatures that are all 0.
- The least excess is judged on whole numbers, and not on the rounded expected signatures that a
  cluster reports.
- A district may have more signatures than people, since a small district's population is often out
  of date. Signatures are treated as Poisson counts, so a reallocation may overfill a district too.
- A signature in a district with no people has the whole call refused, as it has no rate.
- A border that only one side lists is refused. Either list could be the wrong one, and a guess
  could join districts that don't touch.
- The order of a neighbor list, a repeat in it, and a district that lists itself make no difference.
- A district's own rate counts as evidence that its neighborhood really varies.
- A district with no people has an own rate of 0, and is given its local average. That is 0 too if
  none of its neighbors has people.
- Growth takes a district's neighbors in the order of their numbers, and passes over any that would
  break the population limit. So renumbering the districts can change a cluster, or lose it.
- A cluster may include a weak district, if the group is stronger for what lies beyond.
- Of two candidates with the same score, the one with fewer districts wins, and then the one that
  grew from the lower district. If their counts differ, rounding may settle a tie first.
- A reallocation that scores up to 10^-7 less than a cluster counts as just as strong, so that
  rounding can't hide a tie and make the p-value too small.
- Options that no cluster could meet because there are too few reallocations are refused.
- A limit that nobody fits is given as the reason for a refusal only if nothing else is wrong.
- A joined cluster lists its strongest part's districts first, in that part's order.
- Where a chain of parts is over the population limit, its strongest part takes in the others,
  nearest first, and passes over any that would break the limit. The strongest part that's left
  then does the same.
