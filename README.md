# Where a petition is strong

A library for a Go service that maps petitions. It steadies the signature rates of small districts,
and finds connected groups of districts whose support chance would rarely produce.

- **Smoothing** moves each district's rate toward its *local average*, which is the rate of the
  district and its neighbors together. The fewer people it has, the further it moves (Marshall's
  local empirical Bayes estimator). A tiny district with several signatures can still stand out, and
  one with no neighbors doesn't move.
- **The scan** grows candidates outward from each district, nearest neighbors first, up to a
  population limit. It scores their real signatures by Kulldorff's likelihood ratio, and reports the
  strongest that don't overlap. A cluster's p-value is the share of seeded random reallocations that
  have one as strong anywhere on the map. Candidates are roughly round, except where they meet
  districts with no people, and their edges depend on how the districts are numbered. So a strong
  area of another shape may be split or missed, and a cluster may take in weak or empty districts.
- **Empty land** stops a candidate: in the scan, a border between two districts that both have no
  people doesn't count. So a cluster may cross one empty district, such as a park or a river, but
  never steps from one to another. Both sides still have to list such a border.
- **Usual signatures,** if you give them, say how much each district usually signs. They take the
  place of people in what's expected, so a city that signs everything isn't a cluster for that
  alone.
- **A least excess,** if you give one, is how many percent more signatures than expected a cluster
  needs. It keeps a large petition's small differences off the map, though they beat chance.
- **Joining,** if you ask for it, reports clusters that touch as one, so that a long, thin area
  isn't taken for several findings. It stops at the population limit.

## Limits
- **A district over the population limit is never reported,** however strong it is. The limit is a
  number of people, and not a share. If the map has people and every district that has people is
  over it, the scan is refused. A map with no people at all has no clusters.
- Only one order of growth is tried from each district. On a 10 by 10 grid where each district has
  100 signatures, a row of ten with 125 is missed. So are two side by side with 132, which have
  p = 0.006 once one of them is renumbered.
- A district where nobody signed can get the cluster number of two strong ones on either side of it.
- 5 signatures from 5 people, between two districts of 1,000 at 1%, are smoothed only to 50%. An
  island keeps its own rate, even if that's 3 signatures from 5 people.
- Signatures are treated as Poisson counts, which errs toward fewer clusters if a large share of
  people signed: 88% of 1,000 people, where 80% signed elsewhere, is put down to chance.
- **Usual signatures are taken as exact,** so they should come from far more signatures than the
  petition has. Otherwise a district whose usual is low by luck looks strong.
- The least excess is asked of a cluster as a whole, and some of its districts may fall short.
- **An area that's over the population limit is still several clusters,** even with joining. The
  weak districts that its clusters take in count too, and can double a thin area's population. So
  set the limit well above the largest area that you want shown as one. Joining marks no more
  districts, so one that the scan left out of a thin area still cuts it in two.

## Build it and run the demo
You need Stet, Go 1.22 or later, and a C compiler for cgo.

```sh
stet release petition.stet --lib c -o hosts/go/lib
cd hosts/go
go run ./demo
```

## Call it
In your service's go.mod, add `require petition v0.0.0` and `replace petition => PATH/hosts/go`.

```go
package main

import (
	"fmt"
	"log"

	"petition"
)

func main() {
	// Five districts in a row. District d borders Neighbors[NeighborStarts[d]:NeighborStarts[d+1]].
	districts := petition.Districts{
		Signatures:     []int64{90, 80, 10, 1, 12},
		Populations:    []int64{1000, 1000, 1000, 5, 1000},
		NeighborStarts: []int64{0, 1, 3, 5, 7, 8},
		Neighbors:      []int64{1, 0, 2, 1, 3, 2, 4, 3},
	}

	rates := make([]float64, 5)
	if err := petition.SmoothRates(districts, rates); err != nil {
		log.Fatal(err)
	}
	fmt.Printf("%.3f\n", rates) // [0.085 0.079 0.011 0.017 0.012]

	numbers := make([]int64, 5)
	options := petition.Options{PopulationLimit: 2000, Reallocations: 999, Significance: 0.05, Seed: 1}
	clusters, err := petition.FindClusters(districts, options, numbers)
	if err != nil {
		log.Fatal(err)
	}
	fmt.Println(numbers, clusters[0].PValue) // [1 1 0 0 0] 0.001
}
```

Rates are signatures per person. Cluster 1 is the strongest, and 0 means none. Bad input gives an
`*InputError` that says what's wrong. Both of two neighbors have to list each other, and signatures
and populations may each add up to 10^12. Goroutines may call at the same time.

### Where it's unusually strong
A scan may be given usual signatures, a least excess or both. For a large petition, give both.

```go
	districts.UsualSignatures = []int64{90_000, 80_000, 2_000, 100, 12_000} // last year's totals
	options.LeastExcess = 50 // at least 50% more than expected
	clusters, err = petition.FindClusters(districts, options, numbers)
	if err != nil {
		log.Fatal(err)
	}
	fmt.Printf("%v %.1f\n", numbers, clusters[0].ExpectedSignatures) // [0 0 1 1 0] 2.2
```

A group's expected signatures are then the petition's total times its share of the usual signatures.
Scores and reallocations go by that, so a cluster's rate per person may be below the whole map's.
The population limit, growth, empty land and a cluster's population still go by people. A district
with people and a usual of 0 counts as having 1. The list is empty, or has a number for each
district. None may be negative, or above 0 where nobody lives. They can't all be 0 on a map that has
people, and may add up to 10^12, counting those 1s.

The least excess is a whole percentage from 0 to 1,000,000, and exactly that much is enough. A
candidate that falls short is passed over and hides no other, so the sharp core of a broad, mild
area can be reported in its place. The reallocations ignore it, so asking for more never makes a
group look less like chance. If nothing is enough, there are no clusters. Smoothing looks at neither
of the two.

### One area as one cluster
Set `JoinTouching` to have clusters that touch reported as one. Here are the same five districts,
with another petition:

```go
	districts.Signatures = []int64{1000, 150, 10, 0, 10}
	districts.UsualSignatures = []int64{100, 200, 1000, 5, 1000}
	options = petition.Options{PopulationLimit: 2000, Reallocations: 999, Significance: 0.05, Seed: 1}
	options.JoinTouching = true
	clusters, err = petition.FindClusters(districts, options, numbers)
	if err != nil {
		log.Fatal(err)
	}
	fmt.Println(numbers, clusters[0].Signatures) // [1 1 0 0 0] 1150, and [1 2 0 0 0] without joining
```

The scan finds its clusters as it always does. Those are the *parts*. Two parts touch if a district
of one borders a district of the other, unless neither of those districts has people. Parts that
touch become one cluster, and so does a chain of them. If a chain is over the population limit, its
strongest part takes in the nearest ones that fit, and the rest are joined in the same way.

A joined cluster's population, signatures and expected signatures are its districts' totals. **Its
score and p-value are those of its strongest part. Only the parts were tested, so all that this page
promises about candidates, scores and p-values is about the parts,** and not about the joined area.
Clusters come in the order of their strongest parts, numbered from 1 with no gaps. Joining works
with usual signatures and a least excess, or with neither.

### Time and memory
A scan's time grows with the districts, the districts that fit in the limit, and the reallocations.
With 999 reallocations on four cores, 650 districts with a limit of half the population take under
0.1 s, and 35,000 with a limit of 5% take 9 to 17 s. A petition with under 100 signatures takes up
to twice as long. With a limit of 0.5%, a grid of 35,000 takes a second or two, whether none of its
districts are empty or most are. Scattered empty districts do make candidates larger: with a limit
of 5%, that grid takes 13 s and not 9 s if 40% are empty. A call can't be canceled. It uses a core
for each 128 reallocations, up to all of them or `STET_CORES`, and about 1 KB per district on each.

## What's proved
These hold for every call that returns, with or without usual signatures, a least excess and
joining. A *candidate* is a group at any stage of its growth from one district. A *part* is a cluster
as the scan finds it, before any joining.

The proofs don't cover the Go package. They take the formula for a score as given, and don't say
that the reallocations are fair. Those three are only tested. They assume that work on several cores
gives the same result as on one, and don't say that a call ends, or how long it takes.

**Input**
- A call is accepted just when its input is good, and one that's refused fills in nothing.
- If a scan of a map with people is accepted, it looks at some district that has people.
- The order of a neighbor list, a repeat in it, and a district that lists itself make no difference.
- If a scan is accepted without usual signatures, giving the populations as the usual signatures
  changes nothing in its answer.
- A call reads no clock, file or outside randomness.

**Smoothing**
- A smoothed rate lies between the district's own rate and its local average, even after rounding.
  A district with no people gets its local average.

**Every reported cluster, joined or not**
- It's connected without any step from one empty district to another, stays within the population
  limit, and shares no district with another.
- Each of its districts but the first borders an earlier one, and its number marks exactly those
  districts.
- Its population and signatures are its districts' totals. Its expected signatures are the
  petition's total times its share of the usual signatures, or of the people if none are given.
- It has more signatures than expected, by at least the least excess, with no rounding.

**The scan**
- Candidates grow from every district that fits the limit, nearest neighbors first, and stop only
  when no neighbor fits. Two districts that both have no people don't count as neighbors here.
- Every part is a candidate, and has that candidate's score. It's the strongest of the candidates
  that have the least excess and overlap no earlier part.
- A part's p-value is at most the significance, and at least 1 / (reallocations + 1).
- Each random reallocation has exactly the real number of signatures, and none where nobody lives.

**Joining**
- It marks just the districts that the same scan does without it, and never splits a part.
- Two of its clusters touch only if together they'd break the population limit.
- A joined cluster has the score and p-value of its strongest part, and clusters come in the order
  of those parts. A part that touches no other is reported as it is, apart from its number.

**P-values, and what's left out**

To save time, the scan of a reallocation skips any candidate that a quick upper bound, the *ceiling*,
says can't be the strongest. **The ceiling is only tested,** and these are proved only if it's right:
- A part's p-value is the share of maps that have a candidate as strong, whatever that candidate's
  excess. The maps are the real one and the seed's reallocations.
- If two scans differ only in the least excess, a part that both find has the same score and p-value
  in both.
- No significant candidate that has the least excess is left out, unless it overlaps a part that's
  at least as strong. So a district that fits the limit, and by itself is significant and has the
  least excess, is in a cluster. This says nothing of a connected group that isn't a candidate, and
  most aren't.

## What's only tested
- That the score is Kulldorff's ratio. The tests compare whole answers with a plain scan that has
  its own growth and score.
- That the ceiling never skips a reallocation's strongest candidate, and that it skips nearly all
  the others.
- That reallocations follow the usual signatures or the populations, and that noise raises false
  alarms about as often as the significance says.
- That on a map of 650 districts with four cities and a million signatures, usual signatures and a
  least excess together leave just the area that signed at twice its usual rate.
- Which parts end up together when a chain is over the population limit.
- That a seed repeats its answer on any number of cores, and its reallocations in later versions.
- That a large grid with 65% of its districts empty is scanned about as fast as a full one.
- How far a rate moves toward its local average.
- Which reason a refusal gives.
- The Go package.

## What's checked at run time
Each score is checked to be a number of at least 0. Smoothing is proved not to panic, and so are
dealing and scanning the reallocations and finding each district's best candidate, apart from the
checks in the score. Elsewhere in the scan, and in joining, some indexes and sums rely on checks at
run time. If a check fails, an allocation does, or the array to fill overlaps the input, Go gets an
error and carries on.
