# Where a petition is strong

A library for a Go service that maps petitions. It steadies the signature rates of small districts,
and finds connected groups of districts whose support chance would rarely produce.

- **Smoothing** moves each district's rate toward its *local average*, which is the rate of the
  district and its neighbors together. The fewer people it has, the further it moves (Marshall's
  local empirical Bayes estimator).
- **The scan** grows candidates outward from each district, nearest neighbors first, up to a
  population limit. It scores their real signatures by Kulldorff's likelihood ratio, and reports the
  strongest that don't overlap. A cluster's p-value is the share of seeded random reallocations that
  have one as strong anywhere on the map. Candidates are roughly round, so a long, thin area may come
  out as several clusters, and a cluster may take in some weak districts.

## Build it and run the demo
You need Stet, Go 1.22 or later, and a C compiler for cgo.

```sh
stet release petition.stet --lib c -o hosts/go/lib
cd hosts/go
go run ./demo
```

## Call it
In your service's go.mod, add `require petition v0.0.0` and `replace petition => PATH/hosts/go`.

```go
package main

import (
	"fmt"
	"log"

	"petition"
)

func main() {
	// Five districts in a row. District d borders Neighbors[NeighborStarts[d]:NeighborStarts[d+1]].
	districts := petition.Districts{
		Signatures:     []int64{90, 80, 10, 1, 12},
		Populations:    []int64{1000, 1000, 1000, 5, 1000},
		NeighborStarts: []int64{0, 1, 3, 5, 7, 8},
		Neighbors:      []int64{1, 0, 2, 1, 3, 2, 4, 3},
	}

	rates := make([]float64, 5)
	if err := petition.SmoothRates(districts, rates); err != nil {
		log.Fatal(err)
	}
	fmt.Printf("%.3f\n", rates) // [0.085 0.079 0.011 0.017 0.012]

	numbers := make([]int64, 5)
	options := petition.Options{PopulationLimit: 2000, Reallocations: 999, Significance: 0.05, Seed: 1}
	clusters, err := petition.FindClusters(districts, options, numbers)
	if err != nil {
		log.Fatal(err)
	}
	fmt.Println(numbers, clusters[0].PValue) // [1 1 0 0 0] 0.001
}
```

Rates are signatures per person. Cluster 1 is the strongest, and 0 means none. Bad input gives an
`*InputError` that says what's wrong. Both of two neighbors have to list each other, and signatures
and populations may each add up to 10^12. Goroutines may call at the same time.

A scan's time grows with the districts, the districts that fit in the limit, and the reallocations,
but not with the signatures. With 999 reallocations on four cores, 650 districts with a limit of half
the population take 0.04 s, and 35,000 with a limit of 5% take 9 to 14 s. It uses every core, unless
`STET_CORES` says fewer, and about 1 KB per district on each.

## What's proved
These hold for every call that returns.
- Every reported cluster is connected, stays within the population limit, and shares no district
  with another.
- Its population and signatures are its districts' totals, its rate is above the whole map's, and
  the p-value that it's given is within the significance.
- The cluster numbers mark exactly the districts of each cluster.
- Each random reallocation has exactly the real number of signatures, and none where nobody lives.
- A smoothed rate lies between the district's own rate and its local average, even after rounding.
- A call that's refused fills in nothing.

## What's only tested
- That good input is accepted and bad input is refused.
- That the strongest clusters are the ones found, and their scores and p-values. The fast scan is
  compared with a plain one, and noise raises false alarms about as often as the significance says.
- That reallocations follow the populations, and that a seed repeats its answer on any number of cores.
- How far a rate moves toward its local average.
- The Go package.

Some indexes and sums are checked at run time. If such a check fails, or an allocation does, Go gets
an error and carries on.
