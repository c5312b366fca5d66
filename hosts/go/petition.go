// Package petition steadies the signature rates of small districts, and finds where a petition is
// strong. Any number of goroutines may call it at once.
package petition

// #cgo LDFLAGS: ${SRCDIR}/lib/libpetition.a
// #include <stdlib.h>
// #include "lib/petition.h"
import "C"

import (
	_ "embed"
	"fmt"
	"runtime"
	"slices"
	"unsafe"
)

// Go's build cache ignores an archive in LDFLAGS, so this makes it notice a new one.
//
//go:embed lib/libpetition.a
var _ string

// Districts is a petition's map, as flat arrays. Districts are numbered from 0, and the neighbors
// of district d are Neighbors[NeighborStarts[d]:NeighborStarts[d+1]]. Both of two neighbors have
// to list each other.
type Districts struct {
	Signatures     []int64
	Populations    []int64
	NeighborStarts []int64
	Neighbors      []int64

	// UsualSignatures may say how much each district usually signs, such as its total on all of last
	// year's petitions. FindClusters then goes by these, and not by people, in working out what's
	// expected. They're taken as exact, so they should come from far more signatures than the
	// petition has. A district with people and a usual of 0 counts as having 1. SmoothRates doesn't
	// look at them.
	UsualSignatures []int64
}

// Options say which clusters to look for, and how to test them.
type Options struct {
	PopulationLimit int64   // The most people that a cluster may have.
	Reallocations   int     // How many to test against, such as 999.
	Significance    float64 // The largest p-value to report, such as 0.05.
	Seed            uint64  // The same seed gives the same reallocations.

	// LeastExcess is a percentage from 0 to 1,000,000. With 50, a cluster needs at least 50% more
	// signatures than expected. It doesn't change any group's score or p-value.
	LeastExcess int

	// JoinTouching reports clusters that touch as one, as far as PopulationLimit allows. The same
	// districts are marked. Only the parts were tested, so a joined cluster has the Score and PValue
	// of its strongest part.
	JoinTouching bool
}

// A Cluster is a connected group of districts with more signatures than expected. If it was joined
// from several parts, its Score and PValue are those of the strongest.
type Cluster struct {
	Districts          []int64 // Each but the first borders an earlier one.
	Population         int64
	Signatures         int64
	ExpectedSignatures float64 // The petition's total, times its share of the usual signatures or people.
	Score              float64 // The log likelihood ratio.
	PValue             float64 // How often chance gives a cluster this strong anywhere on the map.
}

// An InputError says why a call's arguments were refused. Such a call fills in nothing.
type InputError struct{ Reason string }

func (e *InputError) Error() string { return "petition: " + e.Reason }

// SmoothRates fills rates, which needs an entry for each district, with signatures per person.
// Each lies between the district's own rate and that of the district and its neighbors together.
func SmoothRates(districts Districts, rates []float64) error {
	call := beginCall()
	defer call.end()

	output := C.petition_MutableF64Slice{
		data: (*C.double)(unsafe.SliceData(rates)),
		size: C.size_t(len(rates)),
	}
	var result C.petition_NothingOrProblem
	status := C.petition_try_smooth_rates(call.heap, call.lend(districts), output, &result)
	if status != C.petition_RETURNED {
		return call.stopped()
	}
	if result.kind != C.petition_NothingOrProblem_ok {
		return call.refused((*C.petition_Problem)(unsafe.Pointer(&result.anon0)))
	}
	return nil
}

// FindClusters returns the clusters that chance would rarely produce, strongest first. It fills
// numbers, which needs an entry for each district, with 1 for the districts of the first cluster,
// 2 for those of the second and so on, and with 0 for the rest.
//
// A district over the population limit is never reported. If the map has people, and every district
// that has people is over the limit, the call is refused.
func FindClusters(districts Districts, options Options, numbers []int64) ([]Cluster, error) {
	call := beginCall()
	defer call.end()

	settings := C.petition_Options{
		population_limit: C.int64_t(options.PopulationLimit),
		reallocations:    C.int64_t(options.Reallocations),
		significance:     C.double(options.Significance),
		seed:             C.uint64_t(options.Seed),
		least_excess:     C.int64_t(options.LeastExcess),
	}
	output := C.petition_MutableIntSlice{
		data: (*C.int64_t)(unsafe.SliceData(numbers)),
		size: C.size_t(len(numbers)),
	}
	usualSignatures := call.lendNumbers(districts.UsualSignatures)
	joinTouching := C.bool(options.JoinTouching)
	var result C.petition_ClusterListOrProblem
	status := C.petition_try_find_clusters(
		call.heap, call.lend(districts), &settings, output, usualSignatures, joinTouching, &result)
	if status != C.petition_RETURNED {
		return nil, call.stopped()
	}
	if result.kind != C.petition_ClusterListOrProblem_ok {
		return nil, call.refused((*C.petition_Problem)(unsafe.Pointer(&result.anon0)))
	}
	return copyClusters((*C.petition_ClusterList)(unsafe.Pointer(&result.anon0))), nil
}

func copyClusters(list *C.petition_ClusterList) []Cluster {
	clusters := make([]Cluster, list.size)
	if len(clusters) == 0 {
		return clusters
	}
	for at, cluster := range unsafe.Slice(list.data, list.size) {
		members := unsafe.Slice((*int64)(cluster.districts.data), cluster.districts.size)
		clusters[at] = Cluster{
			Districts:          slices.Clone(members),
			Population:         int64(cluster.population),
			Signatures:         int64(cluster.signatures),
			ExpectedSignatures: float64(cluster.expected_signatures),
			Score:              float64(cluster.score),
			PValue:             float64(cluster.p_value),
		}
	}
	return clusters
}

// A call holds what one call of the library needs. All that the library allocates is in its heap,
// so results have to be copied out before it ends.
type call struct {
	heap   *C.petition_Heap
	pinner runtime.Pinner
}

func beginCall() *call {
	// The reason that a call stopped is kept by its thread.
	runtime.LockOSThread()

	// The library keeps pointers to the heap, so it can't be in Go's memory.
	heap := (*C.petition_Heap)(C.malloc(C.sizeof_petition_Heap))
	*heap = C.petition_Heap{}
	return &call{heap: heap}
}

func (c *call) end() {
	C.petition_free_heap(c.heap)
	C.free(unsafe.Pointer(c.heap))
	c.pinner.Unpin()
	runtime.UnlockOSThread()
}

// lend lets the library read the districts where they are, until the call ends.
func (c *call) lend(districts Districts) *C.petition_Districts {
	return &C.petition_Districts{
		signatures:      c.lendNumbers(districts.Signatures),
		populations:     c.lendNumbers(districts.Populations),
		neighbor_starts: c.lendNumbers(districts.NeighborStarts),
		neighbors:       c.lendNumbers(districts.Neighbors),
	}
}

func (c *call) lendNumbers(numbers []int64) C.petition_IntSlice {
	if len(numbers) == 0 {
		return C.petition_IntSlice{}
	}
	c.pinner.Pin(&numbers[0])
	return C.petition_IntSlice{data: (*C.int64_t)(&numbers[0]), size: C.size_t(len(numbers))}
}

// stopped is the error for a call that didn't return, as when it ran out of memory.
func (c *call) stopped() error {
	return fmt.Errorf("petition: the call stopped: %s", C.GoString(C.petition_stopped()))
}

func (c *call) refused(problem *C.petition_Problem) error {
	var text C.petition_Text
	if C.petition_try_describe(c.heap, problem, &text) != C.petition_RETURNED {
		return c.stopped()
	}
	return &InputError{Reason: C.GoStringN(text.data, C.int(text.size))}
}
