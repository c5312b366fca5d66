// Package petition steadies the signature rates of small districts, and finds where a petition is
// strong. Any number of goroutines may call it at once.
package petition

// #cgo LDFLAGS: ${SRCDIR}/lib/libpetition.a
// #include <stdlib.h>
// #include "lib/petition.h"
import "C"

import (
	_ "embed"
	"fmt"
	"runtime"
	"unsafe"
)

// Go's build cache ignores an archive in LDFLAGS, so this makes it notice a new one.
//
//go:embed lib/libpetition.a
var _ string

// Districts is a petition's map, as flat arrays. Districts are numbered from 0, and the neighbors
// of district d are Neighbors[NeighborStarts[d]:NeighborStarts[d+1]]. Both of two neighbors have
// to list each other.
type Districts struct {
	Signatures     []int64
	Populations    []int64
	NeighborStarts []int64
	Neighbors      []int64
}

// An InputError says why a call's arguments were refused. Such a call fills in nothing.
type InputError struct{ Reason string }

func (e *InputError) Error() string { return "petition: " + e.Reason }

// SmoothRates fills rates, which needs an entry for each district, with signatures per person.
// Each lies between the district's own rate and that of the district and its neighbors together.
func SmoothRates(districts Districts, rates []float64) error {
	call := beginCall()
	defer call.end()

	output := C.petition_MutableF64Slice{
		data: (*C.double)(unsafe.SliceData(rates)),
		size: C.size_t(len(rates)),
	}
	var result C.petition_NothingOrProblem
	status := C.petition_try_smooth_rates(call.heap, call.lend(districts), output, &result)
	if status != C.petition_RETURNED {
		return call.stopped()
	}
	if result.kind != C.petition_NothingOrProblem_ok {
		return call.refused((*C.petition_Problem)(unsafe.Pointer(&result.anon0)))
	}
	return nil
}

// A call holds what one call of the library needs. All that the library allocates is in its heap,
// so results have to be copied out before it ends.
type call struct {
	heap   *C.petition_Heap
	pinner runtime.Pinner
}

func beginCall() *call {
	// The reason that a call stopped is kept by its thread.
	runtime.LockOSThread()

	// The library keeps pointers to the heap, so it can't be in Go's memory.
	heap := (*C.petition_Heap)(C.malloc(C.sizeof_petition_Heap))
	*heap = C.petition_Heap{}
	return &call{heap: heap}
}

func (c *call) end() {
	C.petition_free_heap(c.heap)
	C.free(unsafe.Pointer(c.heap))
	c.pinner.Unpin()
	runtime.UnlockOSThread()
}

// lend lets the library read the districts where they are, until the call ends.
func (c *call) lend(districts Districts) *C.petition_Districts {
	return &C.petition_Districts{
		signatures:      c.lendNumbers(districts.Signatures),
		populations:     c.lendNumbers(districts.Populations),
		neighbor_starts: c.lendNumbers(districts.NeighborStarts),
		neighbors:       c.lendNumbers(districts.Neighbors),
	}
}

func (c *call) lendNumbers(numbers []int64) C.petition_IntSlice {
	if len(numbers) == 0 {
		return C.petition_IntSlice{}
	}
	c.pinner.Pin(&numbers[0])
	return C.petition_IntSlice{data: (*C.int64_t)(&numbers[0]), size: C.size_t(len(numbers))}
}

// stopped is the error for a call that didn't return, as when it ran out of memory.
func (c *call) stopped() error {
	return fmt.Errorf("petition: the call stopped: %s", C.GoString(C.petition_stopped()))
}

func (c *call) refused(problem *C.petition_Problem) error {
	var text C.petition_Text
	if C.petition_try_describe(c.heap, problem, &text) != C.petition_RETURNED {
		return c.stopped()
	}
	return &InputError{Reason: C.GoStringN(text.data, C.int(text.size))}
}
