package petition

import (
	"errors"
	"math"
	"slices"
	"testing"
)

// grid makes a map of equal districts, each of which borders those beside, above and below it.
func grid(width, height int, signatures, population int64) Districts {
	districts := Districts{NeighborStarts: []int64{0}}
	for y := range height {
		for x := range width {
			for _, other := range [][2]int{{x, y - 1}, {x - 1, y}, {x + 1, y}, {x, y + 1}} {
				if 0 <= other[0] && other[0] < width && 0 <= other[1] && other[1] < height {
					districts.Neighbors = append(districts.Neighbors, int64(other[1]*width+other[0]))
				}
			}
			districts.NeighborStarts = append(districts.NeighborStarts, int64(len(districts.Neighbors)))
			districts.Signatures = append(districts.Signatures, signatures)
			districts.Populations = append(districts.Populations, population)
		}
	}
	return districts
}

func expectRefusal(t *testing.T, err error, reason string) {
	t.Helper()
	var refusal *InputError
	if !errors.As(err, &refusal) || refusal.Reason != reason {
		t.Errorf("got %v, want the refusal %q", err, reason)
	}
}

func TestRatesAreFilledIn(t *testing.T) {
	districts := grid(3, 1, 10, 100)
	districts.Signatures[1] = 40
	rates := make([]float64, 3)
	if err := SmoothRates(districts, rates); err != nil {
		t.Fatal(err)
	}
	for district, want := range []float64{0.35 / 3, 0.38, 0.35 / 3} {
		if !(math.Abs(rates[district]-want) < 1e-12) {
			t.Errorf("district %d has rate %v, want %v", district, rates[district], want)
		}
	}
}

func TestAnEmptyMapHasNoRates(t *testing.T) {
	if err := SmoothRates(grid(0, 0, 0, 0), nil); err != nil {
		t.Fatal(err)
	}
}

func TestARefusalSaysWhyAndFillsInNoRates(t *testing.T) {
	districts := grid(2, 1, 1, 10)
	expectRefusal(t, SmoothRates(districts, nil),
		"the array to fill must have one entry for each district")

	districts.Neighbors[1] = 7
	rates := []float64{9, 9}
	expectRefusal(t, SmoothRates(districts, rates),
		"district 1 lists 7 as a neighbor, but there is no such district")
	if !slices.Equal(rates, []float64{9, 9}) {
		t.Errorf("the rates became %v", rates)
	}
}
