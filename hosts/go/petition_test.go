package petition

import (
	"errors"
	"fmt"
	"math"
	"math/rand"
	"reflect"
	"slices"
	"sync"
	"syscall"
	"testing"
	"time"
)

// grid makes a map of equal districts, each of which borders those beside, above and below it.
func grid(width, height int, signatures, population int64) Districts {
	districts := Districts{NeighborStarts: []int64{0}}
	for y := range height {
		for x := range width {
			for _, other := range [][2]int{{x, y - 1}, {x - 1, y}, {x + 1, y}, {x, y + 1}} {
				if 0 <= other[0] && other[0] < width && 0 <= other[1] && other[1] < height {
					districts.Neighbors = append(districts.Neighbors, int64(other[1]*width+other[0]))
				}
			}
			districts.NeighborStarts = append(districts.NeighborStarts, int64(len(districts.Neighbors)))
			districts.Signatures = append(districts.Signatures, signatures)
			districts.Populations = append(districts.Populations, population)
		}
	}
	return districts
}

func expectRefusal(t *testing.T, err error, reason string) {
	t.Helper()
	var refusal *InputError
	if !errors.As(err, &refusal) || refusal.Reason != reason {
		t.Errorf("got %v, want the refusal %q", err, reason)
	}
}

func TestRatesAreFilledIn(t *testing.T) {
	districts := grid(3, 1, 10, 100)
	districts.Signatures[1] = 40
	rates := make([]float64, 3)
	if err := SmoothRates(districts, rates); err != nil {
		t.Fatal(err)
	}
	for district, want := range []float64{0.35 / 3, 0.38, 0.35 / 3} {
		if !(math.Abs(rates[district]-want) < 1e-12) {
			t.Errorf("district %d has rate %v, want %v", district, rates[district], want)
		}
	}
}

func TestAnEmptyMapHasNoRates(t *testing.T) {
	if err := SmoothRates(grid(0, 0, 0, 0), nil); err != nil {
		t.Fatal(err)
	}
}

func TestARefusalSaysWhyAndFillsInNoRates(t *testing.T) {
	districts := grid(2, 1, 1, 10)
	expectRefusal(t, SmoothRates(districts, nil),
		"the array to fill must have one entry for each district")

	districts.Neighbors[1] = 7
	rates := []float64{9, 9}
	expectRefusal(t, SmoothRates(districts, rates),
		"district 1 lists 7 as a neighbor, but there is no such district")
	if !slices.Equal(rates, []float64{9, 9}) {
		t.Errorf("the rates became %v", rates)
	}
}

var usual = Options{PopulationLimit: 3000, Reallocations: 999, Significance: 0.05, Seed: 1}

func TestClustersAreReturnedAndNumbered(t *testing.T) {
	districts := grid(10, 1, 0, 1000)
	districts.Signatures = []int64{10, 60, 60, 10, 10, 10, 90, 90, 10, 10}
	numbers := []int64{9, 9, 9, 9, 9, 9, 9, 9, 9, 9}
	clusters, err := FindClusters(districts, usual, numbers)
	if err != nil {
		t.Fatal(err)
	}
	for at := range clusters {
		clusters[at].Score = math.Round(clusters[at].Score*100) / 100
	}

	want := []Cluster{
		{[]int64{7, 6}, 2000, 180, 72, 80.33, 0.001},
		{[]int64{2, 1}, 2000, 120, 72, 17.54, 0.001},
	}
	if !reflect.DeepEqual(clusters, want) {
		t.Errorf("got %v, want %v", clusters, want)
	}
	if !slices.Equal(numbers, []int64{0, 2, 2, 0, 0, 0, 1, 1, 0, 0}) {
		t.Errorf("the numbers are %v", numbers)
	}
}

func TestEvenAndEmptyMapsHaveNoClusters(t *testing.T) {
	for _, width := range []int{0, 5} {
		clusters, err := FindClusters(grid(width, 1, 10, 1000), usual, make([]int64, width))
		if err != nil || len(clusters) != 0 {
			t.Errorf("a map of %d gave %v, %v", width, clusters, err)
		}
	}
}

func TestARefusalSaysWhyAndFillsInNoNumbers(t *testing.T) {
	numbers := []int64{9, 9}
	_, err := FindClusters(grid(2, 1, 1, 10), Options{}, numbers)
	expectRefusal(t, err, "the population limit must be at least 1")
	if !slices.Equal(numbers, []int64{9, 9}) {
		t.Errorf("the numbers became %v", numbers)
	}
}

func TestALimitThatNobodyFitsIsRefused(t *testing.T) {
	districts := grid(4, 1, 0, 1000)
	districts.Signatures = []int64{90, 80, 10, 10}
	options := Options{PopulationLimit: 50, Reallocations: 999, Significance: 0.01, Seed: 1}
	numbers := []int64{9, 9, 9, 9}
	_, err := FindClusters(districts, options, numbers)
	expectRefusal(t, err, "no district with people fits the population limit")
	if !slices.Equal(numbers, []int64{9, 9, 9, 9}) {
		t.Errorf("the numbers became %v", numbers)
	}
}

func TestNumbersThatOverlapTheInputAreAnErrorAndNotWritten(t *testing.T) {
	districts := grid(2, 1, 7, 10)
	if _, err := FindClusters(districts, usual, districts.Signatures); err == nil {
		t.Error("the call was accepted")
	}
	if !slices.Equal(districts.Signatures, []int64{7, 7}) {
		t.Errorf("the signatures became %v", districts.Signatures)
	}
}

// The package copies the options one by one, so each has to be seen to arrive.
func TestEachOptionReachesTheScan(t *testing.T) {
	districts := grid(6, 1, 0, 1000)
	districts.Signatures = []int64{10, 90, 90, 90, 10, 10}
	options := Options{PopulationLimit: 2999, Reallocations: 19, Significance: 0.05, Seed: 1}
	numbers := make([]int64, 6)
	clusters, err := FindClusters(districts, options, numbers)
	if err != nil {
		t.Fatal(err)
	}
	if !slices.Equal(numbers, []int64{0, 1, 1, 2, 0, 0}) || clusters[0].PValue != 0.05 {
		t.Errorf("got %v, numbered %v", clusters, numbers)
	}

	options.Significance = 0.049
	_, err = FindClusters(districts, options, numbers)
	expectRefusal(t, err, "there are too few reallocations to reach that significance")
}

func TestTheLeastExcessReachesTheScan(t *testing.T) {
	districts := grid(6, 1, 0, 1000)
	districts.Signatures = []int64{400, 200, 390, 70, 70, 70}
	options := usual
	options.LeastExcess = 75
	numbers := make([]int64, 6)
	if _, err := FindClusters(districts, options, numbers); err != nil {
		t.Fatal(err)
	}
	for _, options.LeastExcess = range []int{-1, 1_000_001} {
		_, err := FindClusters(districts, options, numbers)
		expectRefusal(t, err, "the least excess must be from 0 to 1000000 percent")
	}
	if !slices.Equal(numbers, []int64{1, 0, 2, 0, 0, 0}) {
		t.Errorf("the numbers are %v", numbers)
	}
}

func TestClustersAreJoinedOnlyIfThatIsAskedFor(t *testing.T) {
	districts := grid(8, 1, 20, 1000)
	districts.Signatures[0], districts.Signatures[1] = 1000, 210
	options := Options{PopulationLimit: 20_000, Reallocations: 999, Significance: 0.01, Seed: 1}
	numbers := make([]int64, 8)
	parts, err := FindClusters(districts, options, numbers)
	if err != nil || !slices.Equal(numbers, []int64{1, 2, 0, 0, 0, 0, 0, 0}) {
		t.Fatalf("got %v, numbered %v", err, numbers)
	}

	options.JoinTouching = true
	joined, err := FindClusters(districts, options, numbers)
	if err != nil || !slices.Equal(numbers, []int64{1, 1, 0, 0, 0, 0, 0, 0}) {
		t.Fatalf("got %v, numbered %v", err, numbers)
	}
	want := []Cluster{{[]int64{0, 1}, 2000, 1210, 332.5, parts[0].Score, 0.001}}
	if !reflect.DeepEqual(joined, want) {
		t.Errorf("got %v, want %v", joined, want)
	}
}

func TestUsualSignaturesReachTheScanAndAreNotChanged(t *testing.T) {
	districts := grid(2, 1, 2, 1000)
	districts.UsualSignatures = []int64{0, 3}
	options := Options{PopulationLimit: 1000, Reallocations: 99_999, Significance: 1, Seed: 1}
	numbers := make([]int64, 2)
	clusters, err := FindClusters(districts, options, numbers)
	if err != nil {
		t.Fatal(err)
	}
	if !slices.Equal(numbers, []int64{1, 0}) || clusters[0].ExpectedSignatures != 1 {
		t.Errorf("got %v, numbered %v", clusters, numbers)
	}

	if _, err := FindClusters(districts, options, districts.UsualSignatures); err == nil {
		t.Error("the usual signatures were accepted as the array to fill")
	}
	if !slices.Equal(districts.UsualSignatures, []int64{0, 3}) {
		t.Errorf("the usual signatures became %v", districts.UsualSignatures)
	}
}

func townsBesideAPark() Districts {
	districts := grid(3, 1, 0, 0)
	districts.Signatures = []int64{9, 0, 1}
	districts.Populations = []int64{1000, 0, 1000}
	return districts
}

func TestBadUsualSignaturesAreRefusedWithTheirOwnReasons(t *testing.T) {
	for reason, given := range map[string][]int64{
		"usual signatures must have one entry for each district, or be empty": {5, 5},
		"district 0 has negative usual signatures":                            {-1, 0, 5},
		"district 1 has usual signatures but no people":                       {5, 1, 5},
		"usual signatures can't all be 0 on a map that has people":            {0, 0, 0},
		"usual signatures must add up to at most 1000000000000, " +
			"counting 1 for each district that has people and a usual of 0": {1e12, 0, 0},
	} {
		districts := townsBesideAPark()
		districts.UsualSignatures = given
		numbers := []int64{9, 9, 9}
		_, err := FindClusters(districts, usual, numbers)
		expectRefusal(t, err, reason)
		if !slices.Equal(numbers, []int64{9, 9, 9}) {
			t.Errorf("the numbers became %v", numbers)
		}
	}
}

func TestSmoothingDoesNotLookAtUsualSignatures(t *testing.T) {
	districts := noisyGrid(3, 1, 0)
	want, rates := make([]float64, 3), make([]float64, 3)
	if err := SmoothRates(districts, want); err != nil {
		t.Fatal(err)
	}
	for _, given := range [][]int64{{1, 500, 9}, {-1}} {
		districts.UsualSignatures = given
		if err := SmoothRates(districts, rates); err != nil || !slices.Equal(rates, want) {
			t.Errorf("with %v, got %v, %v, want %v", given, rates, err, want)
		}
	}
}

func TestACallThatStopsIsAnErrorAndNotACrash(t *testing.T) {
	options := usual
	options.Reallocations = math.MaxInt // No machine has the memory.
	_, err := FindClusters(grid(2, 1, 1, 10), options, make([]int64, 2))
	if refusal := new(InputError); err == nil || errors.As(err, &refusal) {
		t.Errorf("got %v, want a call that stopped", err)
	}
	if _, err := FindClusters(grid(2, 1, 1, 10), usual, make([]int64, 2)); err != nil {
		t.Errorf("the next call gave %v", err)
	}
}

// noisyGrid has districts of 1,500 people, which each have `least` signatures and up to 29 more.
func noisyGrid(width, height int, least int64) Districts {
	districts := grid(width, height, least, 1500)
	random := rand.New(rand.NewSource(1))
	for district := range districts.Signatures {
		districts.Signatures[district] += random.Int63n(30)
	}
	return districts
}

func TestCallsAtTheSameTimeAgreeWithCallsInTurn(t *testing.T) {
	districts := noisyGrid(20, 20, 20)
	find := func(seed int) []Cluster {
		options := Options{PopulationLimit: 15000, Reallocations: 299, Significance: 1, Seed: uint64(seed)}
		clusters, err := FindClusters(districts, options, make([]int64, 400))
		if err != nil {
			t.Error(err)
		}
		return clusters
	}

	together := make([][]Cluster, 8)
	var calls sync.WaitGroup
	for seed := range together {
		calls.Add(1)
		go func() {
			defer calls.Done()
			together[seed] = find(seed)
		}()
	}
	calls.Wait()

	for seed, clusters := range together {
		if !reflect.DeepEqual(clusters, find(seed)) {
			t.Errorf("seed %d gave two different answers", seed)
		}
	}
	if reflect.DeepEqual(together[0], together[1]) {
		t.Error("the seed made no difference to any p-value")
	}
}

// England and Wales have about this many small census areas, and their largest petition had
// about this many signatures.
func TestAWholeCountry(t *testing.T) {
	const width, height = 200, 175
	districts := noisyGrid(width, height, 150)
	planted := make([]int64, width*height)
	for district := range planted {
		x, y := float64(district%width), float64(district/width)
		if math.Abs(x-60)+math.Abs(y-90) <= 10 {
			districts.Signatures[district] += 60
			planted[district] = 1
		}
	}

	rates := make([]float64, width*height)
	if err := SmoothRates(districts, rates); err != nil {
		t.Fatal(err)
	}
	for district, rate := range rates {
		own := float64(districts.Signatures[district]) / 1500
		neighbors := districts.Neighbors[districts.NeighborStarts[district]:districts.NeighborStarts[district+1]]
		signatures := districts.Signatures[district]
		for _, neighbor := range neighbors {
			signatures += districts.Signatures[neighbor]
		}
		average := float64(signatures) / float64(1500*(1+len(neighbors)))
		if !(min(own, average) <= rate && rate <= max(own, average)) {
			t.Fatalf("district %d has rate %v, which isn't between %v and %v", district, rate, own, average)
		}
	}

	options := usual
	options.PopulationLimit = 500_000
	numbers := make([]int64, width*height)
	clusters, err := FindClusters(districts, options, numbers)
	if err != nil {
		t.Fatal(err)
	}
	if !slices.Equal(numbers, planted) {
		t.Errorf("got %v, want just the planted cluster", clusters)
	}
}

// countryWithCities has 650 districts and about a million signatures. Four cities sign everything
// more than the countryside does, and each district strays a little from its habit on this petition.
// The 19 districts that grow first from district 351 sign it at twice their usual rate, and `area`
// has 1 for those.
func countryWithCities() (districts Districts, area []int64) {
	const width, height = 26, 25
	districts = grid(width, height, 0, 100_000)
	area = make([]int64, width*height)
	for _, district := range []int{
		273, 298, 299, 300, 323, 324, 325, 326, 327, 348, 349, 350, 351, 352, 353, 376, 377, 378, 403,
	} {
		area[district] = 1
	}

	random := rand.New(rand.NewSource(1))
	for district := range area {
		x, y := float64(district%width), float64(district/width)
		habit := 1100 * math.Exp(0.2*random.NormFloat64())
		for _, city := range [][2]float64{{4, 4}, {21, 5}, {5, 20}, {20, 20}} {
			if math.Hypot(x-city[0], y-city[1]) <= 2.5 {
				habit *= 3.5
			}
		}
		mean := habit * float64(1+area[district]) * math.Exp(0.08*random.NormFloat64())
		districts.Signatures[district] = int64(mean + math.Sqrt(mean)*random.NormFloat64())
		districts.UsualSignatures = append(districts.UsualSignatures, int64(30*habit))
	}
	return districts, area
}

func TestALargePetitionFloodsTheMapUnlessBothAreGiven(t *testing.T) {
	districts, area := countryWithCities()
	find := func(usualSignatures []int64, leastExcess int) ([]Cluster, []int64) {
		districts := districts
		districts.UsualSignatures = usualSignatures
		options := Options{PopulationLimit: 3_000_000, Reallocations: 999, Significance: 0.01, Seed: 1}
		options.LeastExcess = leastExcess
		numbers := make([]int64, len(area))
		clusters, err := FindClusters(districts, options, numbers)
		if err != nil {
			t.Fatal(err)
		}
		return clusters, numbers
	}

	neither, _ := find(nil, 0)
	usualAlone, _ := find(districts.UsualSignatures, 0)
	excessAlone, _ := find(nil, 50)
	if min(len(neither), len(usualAlone), len(excessAlone)) < 5 {
		t.Errorf("got only %d, %d and %d clusters", len(neither), len(usualAlone), len(excessAlone))
	}
	if both, numbers := find(districts.UsualSignatures, 50); !slices.Equal(numbers, area) {
		t.Errorf("got %v, want just the area", both)
	}
}

// findBothWays returns the clusters without joining and with it. It checks that both mark the same
// districts, and that the joined ones are within the limit.
func findBothWays(t *testing.T, districts Districts, options Options) (parts, joined []Cluster) {
	t.Helper()
	apart, together := make([]int64, len(districts.Populations)), make([]int64, len(districts.Populations))
	parts, err := FindClusters(districts, options, apart)
	if err != nil {
		t.Fatal(err)
	}
	options.JoinTouching = true
	joined, err = FindClusters(districts, options, together)
	if err != nil {
		t.Fatal(err)
	}

	for district := range apart {
		if (apart[district] == 0) != (together[district] == 0) {
			t.Fatalf("district %d went from %d to %d", district, apart[district], together[district])
		}
	}
	for at, cluster := range joined {
		if cluster.Population > options.PopulationLimit {
			t.Fatalf("cluster %d has %d people", at+1, cluster.Population)
		}
	}
	return parts, joined
}

func TestARailLineIsOneClusterIfItFitsTheLimit(t *testing.T) {
	// 650 districts have about 100,000 signatures, and 20 in a row sign at twice the rate.
	districts := grid(26, 25, 0, 100_000)
	var line []int64
	random := rand.New(rand.NewSource(1))
	for district := range int64(650) {
		mean := 150.0
		if 315 <= district && district < 335 {
			mean *= 2
			line = append(line, district)
		}
		districts.Signatures[district] = int64(mean + math.Sqrt(mean)*random.NormFloat64())
	}

	options := Options{PopulationLimit: 2_500_000, Reallocations: 999, Significance: 0.01, Seed: 1, LeastExcess: 65}
	parts, joined := findBothWays(t, districts, options)
	if len(parts) < 9 || len(joined) != 1 {
		t.Fatalf("%d parts became %d clusters", len(parts), len(joined))
	}
	slices.Sort(joined[0].Districts)

	// Five of the parts have a weak district from beside the line, so the chain just fits the limit.
	if want := append([]int64{290, 296, 299, 304, 307}, line...); !slices.Equal(joined[0].Districts, want) {
		t.Errorf("got %v, want %v", joined[0].Districts, want)
	}

	options.PopulationLimit--
	if _, joined := findBothWays(t, districts, options); len(joined) != 2 {
		t.Errorf("got %v, want two clusters", joined)
	}
}

func TestAWholeCountryWithThousandsOfPartsIsJoined(t *testing.T) {
	// Every third row is strong, and the least excess cuts each of those into short pieces.
	const width, height = 200, 175
	districts := noisyGrid(width, height, 150)
	for district := range districts.Signatures {
		if district/width%3 == 0 {
			districts.Signatures[district] += 600
		}
	}

	options := Options{PopulationLimit: width * 1500, Reallocations: 99, Significance: 0.01, Seed: 1, LeastExcess: 90}
	parts, joined := findBothWays(t, districts, options)
	if len(parts) < 5000 || len(joined) != 59 {
		t.Fatalf("%d parts became %d clusters", len(parts), len(joined))
	}
	for at, cluster := range joined {
		if len(cluster.Districts) != width {
			t.Errorf("cluster %d has %d districts, want a whole row", at+1, len(cluster.Districts))
		}
	}
}

// countryWithEmptyLand has 35,000 districts, and about this share of them are empty. The others
// have 1,000 to 3,000 people, of whom about 5% signed.
func countryWithEmptyLand(share float64) Districts {
	districts := grid(200, 175, 0, 0)
	random := rand.New(rand.NewSource(1))
	for district := range districts.Populations {
		if random.Float64() < share {
			continue
		}
		districts.Populations[district] = 1000 + random.Int63n(2001)
		for range districts.Populations[district] {
			if random.Float64() < 0.05 {
				districts.Signatures[district]++
			}
		}
	}
	return districts
}

// processorTime depends less than the clock does on what else the machine is doing.
func processorTime(t *testing.T) time.Duration {
	var usage syscall.Rusage
	if err := syscall.Getrusage(syscall.RUSAGE_SELF, &usage); err != nil {
		t.Fatal(err)
	}
	return time.Duration(usage.Utime.Nano() + usage.Stime.Nano())
}

func TestEmptyLandDoesNotSlowTheScan(t *testing.T) {
	timeScan := func(districts Districts) time.Duration {
		var people int64
		for _, population := range districts.Populations {
			people += population
		}
		options := Options{PopulationLimit: people / 200, Reallocations: 999, Significance: 0.01, Seed: 1}
		start := processorTime(t)
		if _, err := FindClusters(districts, options, make([]int64, len(districts.Populations))); err != nil {
			t.Fatal(err)
		}
		return processorTime(t) - start
	}

	full, sparse := countryWithEmptyLand(0), countryWithEmptyLand(0.65)
	var fullTime, sparseTime time.Duration
	for range 2 {
		fullTime += timeScan(full)
		sparseTime += timeScan(sparse)
	}
	if sparseTime > fullTime*3/2 {
		t.Errorf("the map with empty land took %v, and the full one %v", sparseTime, fullTime)
	}
}

func BenchmarkFindClusters(b *testing.B) {
	for _, size := range []struct{ width, height, percent int }{{26, 25, 50}, {100, 100, 5}, {200, 175, 5}} {
		districts := noisyGrid(size.width, size.height, 150)
		count := size.width * size.height
		options := usual
		options.PopulationLimit = int64(count * 15 * size.percent)
		b.Run(fmt.Sprintf("%d districts, limit %d%%", count, size.percent), func(b *testing.B) {
			for range b.N {
				if _, err := FindClusters(districts, options, make([]int64, count)); err != nil {
					b.Fatal(err)
				}
			}
		})
	}
}
