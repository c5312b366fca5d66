// The demo makes up a country where a petition is popular in two places, and prints three maps:
// the raw rates, the smoothed rates and the clusters.
package main

import (
	"fmt"
	"log"
	"math"
	"math/rand"

	"petition"
)

const width, height = 24, 12

func main() {
	districts := makeCountry()

	rates := make([]float64, width*height)
	if err := petition.SmoothRates(districts, rates); err != nil {
		log.Fatal(err)
	}

	numbers := make([]int64, width*height)
	options := petition.Options{PopulationLimit: 30_000, Reallocations: 999, Significance: 0.05, Seed: 1}
	clusters, err := petition.FindClusters(districts, options, numbers)
	if err != nil {
		log.Fatal(err)
	}

	printMaps(districts, rates, numbers)
	for at, cluster := range clusters {
		fmt.Printf("cluster %d: %d districts, %d people, %d signatures where %.0f were expected, p = %.3f\n",
			at+1, len(cluster.Districts), cluster.Population, cluster.Signatures,
			cluster.ExpectedSignatures, cluster.PValue)
	}
}

// makeCountry lays districts out in a grid. A third of them are tiny.
func makeCountry() petition.Districts {
	random := rand.New(rand.NewSource(1))
	districts := petition.Districts{NeighborStarts: []int64{0}}
	for y := range height {
		for x := range width {
			population := 500 + random.Int63n(1500)
			if random.Intn(3) == 0 {
				population = 5 + random.Int63n(25)
			}
			var signatures int64
			for range population {
				if random.Float64() < support(x, y) {
					signatures++
				}
			}
			districts.Populations = append(districts.Populations, population)
			districts.Signatures = append(districts.Signatures, signatures)

			for _, other := range [][2]int{{x, y - 1}, {x - 1, y}, {x + 1, y}, {x, y + 1}} {
				if 0 <= other[0] && other[0] < width && 0 <= other[1] && other[1] < height {
					districts.Neighbors = append(districts.Neighbors, int64(other[1]*width+other[0]))
				}
			}
			districts.NeighborStarts = append(districts.NeighborStarts, int64(len(districts.Neighbors)))
		}
	}
	return districts
}

// support is the chance that someone who lives here signs.
func support(x, y int) float64 {
	switch {
	case math.Hypot(float64(x-5), float64(y-4)) <= 2:
		return 0.10
	case math.Hypot(float64(x-17), float64(y-8)) <= 2:
		return 0.07
	default:
		return 0.03
	}
}

func printMaps(districts petition.Districts, rates []float64, numbers []int64) {
	fmt.Printf("%-*s  %-*s  %s\n", width, "raw rates", width, "smoothed rates", "clusters")
	for y := range height {
		var raw, smoothed, clusters string
		for district := y * width; district < (y+1)*width; district++ {
			raw += shade(float64(districts.Signatures[district]) / float64(districts.Populations[district]))
			smoothed += shade(rates[district])
			if numbers[district] == 0 {
				clusters += "."
			} else {
				clusters += fmt.Sprint(numbers[district])
			}
		}
		fmt.Printf("%s  %s  %s\n", raw, smoothed, clusters)
	}
	fmt.Println("rates: . is under 5.5%, + is under 8.5%, # is more")
}

func shade(rate float64) string {
	switch {
	case rate < 0.055:
		return "."
	case rate < 0.085:
		return "+"
	default:
		return "#"
	}
}
