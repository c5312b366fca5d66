import ./plain { plain_growth }
import ./samples { Sketch, grid, row, with_borders }

fn grown(region: Region, center: Int, population_limit: Int) -> List<Int> {
  var grower = Grower(region)
  grower.grow(region, center, population_limit)
}

test "nearer districts join first, until the limit is met" {
  region = grid([0; 9], [10; 9], 3).region()
  expect grown(region, 4, 1_000) == [4, 1, 3, 5, 7, 0, 2, 6, 8]
  expect grown(region, 4, 30) == [4, 1, 3]
  expect grown(region, 4, 29) == [4, 1]
}

test "growth goes around a district that's too large, and never through it" {
  populations = [10, 500, 10, 10]
  expect grown(grid([0; 4], populations, 2).region(), 0, 100) == [0, 2, 3]
  expect grown(row([0; 4], populations).region(), 0, 100) == [0]
}

test "nothing grows from a district that's over the limit by itself" {
  expect grown(row([0, 0], [11, 1]).region(), 0, 10) == []
}

test "growth crosses a district with no people, but not the sea" {
  region = with_borders([0; 4], [5, 0, 5, 5], [(0, 1), (1, 2)]).region()
  expect grown(region, 0, 100) == [0, 1, 2]
}

test "an empty district joins only by way of one with people" {
  expect grown(row([0; 4], [5, 0, 0, 5]).region(), 0, 100) == [0, 1]
  expect grown(row([0; 4], [5, 0, 0, 5]).region(), 1, 100) == [1, 0]
  expect grown(grid([0; 4], [0, 0, 5, 5], 2).region(), 0, 100) == [0, 2, 3, 1]
}

test "growth is connected, fits, and stops only when it must" (sketch: Sketch, limit: u16) {
  region = sketch.sample().region()
  var grower = Grower(region)
  for center in 0..region.size() {
    members = grower.grow(region, center, limit)
    expect members == grown(region, center, limit)

    room = Int(limit) - members.sum(member => region.populations[member])
    expect room >= 0
    for at, member in members {
      expect not members[..at].has(member)
      reachable = region.neighbors[member].filter(
        other => region.populations[member] + region.populations[other] > 0
      )
      expect at == 0 or members[..at].any(earlier => reachable.has(earlier))
      expect reachable.all(other => members.has(other) or region.populations[other] > room)
    }
  }
}

test "growth takes what a plain walk does, in the same order" (sketch: Sketch, limit: u16) {
  sample = sketch.sample()
  for center in 0..sample.populations.size {
    expect grown(sample.region(), center, limit) == plain_growth(sample, center, limit)
  }
}
