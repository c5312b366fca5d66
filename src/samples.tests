// Maps for the tests of the other modules.

import ./region { Districts, Region }

// Owns the arrays that a Districts borrows.
pub data Sample {
  signatures: List<Int>,
  populations: List<Int>,
  neighbor_starts: List<Int>,
  neighbors: List<Int>,
  usual: List<Int> = [],
}

pub fn Sample.districts(self) -> Districts {
  Districts {
    signatures: @signatures,
    populations: @populations,
    neighbor_starts: @neighbor_starts,
    neighbors: @neighbors,
  }
}

pub fn Sample.region(self) -> Region { Region(@districts(), @usual) }

pub fn Sample.with_usual(self, usual: [Int]) -> Sample { Sample { ..self, usual } }

// Districts with a border between each of these pairs.
pub fn with_borders(signatures: [Int], populations: [Int], borders: [(Int, Int)]) -> Sample {
  var lists = List.filled(populations.size, List<Int>())
  for (a, b) in borders {
    lists[a].push(b)
    lists[b].push(a)
  }

  var neighbor_starts: List<Int> = [0], neighbors = List<Int>()
  for list in lists {
    neighbors.extend(list)
    neighbor_starts.push(neighbors.size)
  }

  Sample { signatures, populations, neighbor_starts, neighbors }
}

// Districts in a row.
pub fn row(signatures: [Int], populations: [Int]) -> Sample {
  grid(signatures, populations, max(populations.size, 1))
}

// Districts in rows of `width`, which border those beside, above and below them.
pub fn grid(signatures: [Int], populations: [Int], width: Int) -> Sample {
  var borders = List<(Int, Int)>()
  for district in 0..populations.size {
    if district % width > 0 { borders.push((district - 1, district)) }
    if district >= width { borders.push((district - width, district)) }
  }

  with_borders(signatures, populations, borders)
}

// What a test generates to get a valid map of any shape. It may have islands, districts with no
// people, repeated borders and districts that list themselves.
pub data Sketch { counts: List<(u8, u8)>, borders: List<(u8, u8)> }

pub fn Sketch.sample(self) -> Sample {
  size = @counts.size
  if size == 0 { return row([], []) }
  with_borders(
    @counts.map(((signatures, people)) => if people == 0 { 0 } else { Int(signatures) }),
    @counts.map(((_, people)) => Int(people)),
    @borders.map(((a, b)) => (Int(a) % size, Int(b) % size)),
  )
}

// The same map, with valid usual signatures that go round the generated numbers. It has none if
// those come to nothing.
pub fn Sample.with_usual_from(self, numbers: [u8]) -> Sample {
  if numbers.is_empty() { return self }
  usual = List.filled_by(@populations.size, district => {
    if @populations[district] == 0 { 0 } else { Int(numbers[district % numbers.size]) }
  })

  if usual.sum() == 0 { self } else { @with_usual(usual) }
}
