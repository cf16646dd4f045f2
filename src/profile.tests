fn outline_of(pairs: [(Int, Int)]) -> List<Point> { pairs.map(((y, z)) => Point { y, z }) }

test "a slope is rounded away from the metal" {
  slope = outline_of([(-100, 0), (200, 10)])
  expect resample(:rail, slope) == Profile { first: -1, heights: [2, 5, 9, 10] }
  expect resample(:wheel, slope) == Profile { first: -1, heights: [0, 1, 5, 8] }
}

test "a burr between two cells' centers is kept" {
  burr = outline_of([(0, 0), (120, 0), (130, 70), (140, 0), (200, 0)])
  expect resample(:rail, burr).heights == [0, 70, 0]
}

test "the underside of a rail's head is ignored" {
  head = outline_of([(200, -900), (0, -800), (0, 0), (300, 0), (300, -800)])
  expect resample(:rail, head) == Profile { first: 0, heights: [0, 0, 0, 0] }
}

test "the widest and tallest outline fits" {
  profile = resample(:wheel, outline_of([(-1_000_000, -1_000_000), (1_000_000, 1_000_000)]))
  expect profile.heights.size == 20_001
  expect profile.heights.first() == -1_000_000
  expect profile.heights.last() == 999_950
}

// The heights, rounded both ways, that the outline has at every micrometer of a cell and its edges.
fn heights_in_cell(points: [Point], cell: Int) -> List<Int> {
  (from, to) = (cell * 100 - 50, cell * 100 + 50)
  var found = points.filter(p => from <= p.y < to).map(p => Int(p.z))
  for i in 1..points.size {
    (a, b) = (points[i - 1], points[i])
    (low, high) = (min(a.y, b.y), max(a.y, b.y))
    if low == high or low >= to { continue }
    for y in max(low, from)..=min(high, to) {
      z = F64(a.z * (b.y - y) + b.z * (y - a.y)) / F64(b.y - a.y)
      found.extend([z.floor(), z.ceil()].map(whole => whole.to_int() else panic("it's small")))
    }
  }

  found
}

type Near = Int where -350 <= it <= 350

test "each cell holds the outline's extreme there" (start: (Near, i16), rest: [(Near, i16)]) {
  points = ([start] + rest.first_items(6)).map(((y, z)) => Point { y, z })
  (rail, wheel) = (resample(:rail, points), resample(:wheel, points))
  for cell in -5..=5 {
    heights = heights_in_cell(points, cell)
    expect rail.heights.get(cell - rail.first).map(z => Int(z)) == heights.max()
    expect wheel.heights.get(cell - wheel.first).map(z => Int(z)) == heights.min()
  }
}
