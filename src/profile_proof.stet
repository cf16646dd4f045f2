// Why no line sticks out of a profile, and no cell stands off from its outline.
// None of this is in the built program.
part of profile

// Whether `height` is at or above the line at y.
spec fn tops(height: Int, left: Point, right: Point, y: Int) -> Bool {
  height * (right.y - left.y) >= scaled_line(left, right, y)
}

// Whether each edge that the line crosses is at or above it.
spec fn tops_edges(edges: [Height], first: Int, left: Point, right: Point) -> Bool {
  every i in 0..edges.size {
    if cell_at(left.y) < first + i <= cell_at(right.y) {
      tops(edges[i], left, right, edge_before(first + i))
    }
  }
}

spec fn tops_line(edges: [Height], first: Int, a: Point, b: Point) -> Bool {
  if a.y <= b.y { tops_edges(edges, first, a, b) } else { tops_edges(edges, first, b, a) }
}

proof fn higher_tops(height: Int, higher: Int, left: Point, right: Point, y: Int) {
  require left.y <= right.y, height <= higher, tops(height, left, right, y)
  claim tops(higher, left, right, y)
}

proof fn tops_between(height: Int, left: Point, right: Point, from: Int, to: Int) {
  require tops(height, left, right, from), tops(height, left, right, to)
  claim every y in from..to + 1 { tops(height, left, right, y) }
}

// Whether the profile has each cell that the straight line from a to b passes through, and the line
// doesn't stick out of any.
spec fn Profile.encloses(self, part: Part, a: Point, b: Point) -> Bool {
  (left, right) = if a.y <= b.y { (a, b) } else { (b, a) }
  every cell in cell_at(left.y)..cell_at(right.y) + 1 {
    @has(cell) and encloses_in_cell(part, @at(cell), cell, left, right)
  }
}

proof fn edges_and_ends_enclose(profile: Profile, edges: [Height], a: Point, b: Point) {
  require edges.size == profile.heights.size + 1, tops_line(edges, profile.first, a, b)
  require every i in 0..profile.heights.size { profile.heights[i] >= max(edges[i], edges[i + 1]) }
  require profile.has(cell_at(a.y)), profile.at(cell_at(a.y)) >= a.z
  require profile.has(cell_at(b.y)), profile.at(cell_at(b.y)) >= b.z
  claim profile.encloses(:rail, a, b)

  (left, right) = if a.y <= b.y { (a, b) } else { (b, a) }
  prove every cell in cell_at(left.y)..cell_at(right.y) + 1 {
    encloses_in_cell(:rail, profile.at(cell), cell, left, right)
  } by {
    (height, i) = (profile.at(cell), cell - profile.first)
    (from, to) = (max(left.y, edge_before(cell)), min(right.y, edge_before(cell + 1)))
    higher_tops(if cell == cell_at(left.y) { left.z } else { edges[i] }, height, left, right, from)
    higher_tops(
      if cell == cell_at(right.y) { right.z } else { edges[i + 1] },
      height,
      left,
      right,
      to,
    )
    tops_between(height, left, right, from, to)
  }
}

// Whether the line crosses into `cell` from the one before, less than a micrometer below `height`.
spec fn crosses_at(left: Point, right: Point, cell: Int, height: Int) -> Bool {
  cell_at(left.y) < cell <= cell_at(right.y)
    and not tops(height - 1, left, right, edge_before(cell))
}

spec fn is_not_too_high(points: [Point], cell: Int, height: Int) -> Bool {
  every other in -max_coordinate..max_coordinate + 1 {
    if clears(:rail, points, cell, other) { height <= other }
  }
}

// Whether both `cell` and the one before it have to be this high.
spec fn is_needed(points: [Point], cell: Int, height: Int) -> Bool {
  is_not_too_high(points, cell - 1, height) and is_not_too_high(points, cell, height)
}

proof fn a_crossing_is_needed(points: [Point], i: Int, cell: Int, height: Int) {
  require 1 <= i < points.size
  require crosses_at(points[i - 1], points[i], cell, height)
    or crosses_at(points[i], points[i - 1], cell, height)
  claim is_needed(points, cell, height)

  (a, b) = (points[i - 1], points[i])
  prove every other in -max_coordinate..height {
    not clears_line(:rail, a, b, cell - 1, other) and not clears_line(:rail, a, b, cell, other)
  }
}

proof fn flipping_keeps_the_fit(points: [Point], flipped: [Point], cell: Int, height: Int) {
  require flipped.size == points.size
  require every i, point in points { flipped[i].y == point.y and flipped[i].z == -point.z }
  claim reaches(points, cell) == reaches(flipped, cell)
  claim if hugs(:rail, flipped, cell, -height) { hugs(:wheel, points, cell, height) }

  flipping_clears(points, flipped, cell, height)
  prove every other in -max_coordinate..max_coordinate + 1 {
    clears(:wheel, points, cell, other) == clears(:rail, flipped, cell, -other)
  }
}

proof fn flipping_clears(points: [Point], flipped: [Point], cell: Int, height: Int) {
  require flipped.size == points.size
  require every i, point in points { flipped[i].y == point.y and flipped[i].z == -point.z }
  claim clears(:wheel, points, cell, height) == clears(:rail, flipped, cell, -height)
}
