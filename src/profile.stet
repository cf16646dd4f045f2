// A profile is an outline resampled into cells of equal width.
//
// Sampling at each cell's center could miss a burr between two centers, and let a wheel sink
// through it. So a rail's cell holds the highest that its outline gets anywhere in the cell, and a
// wheel's the lowest. That also drops whatever part of a rail's trace runs under its head.
part profile_proof

import ./lengths { Coordinate, max_coordinate }
import ./outline { Part, Point }

// Cell n is centered on y = n * cell_width.
pub const cell_width = 100

pub type Height = i32 where -max_coordinate <= it <= max_coordinate

// heights[0] is for the cell numbered `first`.
pub data Profile { first: Int, heights: List<Height> }

// The number of the cell after the last.
pub fn Profile.end(self) -> Int { @first + @heights.size }

pub spec fn Profile.has(self, cell: Int) -> Bool { 0 <= cell - @first < @heights.size }

pub spec fn Profile.at(self, cell: Int) -> Int {
  if @has(cell) { @heights[cell - @first] } else { 0 }
}

// The lowest of the cells in from..to, or the highest that a cell can be if it has none of them.
pub inline fn Profile.lowest_in(self, from: Int, to: Int) -> Height {
  claim every cell in from..to { not @has(cell) or result <= @at(cell) }

  var lowest = Height(max_coordinate)
  for i in max(from - @first, 0)..min(to - @first, @heights.size) {
    invariant every cell in from..@first + i { not @has(cell) or lowest <= @at(cell) }

    lowest = min(lowest, @heights[i])
  }

  lowest
}

// Dividing a number that can't be negative is quicker.
pub fn cell_at(y: Coordinate) -> Int {
  (y + max_coordinate + cell_width / 2) / cell_width - max_coordinate / cell_width
}

// Whether the line doesn't stick out of a cell. The cell's two edges count, so that covers
// fractions of a micrometer too.
spec fn encloses_in_cell(part: Part, height: Int, cell: Int, left: Point, right: Point) -> Bool {
  every y in max(left.y, edge_before(cell))..min(right.y, edge_before(cell + 1)) + 1 {
    if part is :rail {
      height * (right.y - left.y) >= scaled_line(left, right, y)
    } else {
      height * (right.y - left.y) <= scaled_line(left, right, y)
    }
  }
}

// The line's height at y, times its width, which makes it a whole number.
pub spec fn scaled_line(left: Point, right: Point, y: Int) -> Int {
  left.z * (right.y - left.y) + (right.z - left.z) * (y - left.y)
}

spec fn edge_before(cell: Int) -> Int { cell * cell_width - cell_width / 2 }

// Whether the profile has a cell just if the outline reaches it, and at the height that hugs it.
pub spec fn Profile.follows(self, part: Part, points: [Point], cell: Int) -> Bool {
  @has(cell) == reaches(points, cell) and (not @has(cell) or hugs(part, points, cell, @at(cell)))
}

pub spec fn reaches(points: [Point], cell: Int) -> Bool {
  (any point in points { cell_at(point.y) <= cell })
    and (any point in points { cell_at(point.y) >= cell })
}

// Of the heights that the outline doesn't stick out of in a cell, this is the nearest to it.
pub spec fn hugs(part: Part, points: [Point], cell: Int, height: Int) -> Bool {
  clears(part, points, cell, height) and every other in -max_coordinate..max_coordinate + 1 {
    if clears(part, points, cell, other) { is_within(part, height, other) }
  }
}

pub spec fn clears(part: Part, points: [Point], cell: Int, height: Int) -> Bool {
  (every point in points { cell_at(point.y) != cell or is_within(part, point.z, height) })
    and (every i in 1..points.size { clears_line(part, points[i - 1], points[i], cell, height) })
}

pub spec fn clears_line(part: Part, a: Point, b: Point, cell: Int, height: Int) -> Bool {
  (left, right) = if a.y <= b.y { (a, b) } else { (b, a) }
  not (cell_at(left.y) <= cell <= cell_at(right.y))
    or encloses_in_cell(part, height, cell, left, right)
}

// Whether z is on the metal's side of `height`.
spec fn is_within(part: Part, z: Int, height: Int) -> Bool {
  if part is :rail { z <= height } else { z >= height }
}

pub simd fn resample(part: Part, points: [Point]) -> Profile {
  require points.size > 0

  // No measured point, or line between two, sticks out of the profile, where the other part could
  // pass through it. And no cell stands a micrometer farther out than that needs, which leaves just
  // one answer.
  claim every cell: Int { result.follows(part, points, cell) }

  match part {
    :rail => upper_envelope(points)
    :wheel => {
      upside_down = points.map(point => Point { y: point.y, z: -point.z })
      flipped = upper_envelope(upside_down)
      wheel = Profile {
        first: flipped.first,
        heights: flipped.heights.map(height => Height(-height)),
      }

      prove every cell: Int { wheel.follows(:wheel, points, cell) } by {
        flipping_keeps_the_fit(points, upside_down, cell, wheel.at(cell))
      }

      wheel
    }
  }
}

simd fn upper_envelope(points: [Point]) -> Profile {
  require points.size > 0
  claim every cell: Int { result.follows(:rail, points, cell) }

  var low = points[0].y, high = points[0].y
  for point in points {
    invariant any each in points { each.y == low }
    invariant any each in points { each.y == high }

    (low, high) = (min(low, point.y), max(high, point.y))
  }

  // The outline is unbroken, so it passes through every one of these cells and sets its height.
  first = cell_at(low)
  size = cell_at(high) - first + 1

  // A straight line is highest in a cell either at its own end or at the cell's edge. edges[i] is
  // the highest that the outline crosses from cell first + i - 1 to the next.
  var edges = List.filled(size + 1, Height(-max_coordinate))
  for i in 1..points.size {
    invariant every j in 1..i { tops_line(edges, first, points[j - 1], points[j]) }
    invariant every e in 0..edges.size { is_needed(points, first + e, edges[e]) }

    (a, b) = (points[i - 1], points[i])
    spec before = edges
    if a.y <= b.y {
      raise_edges(edit edges, first, a, b)
    } else {
      raise_edges(edit edges, first, b, a)
    }

    prove every e in 0..edges.size { is_needed(points, first + e, edges[e]) } by {
      if edges[e] != before[e] { a_crossing_is_needed(points, i, first + e, edges[e]) }
    }
  }

  var profile = Profile { first, heights: List.filled_by(size, i => max(edges[i], edges[i + 1])) }
  for point in points {
    invariant every i in 0..size { is_not_too_high(points, first + i, profile.heights[i]) }

    profile.raise(cell_at(point.y), point.z)
  }

  prove every i in 1..points.size { profile.encloses(:rail, points[i - 1], points[i]) } by {
    edges_and_ends_enclose(profile, edges, points[i - 1], points[i])
  }

  profile
}

// Raises each edge that the line crosses to the line's height there, rounded up.
inline fn raise_edges(edit edges: [Height], first: Int, left: Point, right: Point) {
  require left.y <= right.y

  // It never lowers an edge, so the earlier lines stay covered.
  claim every i in 0..edges.size { edges[i] >= (old edges)[i] }
  claim tops_edges(edges, first, left, right)
  claim every i in 0..edges.size {
    edges[i] == (old edges)[i] or crosses_at(left, right, first + i, edges[i])
  }

  // The height is a mean of the two ends, weighted by how near they are. They're measured from the
  // lowest that a height can be, so that nothing is negative.
  (width, from, to) = (right.y - left.y, cell_at(left.y), cell_at(right.y))
  (left_z, right_z) = (left.z + max_coordinate, right.z + max_coordinate)
  var weighted = left_z * width + (right_z - left_z) * (from * cell_width + cell_width / 2 - left.y)
  for i, edit edge in edges[from + 1 - first..to + 1 - first] {
    invariant weighted
      == scaled_line(left, right, edge_before(from + 1 + i)) + max_coordinate * width

    edge = max(edge, Height(Int(u64(weighted + width - 1) / u64(width)) - max_coordinate))
    weighted += (right_z - left_z) * cell_width
  }
}

fn Profile.raise(edit self, cell: Int, z: Int) {
  edit height = @heights[cell - @first]
  height = max(height, Height(z))
}
