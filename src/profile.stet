// A profile is an outline resampled into cells of equal width.
//
// Sampling at each cell's center could miss a burr between two centers, and let a wheel sink
// through it. So a rail's cell holds the highest that its outline gets anywhere in the cell, and a
// wheel's the lowest. That also drops whatever part of a rail's trace runs under its head.
import ./lengths { Coordinate, max_coordinate }
import ./outline { Part, Point }

// Cell n is centered on y = n * cell_width.
pub const cell_width = 100

pub type Height = i32 where -max_coordinate <= it <= max_coordinate

// heights[0] is for the cell numbered `first`.
pub data Profile { first: Int, heights: List<Height> }

// The number of the cell after the last.
pub fn Profile.end(self) -> Int { @first + @heights.size }

// Dividing a number that can't be negative is quicker.
pub fn cell_at(y: Coordinate) -> Int {
  (y + max_coordinate + cell_width / 2) / cell_width - max_coordinate / cell_width
}

spec fn Profile.height_at(self, y: Int) -> Height? {
  @heights.get((y + cell_width / 2).floor_div(cell_width) - @first)
}

pub simd fn resample(part: Part, points: [Point]) -> Profile {
  require points.size > 0

  // No measured point sticks out of the profile, where the other part could pass through it.
  claim every point in points {
    result.height_at(point.y) is some(height)
      and if part is :rail { height >= point.z } else { height <= point.z }
  }

  match part {
    :rail => upper_envelope(points)
    :wheel => {
      flipped = upper_envelope(points.map(point => Point { y: point.y, z: -point.z }))
      Profile { first: flipped.first, heights: flipped.heights.map(height => Height(-height)) }
    }
  }
}

simd fn upper_envelope(points: [Point]) -> Profile {
  require points.size > 0
  claim every point in points {
    result.height_at(point.y) is some(height) and height >= point.z
  }

  var low = points[0].y, high = points[0].y
  for point in points { (low, high) = (min(low, point.y), max(high, point.y)) }

  // The outline is unbroken, so it passes through every one of these cells and sets its height.
  first = cell_at(low)
  size = cell_at(high) - first + 1

  // A straight line is highest in a cell either at its own end or at the cell's edge. edges[i] is
  // the highest that the outline crosses from cell first + i - 1 to the next.
  var edges = List.filled(size + 1, Height(-max_coordinate))
  for i in 1..points.size {
    (a, b) = (points[i - 1], points[i])
    if a.y <= b.y {
      raise_edges(edit edges, first, a, b)
    } else {
      raise_edges(edit edges, first, b, a)
    }
  }

  var profile = Profile { first, heights: List.filled_by(size, i => max(edges[i], edges[i + 1])) }
  for point in points { profile.raise(cell_at(point.y), point.z) }
  profile
}

// Raises each edge that the line crosses to the line's height there, rounded up.
inline fn raise_edges(edit edges: [Height], first: Int, left: Point, right: Point) {
  require left.y <= right.y

  // The height is a mean of the two ends, weighted by how near they are. They're measured from the
  // lowest that a height can be, so that nothing is negative.
  (width, from, to) = (right.y - left.y, cell_at(left.y), cell_at(right.y))
  (left_z, right_z) = (left.z + max_coordinate, right.z + max_coordinate)
  var weighted = left_z * width + (right_z - left_z) * (from * cell_width + cell_width / 2 - left.y)
  for edit edge in edges[from + 1 - first..to + 1 - first] {
    edge = max(edge, Height(Int(u64(weighted + width - 1) / u64(width)) - max_coordinate))
    weighted += (right_z - left_z) * cell_width
  }
}

fn Profile.raise(edit self, cell: Int, z: Int) {
  edit height = @heights[cell - @first]
  height = max(height, Height(z))
}
