// A profile is an outline resampled into cells of equal width.
//
// Sampling at each cell's center could miss a burr between two centers, and let a wheel sink
// through it. So a rail's cell holds the highest that its outline gets anywhere in the cell, and a
// wheel's the lowest. That also drops whatever part of a rail's trace runs under its head.
import ./lengths { max_coordinate }
import ./outline { Part, Point }

// Cell n is centered on y = n * cell_width.
pub const cell_width = 100

pub type Height = i32 where -max_coordinate <= it <= max_coordinate

// heights[0] is for the cell numbered `first`.
pub data Profile { first: Int, heights: List<Height> }

// The number of the cell after the last.
pub fn Profile.end(self) -> Int { @first + @heights.size }

pub fn cell_at(y: Int) -> Int { (y + cell_width / 2).floor_div(cell_width) }

spec fn Profile.height_at(self, y: Int) -> Height? {
  @heights.get((y + cell_width / 2).floor_div(cell_width) - @first)
}

pub fn resample(part: Part, points: [Point]) -> Profile {
  require points.size > 0

  // No measured point sticks out of the profile, where the other part could pass through it.
  claim every point in points {
    result.height_at(point.y) is some(height)
      and if part is :rail { height >= point.z } else { height <= point.z }
  }

  match part {
    :rail => upper_envelope(points)
    :wheel => {
      flipped = upper_envelope(points.map(point => Point { y: point.y, z: -point.z }))
      Profile { first: flipped.first, heights: flipped.heights.map(height => Height(-height)) }
    }
  }
}

fn upper_envelope(points: [Point]) -> Profile {
  require points.size > 0
  claim every point in points {
    result.height_at(point.y) is some(height) and height >= point.z
  }

  var low = points[0].y, high = points[0].y
  for point in points { (low, high) = (min(low, point.y), max(high, point.y)) }

  // The outline is unbroken, so it passes through every one of these cells and sets its height.
  first = cell_at(low)
  size = cell_at(high) - first + 1
  var profile = Profile { first, heights: List.filled(size, Height(-max_coordinate)) }

  // A straight line is highest in a cell either at its own end or at the cell's edge.
  for point in points { profile.raise(cell_at(point.y), point.z) }
  for i in 1..points.size {
    (a, b) = (points[i - 1], points[i])
    if a.y <= b.y { profile.raise_edges(a, b) } else { profile.raise_edges(b, a) }
  }

  profile
}

// Raises the cells on both sides of each edge that the line crosses, rounding up.
fn Profile.raise_edges(edit self, left: Point, right: Point) {
  claim is_no_lower(self, old self)

  for cell in cell_at(left.y)..cell_at(right.y) {
    edge = cell * cell_width + cell_width / 2
    z = left.z + ((right.z - left.z) * (edge - left.y)).ceil_div(right.y - left.y)
    @raise(cell, z)
    @raise(cell + 1, z)
  }
}

spec fn is_no_lower(after: Profile, before: Profile) -> Bool {
  after.first == before.first
    and after.heights.size == before.heights.size
    and every i in 0..after.heights.size { after.heights[i] >= before.heights[i] }
}

fn Profile.raise(edit self, cell: Int, z: Int) {
  edit height = @heights[cell - @first]
  height = max(height, Height(z))
}
