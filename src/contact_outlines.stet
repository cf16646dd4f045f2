// From cells back to the measured outlines. None of this is in the built program.
part of contact

// Whether an outline passes through y at the height z / scale, at a point or between two.
spec fn passes_through(points: [Point], y: Int, z: Int, scale: Int) -> Bool {
  any i in 1..points.size { is_on_line(points[i - 1], points[i], y, z, scale) }
}

spec fn is_on_line(a: Point, b: Point, y: Int, z: Int, scale: Int) -> Bool {
  min(a.y, b.y) <= y <= max(a.y, b.y)
    and min(a.z, b.z) * scale <= z <= max(a.z, b.z) * scale
    and (z - a.z * scale) * (b.y - a.y) == (b.z - a.z) * scale * (y - a.y)
}

// Once a wheel is shifted and lowered by its gap, no place on its outline is below the rail's.
// `intake.examine` and `files.read_survey` claim what this requires of the profiles, and both
// `contact.settle` and `Lowering.settle` claim what it requires of the gap.
pub proof fn a_settled_wheel_never_passes_through_the_rail(
  wheel_outline: [Point],
  rail_outline: [Point],
  wheel: Profile,
  rail: Profile,
  span: Span,
  shift: Int,
  gap: Int,
  y: Coordinate,
  wheel_y: Coordinate,
  wheel_z: Int,
  rail_z: Int,
  scale: Int,
) {
  require rail.follows(:rail, rail_outline, cell_at(y))
  require every cell in span.from..span.to { wheel.follows(:wheel, wheel_outline, cell) }
  require span.surrounds(rail, max(shift, -shift)), is_smallest_gap(wheel, rail, shift, gap)
  require scale > 0, passes_through(rail_outline, y, rail_z, scale)
  require wheel_y + shift * cell_width == y, passes_through(wheel_outline, wheel_y, wheel_z, scale)
  claim wheel_z - gap * scale >= rail_z

  cell = cell_at(y)
  a_place_is_in_its_cell(:rail, rail_outline, rail, y, rail_z, scale)
  a_place_is_in_its_cell(:wheel, wheel_outline, wheel, wheel_y, wheel_z, scale)
  prove wheel.at(cell - shift) - gap >= rail.at(cell)
}

spec fn is_inside(part: Part, z: Int, scale: Int, height: Int) -> Bool {
  if part is :rail { z <= height * scale } else { z >= height * scale }
}

proof fn a_place_is_in_its_cell(
  part: Part,
  points: [Point],
  shape: Profile,
  y: Coordinate,
  z: Int,
  scale: Int,
) {
  require shape.follows(part, points, cell_at(y)), scale > 0, passes_through(points, y, z, scale)
  claim shape.has(cell_at(y)), is_inside(part, z, scale, shape.at(cell_at(y)))

  prove every i in 1..points.size {
    if is_on_line(points[i - 1], points[i], y, z, scale) {
      shape.has(cell_at(y)) and is_inside(part, z, scale, shape.at(cell_at(y)))
    }
  } by {
    a_line_is_inside(part, points[i - 1], points[i], y, z, scale, shape.at(cell_at(y)))
  }
}

proof fn a_line_is_inside(
  part: Part,
  a: Point,
  b: Point,
  y: Coordinate,
  z: Int,
  scale: Int,
  height: Int,
) {
  require scale > 0,
    is_on_line(a, b, y, z, scale),
    profile.clears_line(part, a, b, cell_at(y), height)
  require a.y != b.y or (is_inside(part, a.z, 1, height) and is_inside(part, b.z, 1, height))
  claim is_inside(part, z, scale, height)

  (left, right) = if a.y <= b.y { (a, b) } else { (b, a) }
  if left.y < right.y {
    (width, line) = (right.y - left.y, profile.scaled_line(left, right, y))
    equal_fractions(part, line, width, z, scale, height)
  }
}

proof fn equal_fractions(part: Part, line: Int, width: Int, z: Int, scale: Int, height: Int) {
  require width > 0, scale > 0, z * width == line * scale, is_inside(part, line, width, height)
  claim is_inside(part, z, scale, height)
}
