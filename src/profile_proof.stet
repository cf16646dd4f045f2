// Why no line sticks out of a profile. None of this is in the built program.
part of profile

// Whether `height` is at or above the line at y.
spec fn tops(height: Int, left: Point, right: Point, y: Int) -> Bool {
  height * (right.y - left.y) >= scaled_line(left, right, y)
}

// Whether each edge that the line crosses is at or above it.
spec fn tops_edges(edges: [Height], first: Int, left: Point, right: Point) -> Bool {
  every i in 0..edges.size {
    if cell_at(left.y) < first + i <= cell_at(right.y) {
      tops(edges[i], left, right, edge_before(first + i))
    }
  }
}

spec fn tops_line(edges: [Height], first: Int, a: Point, b: Point) -> Bool {
  if a.y <= b.y { tops_edges(edges, first, a, b) } else { tops_edges(edges, first, b, a) }
}

proof fn higher_tops(height: Int, higher: Int, left: Point, right: Point, y: Int) {
  require left.y <= right.y, height <= higher, tops(height, left, right, y)
  claim tops(higher, left, right, y)
}

proof fn tops_between(height: Int, left: Point, right: Point, from: Int, to: Int) {
  require tops(height, left, right, from), tops(height, left, right, to)
  claim every y in from..to + 1 { tops(height, left, right, y) }
}

proof fn edges_and_ends_enclose(profile: Profile, edges: [Height], a: Point, b: Point) {
  require edges.size == profile.heights.size + 1, tops_line(edges, profile.first, a, b)
  require every i in 0..profile.heights.size { profile.heights[i] >= max(edges[i], edges[i + 1]) }
  require profile.has(cell_at(a.y)), profile.at(cell_at(a.y)) >= a.z
  require profile.has(cell_at(b.y)), profile.at(cell_at(b.y)) >= b.z
  claim profile.encloses(:rail, a, b)

  (left, right) = if a.y <= b.y { (a, b) } else { (b, a) }
  prove every cell in cell_at(left.y)..cell_at(right.y) + 1 {
    encloses_in_cell(:rail, profile.at(cell), cell, left, right)
  } by {
    (height, i) = (profile.at(cell), cell - profile.first)
    (from, to) = (max(left.y, edge_before(cell)), min(right.y, edge_before(cell + 1)))
    higher_tops(if cell == cell_at(left.y) { left.z } else { edges[i] }, height, left, right, from)
    higher_tops(
      if cell == cell_at(right.y) { right.z } else { edges[i + 1] },
      height,
      left,
      right,
      to,
    )
    tops_between(height, left, right, from, to)
  }
}
