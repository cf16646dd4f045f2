// What the claims on the three rules mean, and why they hold. None of this is in the built program.
// It writes out the zone and each length again, so that a slip in the code can't change both.
part of zone

spec fn spans(points: [Point], y: Int) -> Bool {
  (any point in points { point.y <= y }) and (any point in points { point.y >= y })
}

spec fn Zone.is_near(self, points: [Point], y: Int) -> Bool {
  any point in points { y - @max_spacing <= point.y <= y + @max_spacing }
}

// A trace without holes can't get from one side of y to the other without a point near it.
proof fn a_trace_passes_near(zone: Zone, points: [Point], top: Coordinate, y: Int, count: Size) {
  require 0 < count <= points.size, -zone.reach < y < zone.reach
  require every i in 1..points.size { not zone.is_hole(points[i - 1], points[i], top) }
  claim zone.is_near(points, y)
    or (every i in 0..count { points[i].y < y })
    or (every i in 0..count { points[i].y > y })

  if count > 1 { a_trace_passes_near(zone, points, top, y, count - 1) }
}

// Whether some point in the zone is at least `depth` above z.
spec fn Zone.is_below_top(self, points: [Point], z: Int, depth: Int) -> Bool {
  any point in points { -@reach < point.y < @reach and point.z - z >= depth }
}

// Whether a place is in the zone, and has nothing 10 mm or more in front of it. That's any higher
// part of a rail in the zone, or the part of a wheel that's beneath it. On a rail's flange side it
// takes 16 mm.
spec fn Zone.is_exposed(self, points: [Point], place: Point) -> Bool {
  -@reach < place.y < @reach and not any point in points {
    if @part is :rail {
      -@reach < point.y < @reach and point.z - place.z >= if place.y < 0 { 16_000 } else { 10_000 }
    } else {
      place.y - @max_spacing <= point.y <= place.y + @max_spacing and place.z - point.z >= 10_000
    }
  }
}

// Whether some point at positive y is 10 mm or more below all of those that aren't.
pub spec fn has_flange_on_wrong_side_spec(points: [Point]) -> Bool {
  any low in points {
    low.y > 0 and every other in points { other.y > 0 or other.z - low.z >= 10_000 }
  }
}

// Whether the zone has measured points, and either a wheel has a point far below all of those, or a
// rail has one 5 mm or more above them all and none 10 mm or more below its top.
pub spec fn Zone.holds_only_back_spec(self, points: [Point]) -> Bool {
  (any point in points { -@reach < point.y < @reach })
    and if @part is :wheel {
      any low in points {
        (low.y > 0 and @is_all_above(points, low.z + 10_000))
          or (low.y < 0 and @is_all_above(points, low.z + 45_000))
      }
    } else {
      (any high in points { @is_all_below(points, high.z - 5000) })
        and not any low in points { @is_below_top(points, low.z, 10_000) }
    }
}

spec fn Zone.is_all_above(self, points: [Point], z: Int) -> Bool {
  every point in points { not -@reach < point.y < @reach or point.z >= z }
}

spec fn Zone.is_all_below(self, points: [Point], z: Int) -> Bool {
  every point in points { not -@reach < point.y < @reach or point.z <= z }
}
