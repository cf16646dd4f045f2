// The contact zone, and the rule for setting aside an outline that doesn't cover it.
import ./lengths { Coordinate, in_millimeters }
import ./outline { Part, Point }

// A rail's zone reaches this far each way from its center, which takes in the widest heads.
const rail_reach = 40_000

// A rail's head may be narrower than the zone. A trace that ends this far below the top has gone
// around the corner, so there's no more head to measure on that side.
const corner_depth = 10_000

pub type Distance = Int where 0 <= it <= lengths.max_coordinate

// What an outline has to cover: y from -reach to reach, with points at most max_spacing apart.
pub data Zone { part: Part, reach: Int where it > 0, max_spacing: Distance }

// The sideways extent of a stretch that wasn't measured.
pub data Stretch { from: Int, to: Int }

pub fn Stretch.description(self) -> Text {
  "not measured from {in_millimeters(@from)} to {in_millimeters(@to)} mm"
}

// A wheel's zone is all of it that can be shifted over the rail's.
pub fn Zone.new(part: Part, max_shift: Distance, max_spacing: Distance) -> Zone {
  reach = match part {
    :wheel => rail_reach + max_shift
    :rail => rail_reach
  }

  Zone { part, reach, max_spacing }
}

// Returns a stretch of the zone that the outline leaves out, or none if it's complete.
pub fn Zone.missing_stretch(self, points: [Point]) -> Stretch? {
  // An outline is accepted just when it spans the zone, and has no hole there.
  claim (result is none)
    == (points.size > 0
      and @short_end(points) is none
      and every i in 1..points.size { not @is_hole(points[i - 1], points[i]) })

  // So nothing is guessed from afar, in a wheel's whole zone or between the ends of a rail's trace.
  claim if result is none {
    every y in 1 - @reach..@reach {
      if @part is :wheel or is_between(points[0].y, y, points[points.size - 1].y) {
        any point in points { y - @max_spacing <= point.y <= y + @max_spacing }
      }
    }
  }

  // And a trace that's accepted never starts or stops on the surface that a wheel or rail runs on.
  claim if result is none {
    not @is_exposed(points, points[0]) and not @is_exposed(points, points[points.size - 1])
  }

  if points.is_empty() { return Stretch { from: -@reach, to: @reach } }
  for i in 1..points.size {
    (a, b) = (points[i - 1], points[i])
    if @is_hole(a, b) { return Stretch { from: min(a.y, b.y), to: max(a.y, b.y) } }
  }

  // A trace without holes can't get from one side of y to the other without a point near it.
  prove every y in 1 - @reach..@reach {
    if is_between(points[0].y, y, points[points.size - 1].y) {
      any point in points { y - @max_spacing <= point.y <= y + @max_spacing }
    }
  }

  @short_end(points)
}

spec fn is_between(a: Int, y: Int, b: Int) -> Bool { min(a, b) <= y <= max(a, b) }

// Whether a place is in the zone, and isn't 10 mm or more below some part of a rail that's there
// too.
spec fn Zone.is_exposed(self, points: [Point], place: Point) -> Bool {
  -@reach < place.y < @reach
    and not (@part is :rail
      and any point in points { -@reach < point.y < @reach and point.z - place.z >= 10_000 })
}

// Spacing is measured along the outline, so that a hole in a steep flange counts in full.
fn Zone.is_hole(self, a: Point, b: Point) -> Bool {
  (across, up) = (b.y - a.y, b.z - a.z)
  is_in_zone = min(a.y, b.y) < @reach and max(a.y, b.y) > -@reach
  is_in_zone and across * across + up * up > @max_spacing * @max_spacing
}

// Returns what's left out because the trace starts or stops too soon.
fn Zone.short_end(self, points: [Point]) -> Stretch? {
  require points.size > 0

  (start, stop) = (points[0], points[points.size - 1])
  (inner, outer) = if start.y <= stop.y { (start, stop) } else { (stop, start) }
  top = @top(points)
  if not @is_far_enough(-inner.y, top - inner.z) {
    return Stretch { from: -@reach, to: min(inner.y, @reach) }
  }

  if not @is_far_enough(outer.y, top - outer.z) {
    return Stretch { from: max(outer.y, -@reach), to: @reach }
  }

  none
}

// The height of the highest point in the zone. A check rail beside it, say, may be higher.
fn Zone.top(self, points: [Point]) -> Coordinate {
  var top: Coordinate = -lengths.max_coordinate
  for point in points {
    if -@reach < point.y < @reach { top = max(top, point.z) }
  }

  top
}

// Whether a trace may end `out` from the center, on its own side, and `depth` below its top.
fn Zone.is_far_enough(self, out: Int, depth: Int) -> Bool {
  out >= @reach or (@part is :rail and out > 0 and depth >= corner_depth)
}
