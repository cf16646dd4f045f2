// The contact zone, and the three rules for setting an outline aside. `intake.examine` applies them
// in this order, and each has its own lengths below, in micrometers.
// 1. It has a missing stretch: a hole that counts, or an end that comes too soon.
// 2. It's a wheel with its flange on the wrong side.
// 3. The zone holds only the back of its section, so its running surface isn't measured.
part zone_proof

import ./lengths { Coordinate, in_millimeters }
import ./outline { Part, Point }

// A rail's zone reaches this far each way from its center, which takes in the widest heads.
const rail_zone_reach = 40_000

pub type Distance = Int where 0 <= it <= lengths.max_coordinate

// What an outline has to cover: y from -reach to reach, with points at most max_spacing apart.
pub data Zone { part: Part, reach: Int where it > 0, max_spacing: Distance }

// A wheel's zone is all of it that can be shifted over the rail's.
pub fn Zone.new(part: Part, max_shift: Distance, max_spacing: Distance) -> Zone {
  reach = match part {
    :wheel => rail_zone_reach + max_shift
    :rail => rail_zone_reach
  }

  Zone { part, reach, max_spacing }
}

fn Zone.has(self, point: Point) -> Bool { -@reach < point.y < @reach }

// The height of the highest point in the zone. A check rail beside it, say, may be higher.
fn Zone.top(self, points: [Point]) -> Coordinate {
  claim @is_all_below(points, result)
  claim result == -lengths.max_coordinate
    or any point in points { -@reach < point.y < @reach and point.z == result }

  var top: Coordinate = -lengths.max_coordinate
  for point in points {
    if @has(point) { top = max(top, point.z) }
  }

  top
}

// The height of the lowest point in the zone.
fn Zone.bottom(self, points: [Point]) -> Coordinate {
  claim @is_all_above(points, result)
  claim result == lengths.max_coordinate
    or any point in points { @has(point) and point.z == result }

  var bottom: Coordinate = lengths.max_coordinate
  for point in points {
    if @has(point) { bottom = min(bottom, point.z) }
  }

  bottom
}

// Rule 1: a missing stretch.

// A rail's head may be narrower than the zone. A trace that gets this far below the top has gone
// around the corner, and is taken to have left the running surface.
const corner_depth = 10_000

// On a rail's flange side it takes this much, which is as deep as track gauge is measured.
const gauge_corner_depth = 16_000

// A wheel's trace has left the running surface once it doubles back this far above the tread.
const doubled_back_height = 10_000

// Beside the zone, a wheel is taken not to reach what's this far below a rail's top.
const unreached_depth = 40_000

// The sideways extent of a stretch that wasn't measured.
pub data Stretch { from: Int, to: Int }

pub fn Stretch.description(self) -> Text {
  "not measured from {in_millimeters(@from)} to {in_millimeters(@to)} mm"
}

// Returns a stretch that the outline leaves out where a wheel could touch, or none if it's
// complete.
pub fn Zone.missing_stretch(self, points: [Point]) -> Stretch? {
  // An outline is accepted just when it spans the zone, and has no hole that counts.
  claim (result is none)
    == (points.size > 0
      and @short_end(points) is none
      and every i in 1..points.size { not @is_hole(points[i - 1], points[i], @top(points)) })

  // So nothing is guessed from afar, in a wheel's whole zone or as far across as a rail's trace
  // goes.
  claim if result is none {
    every y in 1 - @reach..@reach {
      if @part is :wheel or spans(points, y) { @is_near(points, y) }
    }
  }

  // Outside a rail's zone too, a line that's guessed is all 40 mm or more below the top.
  claim if result is none and @part is :rail {
    every i in 1..points.size {
      (a, b) = (points[i - 1], points[i])
      (b.y - a.y) * (b.y - a.y) + (b.z - a.z) * (b.z - a.z) <= @max_spacing * @max_spacing
        or @is_below_top(points, max(a.z, b.z), 40_000)
    }
  }

  // And a trace that's accepted never starts or stops on the running surface, unless it's a loop.
  claim if result is none and points[0] != points[points.size - 1] {
    not @is_exposed(points, points[0]) and not @is_exposed(points, points[points.size - 1])
  }

  // Even a loop has to get to the zone's edge on a rail's flange side, or 16 mm down.
  claim if result is none and @part is :rail {
    any point in points {
      point.y <= -@reach or (point.y < 0 and @is_below_top(points, point.z, 16_000))
    }
  }

  if points.is_empty() { return Stretch { from: -@reach, to: @reach } }

  top = @top(points)
  for i in 1..points.size {
    (a, b) = (points[i - 1], points[i])
    if @is_hole(a, b, top) { return Stretch { from: min(a.y, b.y), to: max(a.y, b.y) } }
  }

  prove every y in 1 - @reach..@reach {
    if spans(points, y) { @is_near(points, y) }
  } by {
    a_trace_passes_near(self, points, top, y, points.size)
  }

  @short_end(points)
}

// Spacing is measured along the outline, so that a hole in a steep flange counts in full.
fn Zone.is_hole(self, a: Point, b: Point, top: Coordinate) -> Bool {
  (across, up) = (b.y - a.y, b.z - a.z)
  is_in_zone = min(a.y, b.y) < @reach and max(a.y, b.y) > -@reach
  may_be_landed_on = @part is :rail and top - max(a.z, b.z) < unreached_depth
  (is_in_zone or may_be_landed_on) and across * across + up * up > @max_spacing * @max_spacing
}

// Returns what's left out because the trace starts or stops too soon. It may double back, so its
// ends needn't be the points that are farthest out.
fn Zone.short_end(self, points: [Point]) -> Stretch? {
  require points.size > 0
  claim if result is none and @part is :wheel { spans(points, -@reach) and spans(points, @reach) }

  (start, stop, top) = (points[0], points[points.size - 1], @top(points))
  if not points.any(point => @is_far_enough(-point.y, point, top)) {
    var least: Int = @reach
    for point in points { least = min(least, point.y) }
    return Stretch { from: -@reach, to: least }
  }

  if not points.any(point => @is_far_enough(point.y, point, top)) {
    var most: Int = -@reach
    for point in points { most = max(most, point.y) }
    return Stretch { from: most, to: @reach }
  }

  // It gets to both sides, but may have done so around the back, and left out part of the front.
  if start == stop or (@may_end_at(start, points) and @may_end_at(stop, points)) { return none }

  Stretch { from: min(start.y, stop.y), to: max(start.y, stop.y) }
}

// A trace may end outside the zone, well below a rail's top, or well above a wheel's tread.
fn Zone.may_end_at(self, end: Point, points: [Point]) -> Bool {
  claim if result { not @is_exposed(points, end) }

  if not @has(end) { return true }
  match @part {
    :rail => is_around_corner(end, @top(points))
    :wheel => points.any(
      point => (point.y - end.y).abs() <= @max_spacing and end.z - point.z >= doubled_back_height
    )
  }
}

// Whether one side is covered by a trace that gets to a point, which is `out` from the center.
fn Zone.is_far_enough(self, out: Int, point: Point, top: Coordinate) -> Bool {
  out >= @reach or (@part is :rail and out > 0 and is_around_corner(point, top))
}

fn is_around_corner(point: Point, top: Coordinate) -> Bool {
  top - point.z >= if point.y < 0 { gauge_corner_depth } else { corner_depth }
}

// Rule 2: a flange on the wrong side.

// A wheel that's this much lower at positive y than on the other side has its flange there.
const wrong_side_drop = 10_000

pub fn has_flange_on_wrong_side(points: [Point]) -> Bool {
  require points.size > 0
  claim result == has_flange_on_wrong_side_spec(points)

  lowest = points.min_by(point => point.z) else panic("it has points")
  lowest.y > 0 and points.all(point => point.y > 0 or point.z - lowest.z >= wrong_side_drop)
}

// Rule 3: only the back of a section.

// Beside its zone, a wheel's flange doesn't hang this far below the tread.
const too_deep_for_flange = 45_000

// Nor does a lip, which is worn metal on the tread's other edge, hang this far.
const too_deep_for_lip = 10_000

// A rail's foot rises at least this far above its underside.
const foot_height = 5000

// A check rail may be that much higher than a head too, but a head has sides that go this far down.
const head_side_depth = 10_000

// A trace around a section's back can span the zone, and have none of the running surface. What
// gives it away is a part outside the zone that stands out in front of all that's inside.
pub fn Zone.holds_only_back(self, points: [Point]) -> Bool {
  claim result == @holds_only_back_spec(points)

  if not points.any(point => @has(point)) { return false }
  match @part {
    :wheel => {
      bottom = @bottom(points)
      points.any(
        point => bottom - point.z
          >= if point.y < 0 { too_deep_for_flange } else { too_deep_for_lip }
      )
    }
    :rail => {
      top = @top(points)
      points.any(point => point.z - top >= foot_height)
        and points.all(point => top - point.z < head_side_depth)
    }
  }
}
