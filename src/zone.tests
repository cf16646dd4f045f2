import random
import ./intake
import ./packed { Span }

const wheel_zone = Zone(:wheel, 5000, 2000)
const rail_zone = Zone(:rail, 5000, 2000)

// A point at each whole millimeter from `from` to `to`.
fn trace_of(from: Int, to: Int, height: fn(Int) -> Int) -> List<Point> {
  List.filled_by(to - from + 1, i => Point { y: (from + i) * 1000, z: height(from + i) })
}

fn flat(from: Int, to: Int) -> List<Point> { trace_of(from, to, _ => 0) }

// A head that's flat out to 25 mm, and then falls a millimeter in each.
fn head(from: Int, to: Int) -> List<Point> { trace_of(from, to, y => min(0, 25 - y.abs()) * 1000) }

test "a wheel has to reach as far as it can be shifted over the rail" {
  expect wheel_zone.missing_stretch(flat(-45, 45)) is none
  expect wheel_zone.missing_stretch(flat(-45, 45).reversed()) is none
  expect wheel_zone.missing_stretch(flat(-44, 45)) == Stretch { from: -45_000, to: -44_000 }
  expect wheel_zone.missing_stretch(flat(-45, 44)) == Stretch { from: 44_000, to: 45_000 }
  expect wheel_zone.missing_stretch(head(-40, 40)) is not none
}

test "a rail may end inside the zone once it has gone around both corners" {
  // This head is 16 mm down at -39 mm, and 10 mm down at 35 mm.
  worn = trace_of(-39, 35, y => min(0, min(23 + y, 25 - y)) * 1000)
  expect rail_zone.missing_stretch(worn) is none
  expect rail_zone.missing_stretch(flat(-40, 40)) is none
  expect rail_zone.missing_stretch(worn[1..]) == Stretch { from: -40_000, to: -38_000 }
  expect rail_zone.missing_stretch(worn[..worn.size - 1]) == Stretch { from: 34_000, to: 40_000 }
}

test "something higher beside the zone doesn't make up for half of a rail's head" {
  // It's joined to the head by a trace that goes down 45 mm, and has a hole there.
  check_rail = through([(-120, 20), (-85, 20), (-85, -45)]) + through([(-45, -45), (-45, -20)])
  expect rail_zone.missing_stretch(check_rail + head(-45, 5)) == Stretch { from: 5000, to: 40_000 }
  expect rail_zone.missing_stretch(check_rail + head(-45, 35)) is none
}

test "a hole on the way to a check rail or a stray point is named, before a short end is" {
  (beside, from) = each(
    (trace_of(-120, -85, _ => 20_000), -85_000),
    ([Point { y: -90_000, z: 15_000 }].list(), -90_000),
  )
  expect rail_zone.missing_stretch(beside + head(-45, each(5, 35))) == Stretch { from, to: -45_000 }
}

test "a wheel's hole counts only if it's in the zone and longer than the spacing" {
  expect wheel_zone.missing_stretch(flat(-45, 3) + flat(5, 45)) is none
  expect wheel_zone.missing_stretch(flat(-45, 3) + flat(6, 45)) == Stretch { from: 3000, to: 6000 }
  expect wheel_zone.missing_stretch(flat(-70, -60) + flat(-45, 45)) is none
  expect wheel_zone.missing_stretch(flat(-70, -60) + flat(-44, 45)) is not none
  expect wheel_zone.missing_stretch(flat(-70, -60) + flat(60, 70)) is not none
}

test "a hole in a steep face counts by its whole length" {
  cliff = trace_of(-45, 45, y => if y < -38 { -5000 } else { 0 })
  expect wheel_zone.missing_stretch(cliff) == Stretch { from: -39_000, to: -38_000 }
}

test "empty, single, shuffled, off-center and upside-down outlines are incomplete" {
  expect rail_zone.missing_stretch([]) == Stretch { from: -40_000, to: 40_000 }
  expect rail_zone.missing_stretch(flat(0, 0)) is not none
  expect rail_zone.missing_stretch(head(0, 35) + head(-41, -1)) is not none
  expect rail_zone.missing_stretch(head(-41, 35).map(p => Point { ..p, y: p.y + 42_000 }))
    is not none
  expect rail_zone.missing_stretch(head(-41, 35).map(p => Point { ..p, z: -p.z })) is not none
}

test "cutting 3 mm or more out of a wheel's zone is always noticed" (at: u8, more: u8) {
  from = Int(at) % 88 - 45
  points = flat(-50, 50).filter(p => not (from * 1000 < p.y < (from + 3 + more) * 1000))
  expect wheel_zone.missing_stretch(points) is not none
}

// A point at each millimeter along level and upright lines between the corners.
fn through(corners: [(Int, Int)]) -> List<Point> {
  var (y, z) = corners[0]
  var points: List<Point> = [Point { y: y * 1000, z: z * 1000 }]
  for (to_y, to_z) in corners {
    while (y, z) != (to_y, to_z) {
      (y, z) = (y + (to_y - y).sign(), z + (to_z - z).sign())
      points.push(Point { y: y * 1000, z: z * 1000 })
    }
  }

  points
}

// A whole cross-section, which ends where it starts. Its running surface is at a height of 0.
fn section(part: Part) -> List<Point> {
  if part is :wheel {
    return through([(-70, -28), (-50, -28), (-50, 0), (62, 0), (62, 50), (-70, 50), (-70, -28)])
  }

  half =
    through([(0, 0), (36, 0), (36, -40), (8, -40), (8, -140), (75, -140), (75, -160), (0, -160)])
  half + half.reversed()[1..].map(point => Point { ..point, y: -point.y })
}

fn is_on_running_surface(zone: Zone, point: Point) -> Bool {
  point.y.abs() < zone.reach and (if point.y < 0 { -16_000 } else { -10_000 }) < point.z <= 0
}

test "a section that's traced all the way around, or on past the tread, is complete" {
  expect rail_zone.missing_stretch(section(:rail)) is none
  expect wheel_zone.missing_stretch(section(:wheel)) is none
  expect wheel_zone.missing_stretch(through([(-70, 0), (62, 0), (62, 40), (10, 40)])) is none
}

test "wherever a section is left open, it's set aside just if that's on its running surface" (
  part: Part,
  at: u16,
  opening: u8,
  is_reversed: Bool,
) {
  (zone, whole) = (if part is :rail { rail_zone } else { wheel_zone }, section(part))
  ring = if is_reversed { whole.reversed() } else { copy whole }
  (from, steps) = (Int(at) % (ring.size - 1), ring.size - 1)
  twice = ring + ring[1..]
  to = from + steps - Int(opening) % 30
  left_out = twice[to..=from + steps]
  is_run_on = left_out.any(point => is_on_running_surface(zone, point))

  (a, b) = (twice[from].y, twice[to].y)
  expect zone.missing_stretch(twice[from..=to])
    == if left_out.size > 1 and is_run_on {
      Stretch { from: min(a, b), to: max(a, b) }
    } else {
      none
    }
}

// A whole rail, whose foot is joined to a check rail that stands 20 mm higher.
fn section_with_check_rail() -> List<Point> {
  rail = section(:rail)
  foot_at = rail.find(Point { y: -75_000, z: -160_000 }) else panic("it has a foot")
  rail[..foot_at]
    + through([(-75, -160), (-110, -160), (-110, 20), (-90, 20), (-90, -140), (-76, -140)])
    + rail[foot_at + 20..]
}

// Whether a piece of a section keeps so near its back that nothing shows where the front was.
fn is_scrap_of_back(part: Part, piece: [Point]) -> Bool {
  piece.all(point => match part {
    :wheel => point.z > if point.y < 0 { 5000 } else { 40_000 }
    :rail => point.z < -155_000
  })
}

test "whatever piece of a section is traced, it's surveyed just if it has all its running surface" (
  seed: u32,
) {
  var rng = random.new(seed)
  for (zone, whole) in [
    (wheel_zone, section(:wheel)),
    (rail_zone, section(:rail)),
    (rail_zone, section_with_check_rail()),
  ] {
    (twice, steps) = (whole + whole[1..], whole.size - 1)
    for _ in 0..20 {
      (from, lift) = (rng.below(steps), rng.below(900_000) - 450_000)
      to = from + if rng.chance(0.1) { steps } else { rng.below(steps) }
      (piece, left_out) = (twice[from..=to], twice[to..=from + steps])
      if is_scrap_of_back(zone.part, piece) { continue }

      var points = piece.map(point => Point { ..point, z: point.z + lift })
      if rng.chance(0.5) { points.reverse() }
      expect (intake.examine(points, zone, Span { from: 0, to: 1 }) is :complete(_))
        == (left_out.size == 1 or not left_out.any(point => is_on_running_surface(zone, point)))
    }
  }
}

test "of the holes in a rail, the first that's in its zone or under 40 mm down is named" (
  seed: u32,
) {
  var rng = random.new(seed)

  // A check rail stands beside the head, and higher. The floor between them is 41 mm down.
  whole =
    through([(-90, 20), (-70, 20), (-70, -41), (-45, -41), (-45, 0), (45, 0), (45, -60), (-9, -60)])
  (side, lift) = (if rng.chance(0.5) { 1 } else { -1 }, rng.below(900_000) - 450_000)
  course = if rng.chance(0.5) { whole.reversed() } else { copy whole }
  var points = List<Point>(), first: Stretch? = none, at = 0
  while at < course.size {
    a = course[at]
    points.push(Point { y: side * a.y, z: a.z + lift })

    // Six steps are too far even around a corner.
    is_skipping = at + 6 < course.size and rng.chance(0.005)
    at += if is_skipping { 6 } else { 1 }
    if is_skipping and first is none {
      b = course[at]
      if [a, b].any(end => end.y.abs() < 40_000 or end.z > -40_000) {
        first = Stretch { from: min(side * a.y, side * b.y), to: max(side * a.y, side * b.y) }
      }
    }
  }

  expect rail_zone.missing_stretch(points) == first
}

test "wherever a trace stops on each side of a head, it's complete just if both are far enough down" {
  for flange_side in 1..20 {
    for other_side in 8..18 {
      points = through([(-36, -flange_side), (-36, 0), (36, 0), (36, -other_side)])
      expected: Stretch? = if flange_side < 16 {
        Stretch { from: -40_000, to: -36_000 }
      } else if other_side < 10 {
        Stretch { from: 36_000, to: 40_000 }
      } else {
        none
      }

      expect rail_zone.missing_stretch(points) == expected
      expect rail_zone.missing_stretch(points.reversed()) == expected
    }
  }
}

test "nor may a trace that goes around the back end higher than that" {
  (y, depth, is_complete) = each((-36, 15, false), (-36, 16, true), (36, 9, false), (36, 10, true))
  points = through([(y, -depth), (y, 0), (-y, 0), (-y, -30), (y, -30), (y, -25)])
  expected: Stretch? = if is_complete { none } else { Stretch { from: y * 1000, to: y * 1000 } }
  expect rail_zone.missing_stretch(points) == expected
  expect rail_zone.missing_stretch(points.reversed()) == expected
}
