// Makes up a survey to try the program on. Its shapes are plausible, but follow no standard.
import random
import ./lengths
import ./outline { Point }

// Millimeters between points, along the outline.
const spacing = 0.25

// The tread is a cone of 1 in 20, and the rail leans inward to match.
const incline = 0.05

// A piece of an outline, in millimeters. A positive curvature bends it downward.
data Arc { length: F64, curvature: F64 }

const half_head = [
  Arc { length: 10.25, curvature: 1.0 / 300.0 },
  Arc { length: 16.0, curvature: 1.0 / 80.0 },
  Arc { length: 16.75, curvature: 1.0 / 13.0 },
  Arc { length: 4.0, curvature: 0.0 },
]

const tread = [Arc { length: 62.0, curvature: 0.0 }]

const flange = [
  Arc { length: 30.0, curvature: 0.0 },
  Arc { length: 16.25, curvature: 1.0 / 14.0 },
  Arc { length: 10.0, curvature: 0.0 },
  Arc { length: 28.0, curvature: -1.0 / 12.0 },
]

// A smooth bump, or with a negative height a dip. All three are in millimeters.
data Wear { center: F64 = 0.0, width: F64 = 1.0, height: F64 = 0.0 }

// Passes the path and the text of each of the survey's files to `save`.
pub fn each_file<E>(wheels: Size, rails: Size, seed: Int, save: fn(Str, Str) fails E) {
  save("target-wheel.csv", outline_text(wheel(Wear {})))
  save("target-rail.csv", outline_text(rail(Wear {})))

  var rng = random.new(seed), list = "name,traffic\n"
  for number in 1..=wheels {
    name = "W{number.zero_pad(2)}"
    list.add("{name},{20 + rng.below(280)}\n")
    points = wheel(hollow(edit rng))
    save("wheels/{name}.csv", outline_text(as_gauged(points, number, edit rng)))
  }

  save("wheels.csv", list)

  list = "name,traffic\n"
  for number in 1..=rails {
    name = "R{number.zero_pad(2)}"
    list.add("{name},{5 + rng.below(45)}\n")
    points = rail(crown_wear(edit rng))
    save("rails/{name}.csv", outline_text(as_gauged(points, number, edit rng)))
  }

  save("rails.csv", list)
}

// Most treads are lightly worn, and a few are deeply hollow.
fn hollow(edit rng: random.Rng) -> Wear {
  Wear { center: 6.0 * rng.float() - 3.0, width: 24.0, height: 2.5 * rng.float().powi(4) }
}

// Most crowns are a little flattened, and some are left with a ridge.
fn crown_wear(edit rng: random.Rng) -> Wear {
  center = 4.0 * rng.float() - 2.0
  if rng.chance(0.15) {
    return Wear { center, width: 8.0, height: 0.2 + 0.3 * rng.float() }
  }

  Wear { center, width: 16.0, height: -0.6 * rng.float().powi(3) }
}

fn wheel(wear: Wear) -> List<Point> { worn_outline(flange, tread, wear) }

fn rail(wear: Wear) -> List<Point> { worn_outline(half_head, half_head, wear) }

fn worn_outline(inner: [Arc], outer: [Arc], wear: Wear) -> List<Point> {
  unworn = walk(inner, -1.0).reversed() + [(0.0, 0.0)] + walk(outer, 1.0)
  unworn.map(((y, z)) => {
    change = wear.height * (-((y - wear.center) / wear.width).powi(2)).exp()
    Point { y: micrometers(y), z: micrometers(z + change) }
  })
}

// Follows the arcs outward from the origin, on the side of y that `side` has the sign of.
fn walk(arcs: [Arc], side: F64) -> List<(F64, F64)> {
  var points = List<(F64, F64)>(), y = 0.0, z = 0.0, fall = -side * incline
  for arc in arcs {
    steps = (arc.length / spacing).round().to_int() else panic("an arc is short")
    for _ in 0..steps {
      turn = arc.curvature * spacing
      y += side * spacing * (fall + turn / 2.0).cos()
      z -= spacing * (fall + turn / 2.0).sin()
      fall += turn
      points.push((y, z))
    }
  }

  points
}

fn micrometers(millimeters: F64) -> Int {
  (millimeters * 1000.0).round().to_int() else panic("an outline is small")
}

// Adds a gauge's noise. In one outline of every 50, from the seventh on, the gauge skips too.
fn as_gauged(points: [Point], number: Int, edit rng: random.Rng) -> List<Point> {
  noisy = points.map(point => Point { y: point.y, z: point.z + rng.below(5) - 2 })
  if number % 50 == 7 { noisy.filter(point => not (4000 < point.y < 11_000)) } else { noisy }
}

fn outline_text(points: [Point]) -> Text {
  var text = "y_mm,z_mm\n"
  for point in points {
    text.add("{lengths.in_millimeters(point.y)},{lengths.in_millimeters(point.z)}\n")
  }

  text
}
