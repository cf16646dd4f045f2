// Made-up profiles, as the files that the commands read. All are drawn by `traced`, in millimeters.
import ./lengths { Millimeters }

// A place on an outline, as (y, z).
pub type Corner = (Millimeters, Millimeters)

// An outline along straight lines between the corners, with points under a millimeter apart.
pub fn traced(corners: [Corner]) -> Text {
  var text = "y_mm,z_mm\n{corners[0].0.units}e-3,{corners[0].1.units}e-3\n"
  for i in 1..corners.size {
    (y, z) = (corners[i - 1].0.units, corners[i - 1].1.units)
    (across, up) = (corners[i].0.units - y, corners[i].1.units - z)
    pieces = (across * across + up * up).isqrt() / 1000 + 1
    for n in 1..=pieces {
      text.add("{y + (across * n).floor_div(pieces)}e-3,{z + (up * n).floor_div(pieces)}e-3\n")
    }
  }

  text
}

pub fn mirrored(corners: [Corner]) -> List<Corner> { corners.map(((y, z)) => (-y, z)) }

// A level outline, whose gauge dropped the points between y = 0 and y = 5.
pub fn holed(reach: Millimeters, z: Millimeters) -> Text {
  rest = traced([(5, z), (reach, z)]).trim_prefix("y_mm,z_mm\n")
  traced([(-reach, z), (0, z)]) + "1,\n2,\n3,\n4,\n" + rest
}

// A rail that falls `fall` times the square of y, with a corner at each millimeter.
fn parabola(fall: Millimeters) -> List<Corner> {
  List.filled_by(81, i => (Millimeters.units(1000 * (i - 40)), -fall * (i - 40).pow(2)))
}

pub const flat_wheel = traced([(-45, 1), (45, 1)])
pub const hollow_wheel = traced([(-45, 1), (-15, 1), (-14, 2), (14, 2), (15, 1), (45, 1)])
pub const holed_wheel = holed(45, 1)
pub const ridged_rail = traced(parabola(0.01))
pub const round_rail = traced(parabola(0.001))

// These have no flange, and reach just past the contact zone.
pub const level_tread = traced([(-46, 0), (46, 0)])
pub const hollow_tread = traced([(-46, 0), (-20, 0), (-12, 1.5), (12, 1.5), (20, 0), (46, 0)])

// A wheel with a level tread, whose flange has worn `thinner`, and whose tread is `hollow`.
pub fn worn_wheel(
  thinner: Millimeters = 0,
  hollow: Millimeters = 0,
  lift: Millimeters = 0,
) -> Text {
  var corners: List<Corner> = [(-thinner - 56, -25)]
  for step in 0..=25 {
    corners.push(
      (Millimeters.units(400 * step) - 51 - thinner, Millimeters.units(1000 * step) - 25)
    )
  }

  if hollow > 0 {
    corners.extend([(-20, 0), (-15, hollow), (15, hollow), (20, 0)])
  }

  corners.push((50, 0))
  traced(corners.map(((y, z)) => (y, z + lift)))
}

pub const new_side: List<Corner> = [(-34, -18), (-30, -2)]

// A rail with a level crown, which has a `ridge` down its middle.
pub fn worn_rail(
  ridge: Millimeters = 0,
  lift: Millimeters = 0,
  flange_side: [Corner] = new_side,
) -> Text {
  var corners = flange_side + [(-10, 0)]
  if ridge > 0 { corners.extend([(-2, 0), (0, ridge), (2, 0)]) }
  corners.extend([(10, 0), (30, -2), (34, -18)])
  traced(corners.map(((y, z)) => (y, z + lift)))
}
