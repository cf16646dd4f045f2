import ./profile { Height }

const rail = Zone(:rail, 5000, 2000)
const wheel = Zone(:wheel, 5000, 2000)

// A level profile out to `reach` cells each way, apart from the cells that `bumps` raises.
fn level(reach: Int, height: Int, bumps: [(Int, Int)] = []) -> Profile {
  var heights = List.filled(2 * reach + 1, Height(height))
  for (cell, rise) in bumps { heights[cell + reach] = Height(height + rise) }
  Profile { first: -reach, heights }
}

test "a rail is cut from its highest bump down to its deepest dip, wherever its file puts it" {
  shape = level(300, each(-70_000, 0, 172_000), [(-100, 400), (30, -250), (90, -20)])
  expect depth(rail, shape, level(300, 9)) == 650
}

test "a wheel's cut is measured at its center, which a hollow has already taken off" {
  expect depth(wheel, level(500, 460_000, [(0, 1500)]), level(500, 0)) == 0
  expect depth(wheel, level(500, 0, [(0, 1500), (-400, 2500), (9, -7000)]), level(500, 0)) == 1000
}

test "the ends of what's compared count, and the next cells don't" {
  (zone, last) = each((rail, 250), (wheel, 450), (Zone(:wheel, 0, 2000), 400))
  side = each(-1, 1)
  expect depth(zone, level(500, 0, [(side * last, 7)]), level(500, 0)) == 7
  expect depth(zone, level(500, 0, [(side * (last + 1), 7)]), level(500, 0)) == 0
}

test "only the cells that both have are compared" {
  (wide, narrow) = (level(300, 0, [(-201, 900), (200, 5), (201, 900)]), level(200, 0))
  expect depth(rail, wide, narrow) == 5
  expect depth(rail, narrow, wide) == 5
}

test "the most unlike shapes don't overflow" {
  (peak, pit) = (level(1, -1_000_000, [(0, 2_000_000)]), level(1, 1_000_000, [(0, -2_000_000)]))
  expect depth(rail, peak, pit) == 4_000_000
  expect depth(wheel, pit, peak) == 4_000_000
}

test "the cut is what sliding the target into the metal, until none is missing, gives" (
  own: [i8; 5],
  wanted: [i8; 5],
  part: Part,
) {
  inward = if part is :rail { -1 } else { 1 }
  var lost = List.filled_by(5, i => inward * (Int(wanted[i]) - own[i]) - 256)
  while lost.any(amount => amount < 0) { lost = lost.map(amount => amount + 1) }

  shape = Profile { first: -2, heights: own.map(height => Height(height)) }
  target = Profile { first: -2, heights: wanted.map(height => Height(height)) }
  expected = if part is :rail { lost.max() } else { lost[2] }
  expect depth(Zone(part, 0, 2000), shape, target) == expected
}
