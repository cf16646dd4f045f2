// How much metal has to come off a profile to leave its target's shape.
import ./outline { Part }
import ./profile { Profile, cell_width }
import ./zone { Zone }

// A rail is compared with its target this far each way from its center, which leaves out its sides.
const compared_rail_reach = 25_000

// Returns the cut in micrometers. Every complete profile has the cell at y = 0.
pub simd fn depth(zone: Zone, shape: Profile, target: Profile) -> Size {
  require shape.first <= 0 < shape.end(), target.first <= 0 < target.end()
  claim is_cut(zone, shape, target, result)

  reach = (if zone.part is :rail { compared_rail_reach } else { zone.reach }) / cell_width
  from = max(-reach, max(shape.first, target.first))
  to = min(reach + 1, min(shape.end(), target.end()))
  own = shape.heights[from - shape.first..to - shape.first]
  wanted = target.heights[from - target.first..to - target.first]

  // These are how far the profile is above the target, where their files put them.
  at_center = own[-from] - wanted[-from]
  var least = at_center, most = at_center
  spec var least_at = 0
  spec var most_at = 0
  for i in 0..to - from {
    invariant from <= least_at < to, least == shape.at(least_at) - target.at(least_at)
    invariant from <= most_at < to, most == shape.at(most_at) - target.at(most_at)
    invariant every cell in from..from + i { least <= shape.at(cell) - target.at(cell) <= most }

    above = own[i] - wanted[i]
    spec least_at = if above < least { from + i } else { least_at }
    spec most_at = if above > most { from + i } else { most_at }
    (least, most) = (min(least, above), max(most, above))
  }

  // A rail's metal is below its outline, so its target rises by the least. A wheel's is above.
  match zone.part {
    :rail => most - least
    :wheel => most - at_center
  }
}

// Whether the target can be lifted to where it meets the profile and needs no metal added, and
// `cut` is then the most that a rail loses, or what a wheel loses at y = 0.
pub spec fn is_cut(zone: Zone, shape: Profile, target: Profile, cut: Int) -> Bool {
  any met: Int {
    is_compared(zone, shape, target, met)
      and is_cut_at(zone, shape, target, shape.at(met) - target.at(met), cut)
  }
}

spec fn is_cut_at(zone: Zone, shape: Profile, target: Profile, lift: Int, cut: Int) -> Bool {
  adds_no_metal = every cell: Int {
    if is_compared(zone, shape, target, cell) { loss(zone.part, shape, target, lift, cell) >= 0 }
  }

  adds_no_metal and match zone.part {
    :wheel => cut == loss(:wheel, shape, target, lift, 0)
    :rail => (any cell: Int {
      is_compared(zone, shape, target, cell) and loss(:rail, shape, target, lift, cell) == cut
    })
      and every cell: Int {
        if is_compared(zone, shape, target, cell) { loss(:rail, shape, target, lift, cell) <= cut }
      }
  }
}

spec fn is_compared(zone: Zone, shape: Profile, target: Profile, cell: Int) -> Bool {
  reach = if zone.part is :rail { 25_000 } else { zone.reach }
  shape.has(cell) and target.has(cell) and -reach <= cell * 100 <= reach
}

// The metal that comes off at a cell, which is negative if some would have to be added.
spec fn loss(part: Part, shape: Profile, target: Profile, lift: Int, cell: Int) -> Int {
  (before, after) = (shape.at(cell), target.at(cell) + lift)
  if part is :rail { before - after } else { after - before }
}
