import random
import ./lists { Listing }
import ./packed { Packed }
import ./plain
import ./profile { Height, Profile }
import ./repairs { Repair }
import ./survey { Member }

// These limits suit profiles that are only a few millimeters wide.
const small = Settings {
  max_shift: 0.2,
  shift_step: 0.2,
  band: 1.2,
  jump: 1.5,
  jump_clear: 0.3,
  split: 1,
}

fn wavy(edit rng: random.Rng) -> Packed {
  var height = 0
  heights = List.filled_by(40, _ => {
    height += rng.below(41) - 20
    Height(height)
  })

  Packed(Profile { first: -20, heights })
}

fn random_group(edit rng: random.Rng) -> Group {
  members = List.filled_by(1 + rng.below(4), i => {
    Member { listing: Listing { name: "{i}", traffic: u32(rng.below(9)) }, profile: wavy(edit rng) }
  })

  Group { members, target: if rng.chance(0.5) { wavy(edit rng) } else { none } }
}

// The traffic of each bad pairing.
fn plain_bad(survey: Survey) -> List<i128> {
  var weights = List<i128>()
  for wheel in survey.wheels.members {
    for rail in survey.rails.members {
      fit = plain.fit(wheel.profile.unpack(), rail.profile.unpack(), [-2, 0, 2], 50, 3)
      if fit.rail_band < 1200 or fit.wheel_band < 1200 or fit.jump >= 1500 or fit.split >= 1000 {
        weights.push(wheel.listing.traffic * rail.listing.traffic)
      }
    }
  }

  weights
}

fn carry_out(edit survey: Survey, verdicts: Verdicts, repair: Repair) {
  edit group = if repair.part is :wheel { survey.wheels } else { survey.rails }
  target = if repair.part is :wheel { verdicts.wheels.target } else { verdicts.rails.target }
  group.members[repair.index].profile = group.target else group.members[target].profile
}

test "the tally agrees with a plain calculation of every pairing" (seed: u32) {
  var rng = random.new(seed)
  measured = Survey { wheels: random_group(edit rng), rails: random_group(edit rng) }
  tally = Findings(measured, small).bad
  weights = plain_bad(measured)
  expect (tally.count, tally.traffic) == (weights.size, weights.sum())
  expect tally.busiest.map(each => each.traffic) == weights.sorted().reversed().first_items(5)
}

test "carrying out each repair and surveying again shows its saving" (seed: u32) {
  var rng = random.new(seed)
  measured = Survey { wheels: random_group(edit rng), rails: random_group(edit rng) }
  verdicts = Findings(measured, small).verdicts
  var repaired = copy measured
  for step in repairs.rank(verdicts) {
    before = plain_bad(repaired).sum()
    carry_out(edit repaired, verdicts, step.repair)
    expect step.saving > 0 and plain_bad(repaired).sum() == before - step.saving

    var alone = copy measured
    carry_out(edit alone, verdicts, step.repair)
    expect plain_bad(alone).sum() < plain_bad(measured).sum()
  }
}

test "each verdict is its own pairing's, over several batches, bundles and stripes" {
  var rng = random.new(3)
  shapes = List.filled_by(12, _ => wavy(edit rng))
  is_bad = shapes.map(wheel => {
    shapes.map(rail => plain.fit(wheel.unpack(), rail.unpack(), [-2, 0, 2], 50, 3).split >= 1000)
  })

  expect is_bad.any(row => row.has(true) and row.has(false))
  (wheels, rails) =
    (List.filled_by(65, _ => rng.below(12)), List.filled_by(129, _ => rng.below(12)))
  measured = Survey { wheels: group_of(shapes, wheels), rails: group_of(shapes, rails) }
  found = Findings(measured, Settings { ..small, band: 0, jump: 99 })
  var traffic = 0
  for w, wheel in wheels {
    for r, rail in rails {
      expect found.verdicts.is_bad(w, r) == is_bad[wheel][rail]
      if is_bad[wheel][rail] { traffic += (w + 1) * (r + 1) }
    }
  }

  expect found.bad.traffic == traffic
}

fn group_of(shapes: [Packed], chosen: [Int]) -> Group {
  members = List.filled_by(chosen.size, i => {
    Member { listing: Listing { name: "{i}", traffic: u32(i + 1) }, profile: shapes[chosen[i]] }
  })

  Group { members, target: none }
}
