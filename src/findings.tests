import random
import ./packed { Packed }
import ./plain
import ./profile { Height, Profile }
import ./repairs { Repair }
import ./survey { Member }

// These limits suit profiles that are only a few millimeters wide.
const small = Settings { max_shift: 0.2, shift_step: 0.2, band: 1.2, jump: 1.5, split: 1 }

fn wavy(edit rng: random.Rng) -> Packed {
  var height = 0
  heights = List.filled_by(40, _ => {
    height += rng.below(41) - 20
    Height(height)
  })

  Packed(Profile { first: -20, heights })
}

fn random_group(edit rng: random.Rng) -> Group {
  members = List.filled_by(1 + rng.below(4), i => {
    Member { name: "{i}", traffic: u32(rng.below(9)), profile: wavy(edit rng) }
  })

  Group { members, target: if rng.chance(0.5) { wavy(edit rng) } else { none }, set_aside: [] }
}

// The traffic of each bad pairing.
fn plain_bad(survey: Survey) -> List<i128> {
  var weights = List<i128>()
  for wheel in survey.wheels.members {
    for rail in survey.rails.members {
      fit = plain.fit(wheel.profile.unpack(), rail.profile.unpack(), [-2, 0, 2], 50)
      if fit.rail_band < 1200 or fit.wheel_band < 1200 or fit.jump >= 1500 or fit.split >= 1000 {
        weights.push(wheel.traffic * rail.traffic)
      }
    }
  }

  weights
}

fn carry_out(edit survey: Survey, verdicts: Verdicts, repair: Repair) {
  edit group = if repair.part is :wheel { survey.wheels } else { survey.rails }
  target = if repair.part is :wheel { verdicts.wheels.target } else { verdicts.rails.target }
  group.members[repair.index].profile = group.target else group.members[target].profile
}

test "the tally agrees with a plain calculation of every pairing" (seed: u32) {
  var rng = random.new(seed)
  measured = Survey { wheels: random_group(edit rng), rails: random_group(edit rng) }
  tally = Findings(measured, small).bad
  weights = plain_bad(measured)
  expect (tally.count, tally.traffic) == (weights.size, weights.sum())
  expect tally.busiest.map(each => each.traffic) == weights.sorted().reversed().first_items(5)
}

test "carrying out each repair and surveying again shows its saving" (seed: u32) {
  var rng = random.new(seed)
  measured = Survey { wheels: random_group(edit rng), rails: random_group(edit rng) }
  verdicts = Findings(measured, small).verdicts
  var repaired = copy measured
  for step in repairs.rank(verdicts) {
    before = plain_bad(repaired).sum()
    carry_out(edit repaired, verdicts, step.repair)
    expect step.saving > 0 and plain_bad(repaired).sum() == before - step.saving

    var alone = copy measured
    carry_out(edit alone, verdicts, step.repair)
    expect plain_bad(alone).sum() < plain_bad(measured).sum()
  }
}
