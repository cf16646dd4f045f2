import ./pairing { Sweep }
import ./plain
import ./profile { Height, Profile }
import ./rack { Rack }
import ./shapes { Scene }

// Returns false if the gaps were too large to work out.
fn expect_plain_answers(scene: Scene) -> Bool {
  rack = shapes.rack_of(scene.rails)
  bundle = rack.bundles[0]
  var stance = Stance(rack, scene.sweep), lowering = Lowering(stance)
  var patch = Patch(rack.blocks() * block_groups)
  if scene.rails.size % 2 == 0 { lowering.remember_blocks(rack.blocks()) }
  stance.place(scene.wheel, rack)
  if not lowering.settle(stance, bundle) { return false }

  for step in 0..scene.sweep.shifts() {
    shift = (step - scene.sweep.steps) * scene.sweep.stride
    contacts = lowering.contacts(stance, bundle, step)
    lowering.mark(stance, bundle, step, edit patch)
    gauge = lowering.gauge(stance, bundle, step, lowering.tolerance)
    reached = List.filled_by(rack.blocks(), block => gauge.reaches(block))
    for k, rail in bundle.rails {
      expected = plain.settle(scene.wheel, scene.rails[rail], shift, scene.sweep.tolerance)
      expect lowering.gap(stance, bundle, step, k) == expected.gap
      expect rack.first + Int(contacts.group[k]) * 5 + contacts.bit[k] == expected.cell
      expect shapes.cells_in(patch, k, rack.first) == expected.touching
      for block, row in reached {
        expect (row[k] == 1) == expected.touching.any(cell => (cell - rack.first) / 10 == block)
      }
    }
  }

  true
}

test "each lane settles as a plain calculation says" (seed: u32) {
  _ = expect_plain_answers(shapes.scene(seed, 6))
}

fn stepped(rise: Int) -> Profile {
  Profile { first: -10, heights: List.filled_by(20, i => Height(if i == 3 { rise } else { 0 })) }
}

test "gaps are exact on both sides of what fits a byte" {
  (rise, tolerance) =
    each((253, 0), (254, 0), (255, 0), (256, 0), (0, 254), (0, 255), (204, 50), (205, 50))
  sweep = Sweep { steps: 1, stride: 1, tolerance, clear: 20 }
  rails = [stepped(0), stepped(rise), stepped(-rise), stepped(-tolerance - 1)]
  expect expect_plain_answers(Scene { wheel: stepped(each(0, -300, 255)), rails, sweep })
}

test "it gives up only if a cell that's far might touch" {
  (tolerance, is_settled) = each((30_999, true), (31_000, false), (1_000_000, false))
  sweep = Sweep { steps: 0, stride: 1, tolerance, clear: 20 }
  expect expect_plain_answers(Scene { wheel: stepped(0), rails: [stepped(0)], sweep }) == is_settled
}

// A rail's head with a ledge beside it, and a wheel whose flange hangs over the far end of that.
fn flange_over_ledge(flange: Int, ledge: Int) -> Scene {
  wheel = List.filled_by(61, i => Height(if i < 10 { -flange } else { 0 }))
  rail = List.filled_by(61, i => Height(if i < 40 { -ledge } else { 0 }))
  Scene {
    wheel: Profile { first: -50, heights: wheel },
    rails: [Profile { first: -50, heights: rail }],
    sweep: Sweep { steps: 1, stride: 2, tolerance: 50, clear: 20 },
  }
}

test "it gives up if a flange reaches a part of the rail that's too deep for the rack" {
  expect not expect_plain_answers(flange_over_ledge(each(31_950, 32_000, 35_000), 32_000))
}

test "but not if the flange is clear of it, however deep they both are" {
  (flange, ledge) = each((31_949, 32_000), (36_000, 150_000))
  expect expect_plain_answers(flange_over_ledge(flange, ledge))
}
