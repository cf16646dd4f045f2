import random
import ./plain
import ./profile { Height }
import ./shapes { Scene }

fn plain_fits(scene: Scene) -> List<Fit> {
  sweep = scene.sweep
  shifts = List.filled_by(2 * sweep.steps + 1, i => (i - sweep.steps) * sweep.stride)
  scene.rails.map(rail => plain.fit(scene.wheel, rail, shifts, sweep.tolerance, sweep.clear))
}

fn expect_plain_fits(scene: Scene) {
  rack = shapes.rack_of(scene.rails)
  var fitter = Fitter(rack, scene.sweep), answers = Answers(rack)

  // What's left from another wheel mustn't matter.
  fitter.measure(
    Profile { ..scene.wheel, heights: scene.wheel.heights.reversed() },
    rack,
    edit answers,
  )
  fitter.measure(scene.wheel, rack, edit answers)
  expect answers.widths.map(each => each.fit()) == plain_fits(scene)
}

test "every pairing measures as a plain calculation says" (seed: u32) {
  expect_plain_fits(shapes.scene(seed, 8))
}

test "so do several bundles, and a rail that's too wide for any" {
  var scene = shapes.scene(each(1, 2), 150)
  scene.rails.push(Profile { first: -700, heights: List.filled(1400, 0) })
  expect_plain_fits(scene)
}

test "so does a rack with no bundles" {
  var scene = shapes.scene(each(1, 2), 1)
  scene.rails = [Profile { first: -700, heights: List.filled(1400, 0) }]
  expect_plain_fits(scene)
}

test "faults are those of the plain measures, with limits at or just above one of them" (
  seed: u32,
) {
  scene = shapes.scene(seed, 4)
  (rack, fits) = (shapes.rack_of(scene.rails), plain_fits(scene))
  var fitter = Fitter(rack, scene.sweep), answers = Answers(rack)
  answers.faults.fill(7)
  for extra in [0, 1, 2500] {
    limits = Limits {
      band: min(fits[0].rail_band, fits[0].wheel_band) + extra,
      jump: max(fits[0].jump + extra, 1),
      split: max(fits[0].split + extra, 1),
    }

    fitter.judge(scene.wheel, rack, limits, edit answers)
    expect answers.faults == fits.map(fit => fit.faults(limits).bits())
  }
}

test "a split or a jump that just reaches its limit is found, wherever it is in the blocks" {
  (at, clear) = (each(0..10), each(18, 19, 27, 28, 29, 38, 39))
  rail = Profile { first: 0, heights: List.filled(60, 0) }
  heights: List<Height> = List.filled_by(62, i => {
    if i == at + 1 { 0 } else if i == at + clear + 2 { 1 } else { Height(500) }
  })

  // The rail is a little higher under the far spike at one shift, which takes the contact there.
  var scene = Scene {
    wheel: Profile { first: -1, heights },
    rails: [rail],
    sweep: Sweep { steps: 1, stride: 1, tolerance: 5, clear: 1 },
  }

  scene.rails[0].heights[at + clear + 2] = 3

  (rack, fit) = (shapes.rack_of(scene.rails), plain_fits(scene)[0])
  expect (fit.split, fit.jump) == (clear * 100, (clear + 2) * 100)
  var fitter = Fitter(rack, scene.sweep), answers = Answers(rack)
  fitter.judge(
    scene.wheel,
    rack,
    Limits { band: 0, jump: fit.jump, split: fit.split },
    edit answers,
  )
  expect Faults.from_bits(answers.faults[0])
    == Faults { narrow_band: false, jump: true, double_contact: true }
}

// A level rail with two pits. The first starts `at` cells from its end.
fn pitted(width: Int, at: Int, first: Int, between: Int, second: Int) -> Profile {
  heights = List.filled_by(width, i => {
    is_in_pit = 0 <= i - at < first or 0 <= i - at - first - between < second
    Height(if is_in_pit { -900 } else { 0 })
  })

  Profile { first: -width / 2, heights }
}

test "a move jumps just if one pit on the way is wide enough, wherever that is" (seed: u32) {
  var rng = random.new(seed)
  clear = if rng.chance(0.1) { 245 + rng.below(20) } else { 1 + rng.below(42) }
  half = clear + 10 + rng.below(20)
  pits = List.filled_by(1 + rng.below(3), _ => clear - rng.below(2))
  rails = pits.map(pit => {
    (between, second) = (1 + rng.below(3), rng.below(clear))
    at = 1 + rng.below(2 * half - pit - between - second)
    pitted(2 * half + 1, at, pit, between, second)
  })

  // This rests on one end of each rail and then on the other, and touches all but the pits.
  roof = List.filled_by(2 * half + 3, i => Height(-(i - half - 1).abs()))
  wheel = Profile { first: -half - 1, heights: roof }
  sweep = Sweep { steps: 1, stride: 1, tolerance: half + 1, clear: u16(clear) }
  jumps = pits.map(pit => if pit == clear { 2 * half * 100 } else { 0 })
  expect rails.map(rail => sweep.measure(wheel, rail).jump) == jumps

  rack = shapes.rack_of(rails)
  var fitter = Fitter(rack, sweep), answers = Answers(rack)
  fitter.measure(wheel, rack, edit answers)
  expect answers.widths.map(each => each.fit().jump) == jumps

  fitter.judge(wheel, rack, Limits { band: 0, jump: 1, split: 1_000_000 }, edit answers)
  expect answers.faults.map(bits => Faults.from_bits(bits).jump) == jumps.map(jump => jump > 0)
}
