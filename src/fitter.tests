import ./plain
import ./profile { Height }
import ./shapes { Scene }

fn plain_fits(scene: Scene) -> List<Fit> {
  sweep = scene.sweep
  shifts = List.filled_by(2 * sweep.steps + 1, i => (i - sweep.steps) * sweep.stride)
  scene.rails.map(rail => plain.fit(scene.wheel, rail, shifts, sweep.tolerance))
}

fn expect_plain_fits(scene: Scene) {
  rack = shapes.rack_of(scene.rails)
  var fitter = Fitter(rack, scene.sweep), widths = List.filled(scene.rails.size, Widths {})

  // What's left from another wheel mustn't matter.
  fitter.measure(
    Profile { ..scene.wheel, heights: scene.wheel.heights.reversed() },
    rack,
    edit widths,
  )
  fitter.measure(scene.wheel, rack, edit widths)
  expect widths.map(each => each.fit()) == plain_fits(scene)
}

test "every pairing measures as a plain calculation says" (seed: u32) {
  expect_plain_fits(shapes.scene(seed, 8))
}

test "so do several bundles, and a rail that's too wide for any" {
  var scene = shapes.scene(each(1, 2), 150)
  scene.rails.push(Profile { first: -700, heights: List.filled(1400, 0) })
  expect_plain_fits(scene)
}

test "so does a rack with no bundles" {
  var scene = shapes.scene(each(1, 2), 1)
  scene.rails = [Profile { first: -700, heights: List.filled(1400, 0) }]
  expect_plain_fits(scene)
}

test "faults are those of the plain measures, with limits at or just above one of them" (
  seed: u32,
) {
  scene = shapes.scene(seed, 4)
  (rack, fits) = (shapes.rack_of(scene.rails), plain_fits(scene))
  var fitter = Fitter(rack, scene.sweep), faults = List.filled(fits.size, u8(7))
  for extra in [0, 1, 2500] {
    limits = Limits {
      band: min(fits[0].rail_band, fits[0].wheel_band) + extra,
      jump: max(fits[0].jump + extra, 1),
      split: max(fits[0].split + extra, 1),
    }

    fitter.judge(scene.wheel, rack, limits, edit faults)
    expect faults == fits.map(fit => fit.faults(limits).bits())
  }
}

test "a split or a jump that just reaches its limit is found, wherever it is in the blocks" {
  (at, clear) = (each(0..10), each(18, 19, 27, 28, 29, 38, 39))
  rail = Profile { first: 0, heights: List.filled(60, 0) }
  heights: List<Height> = List.filled_by(62, i => {
    if i == at + 1 { 0 } else if i == at + clear + 2 { 1 } else { Height(500) }
  })

  // The rail is a little higher under the far spike at one shift, which takes the contact there.
  var scene = Scene {
    wheel: Profile { first: -1, heights },
    rails: [rail],
    sweep: Sweep { steps: 1, stride: 1, tolerance: 5 },
  }

  scene.rails[0].heights[at + clear + 2] = 3

  (rack, fit) = (shapes.rack_of(scene.rails), plain_fits(scene)[0])
  expect (fit.split, fit.jump) == (clear * 100, (clear + 2) * 100)
  var fitter = Fitter(rack, scene.sweep), faults = [u8(0)]
  fitter.judge(scene.wheel, rack, Limits { band: 0, jump: fit.jump, split: fit.split }, edit faults)
  expect Faults.from_bits(faults[0])
    == Faults { narrow_band: false, jump: true, double_contact: true }
}
