import ./plain
import ./shapes { Scene }

fn plain_fits(scene: Scene) -> List<Fit> {
  sweep = scene.sweep
  shifts = List.filled_by(2 * sweep.steps + 1, i => (i - sweep.steps) * sweep.stride)
  scene.rails.map(rail => plain.fit(scene.wheel, rail, shifts, sweep.tolerance))
}

fn expect_plain_fits(scene: Scene) {
  rack = Rack(scene.rails)
  var fitter = Fitter(rack, scene.sweep), widths = List.filled(scene.rails.size, Widths {})

  // What's left from another wheel mustn't matter.
  fitter.measure(
    Profile { ..scene.wheel, heights: scene.wheel.heights.reversed() },
    rack,
    scene.rails,
    edit widths,
  )
  fitter.measure(scene.wheel, rack, scene.rails, edit widths)
  expect widths.map(each => each.fit()) == plain_fits(scene)
}

test "every pairing measures as a plain calculation says" (seed: u32) {
  expect_plain_fits(shapes.scene(seed, 8))
}

test "so do several bundles, and a rail that's too wide for any" {
  var scene = shapes.scene(each(1, 2), 150)
  scene.rails.push(Profile { first: -700, heights: List.filled(1400, 0) })
  expect_plain_fits(scene)
}
