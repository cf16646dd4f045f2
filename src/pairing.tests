import random
import ./plain
import ./profile { Height }

const sweep = Sweep { steps: 4, stride: 5, tolerance: 50, clear: 20 }
const limits = Limits { band: 8000, jump: 10_000, split: 10_000 }

// A profile from cell -reach to reach.
fn shaped(reach: Int, height: fn(Int) -> Int) -> Profile {
  Profile { first: -reach, heights: List.filled_by(2 * reach + 1, i => Height(height(i - reach))) }
}

// A rail whose top is an arc. It's y^2 / 2r below its crest, and y is 100 micrometers a cell.
fn crowned(radius_mm: Int) -> Profile { shaped(300, cell => -5 * cell * cell / radius_mm) }

test "a cylinder on a gentle crown touches as widely as geometry says" {
  // The gap is within 50 micrometers for sqrt(2 * 300 * 0.05) = 5.5 mm each way.
  fit = sweep.measure(shaped(400, _ => 0), crowned(300))
  expect fit == Fit { rail_band: 11_100, wheel_band: 15_100, jump: 0, split: 0 }
  expect not fit.faults(limits).is_bad()
}

test "a sharp crown concentrates wear on the rail, and a ridge on the wheel" {
  narrow = Faults { narrow_band: true, jump: false, double_contact: false }
  expect sweep.measure(shaped(400, _ => 0), crowned(80)).faults(limits) == narrow
  ridged = sweep.measure(shaped(400, cell => cell * cell / 16), shaped(300, _ => 0))
  expect (ridged.wheel_band, ridged.rail_band) == (5700, 9700)
  expect ridged.faults(limits) == narrow
}

test "a hollow wheel bridges the rail, and its contact leaps from one side to the other" {
  fit = sweep.measure(shaped(400, cell => -cell * cell / 40), crowned(300))
  expect fit.jump == 60_000
  expect fit.split > 50_000
  expect fit.faults(limits).jump and fit.faults(limits).double_contact
}

test "roughness in one wide patch is neither a jump nor a double contact" {
  var rng = random.new(1)
  fit = sweep.measure(shaped(400, _ => rng.below(20)), shaped(300, _ => rng.below(20)))
  expect fit == Fit { rail_band: 60_100, wheel_band: 64_100, jump: 0, split: 0 }
}

test "a measure that equals its limit" {
  just_inside = Fit { rail_band: 8000, wheel_band: 8000, jump: 9900, split: 9900 }
  expect not just_inside.faults(limits).is_bad()
  expect Fit { ..just_inside, jump: 10_000 }.faults(limits).is_bad()
  expect Fit { ..just_inside, split: 10_000 }.faults(limits).is_bad()
}

test "wavy profiles measure as a plain calculation says" (seed: u32, tolerance: u8) {
  var rng = random.new(seed), height = 0
  (steps, stride, clear) = (rng.below(4), 1 + rng.below(12), u16(1 + rng.below(rng.below(30) + 1)))
  [wheel, rail] = List.filled_by(2, _ => {
    shaped(20 + rng.below(70), _ => {
      height += rng.below(41) - 20
      height
    })
  }) else panic("there are two")

  shifts = List.filled_by(2 * steps + 1, i => (i - steps) * stride)
  expect Sweep { steps, stride, tolerance, clear }.measure(wheel, rail)
    == plain.fit(wheel, rail, shifts, tolerance, clear)
}
