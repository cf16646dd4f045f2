import ./pairing { Limits, Sweep }
import ./profile
import ./zone { Zone }

const limits = Limits { band: 8000, jump: 10_000, split: 10_000 }

fn faults_of(wheel_wear: Wear, rail_wear: Wear, steps: Size) -> pairing.Faults {
  above = profile.resample(:wheel, wheel(wheel_wear))
  below = profile.resample(:rail, rail(rail_wear))
  Sweep { steps, stride: 5, tolerance: 50, clear: 20 }.measure(above, below).faults(limits)
}

test "new shapes are complete, and fit until the flange meets the rail" {
  expect Zone(:wheel, 15_000, 2000).missing_stretch(wheel(Wear {})) is none
  expect Zone(:rail, 15_000, 2000).missing_stretch(rail(Wear {})) is none
  expect not faults_of(Wear {}, Wear {}, 10).is_bad()
  expect faults_of(Wear {}, Wear {}, 24).jump
}

test "a hollow tread touches twice, and a ridged rail wears in a narrow band" {
  expect faults_of(Wear { width: 24.0, height: 2.0 }, Wear {}, 10).double_contact
  expect faults_of(Wear {}, Wear { width: 8.0, height: 0.4 }, 10).narrow_band
}
