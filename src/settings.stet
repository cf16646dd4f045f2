// The options that say how profiles are tried and judged, and what repairing them costs.
import cli
import ./lengths { Millimeters }
import ./outline { Part }
import ./pairing { Limits, Sweep }
import ./profile { cell_width }
import ./zone { Zone }

type Length = Millimeters where 0 <= it <= 1000, "must be from 0 to 1000 mm"
type Threshold = Length where it > 0, "must be above 0"
type Shift = Length where it.units % cell_width == 0, "must be a multiple of 0.1 mm"

pub data Settings {
  max_shift: Shift = 5,        // slide each wheel this far each way
  shift_step: Shift = 0.5,     // in steps of this size
  touch: Length = 0.05,        // count a settled gap up to this as touching
  band: Length = 8,            // a wear band below this width is narrow
  jump: Threshold = 10,        // a contact that leaps this far in one step has jumped
  jump_clear: Threshold = 2,   // a leap has to cross this much untouched rail in one piece
  split: Threshold = 10,       // two places that touch this far apart are a double contact
  max_spacing: Threshold = 2,  // points farther apart than this have a missing stretch between them
}
  where shift_step > 0 and max_shift.units % shift_step.units == 0,
    "--shift-step must be above 0, and go evenly into --max-shift"

pub Settings is cli.Cli {
  max_shift as "--max-shift MM",
  shift_step as "--shift-step MM",
  touch as "--touch MM",
  band as "--band MM",
  jump as "--jump MM",
  jump_clear as "--jump-clear MM",
  split as "--split MM",
  max_spacing as "--max-spacing MM"
}

type Price = Int where 1 <= it <= 4_294_967_295, "must be from 1 to 4294967295"

pub data Costs {
  turn_cost: Price = 1,         // what it costs to turn a wheel, along with any mate
  pass_cost: Price = 1,         // what it costs to grind a rail, for each pass
  pass_depth: Threshold = 0.2,  // how deep one pass grinds
  budget: u32? = none,          // spend no more than this in all
}

pub Costs is cli.Cli {
  turn_cost as "--turn-cost N",
  pass_cost as "--pass-cost N",
  pass_depth as "--pass-depth MM",
  budget as "--budget N"
}

pub fn Settings.zone(self, part: Part) -> Zone {
  // It's 40 mm each side of a rail's center, and on a wheel that plus --max-shift.
  claim result.reach == 40_000 + if part is :wheel { @max_shift.units } else { 0 }
  claim result.part == part, result.max_spacing == @max_spacing.units

  Zone(part, @max_shift.units, @max_spacing.units)
}

pub fn Settings.sweep(self) -> Sweep {
  // The shifts are --shift-step apart, and go all the way to --max-shift.
  claim result.stride * cell_width == @shift_step.units
  claim result.steps * result.stride * cell_width == @max_shift.units

  // A cell touches if it's within --touch.
  claim result.tolerance == @touch.units

  // A leap has to cross the fewest cells that are at least --jump-clear wide.
  claim (result.clear - 1) * cell_width < @jump_clear.units <= result.clear * cell_width

  Sweep {
    steps: @max_shift.units / @shift_step.units,
    stride: @shift_step.units / cell_width,
    tolerance: @touch.units,
    clear: u16(@jump_clear.units.ceil_div(cell_width)),
  }
}

pub fn Settings.limits(self) -> Limits {
  Limits { band: @band.units, jump: @jump.units, split: @split.units }
}

expect Settings {}.sweep() == Sweep { steps: 10, stride: 5, tolerance: 50, clear: 20 }
