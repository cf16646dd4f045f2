// Slides one wheel across one rail, measures how they fit, and judges the result.
import ./cells { Cells }
import ./contact { Contact, Tolerance }
import ./profile { Profile, cell_width }

// The wheel is tried at shift 0, and at `steps` shifts each way that are `stride` cells apart.
// Its contact leaps if it crosses `clear` cells in a row that are touched at neither shift.
pub data Sweep {
  steps: Size,
  stride: Int where it > 0,
  tolerance: Tolerance,
  clear: u16 where it > 0,
}

pub fn Sweep.shifts(self) -> Size { 2 * @steps + 1 }

// The shift at a step, which counts from 0 at the one farthest toward the flange side.
pub spec fn Sweep.shift_at(self, step: Int) -> Int { (step - @steps) * @stride }

// The largest shift, in cells.
pub fn Sweep.reach(self) -> Size { @steps * @stride }

// These are all in micrometers.
pub data Fit {
  rail_band: Int,   // how much of the rail's width is touched at any shift
  wheel_band: Int,  // the same for the wheel
  jump: Int,        // the farthest that the contact leaps from one shift to the next
  split: Int,       // the widest clear stretch between two places that touch at once
}

// A pairing is bad if a band is below `band`, or if its jump or split reaches the limit here.
pub data Limits { band: Int, jump: Int where it > 0, split: Int where it > 0 }

pub table Fault  | label: Str       | heading: Str {
  narrow_band    | "narrow band"    | "Narrow wear bands"
  jump           | "jump"           | "Contact jumps"
  double_contact | "double contact" | "Double contacts"
}

pub data Faults { narrow_band: Bool, jump: Bool, double_contact: Bool }

pub fn Faults.is_bad(self) -> Bool { @narrow_band or @jump or @double_contact }

pub fn Fault.bit(self) -> u8 { u8(1 << Int(self)) }

// A bit for each fault, in the order of the table.
pub fn Faults.bits(self) -> u8 { Faults.bits_of(@narrow_band, @jump, @double_contact) }

pub inline fn Faults.bits_of(narrow_band: Bool, jump: Bool, double_contact: Bool) -> u8 {
  (if narrow_band { u8(1) } else { 0 })
    | (if jump { 2 } else { 0 })
    | (if double_contact { 4 } else { 0 })
}

pub fn Faults.from_bits(bits: u8) -> Faults {
  Faults { narrow_band: (bits & 1) != 0, jump: (bits & 2) != 0, double_contact: (bits & 4) != 0 }
}

pub fn Faults.has(self, fault: Fault) -> Bool {
  match fault {
    :narrow_band => @narrow_band
    :jump => @jump
    :double_contact => @double_contact
  }
}

pub fn Faults.names(self) -> List<Str> {
  Fault.all.filter(fault => @has(fault)).map(fault => fault.label)
}

pub fn Fit.faults(self, limits: Limits) -> Faults {
  Faults {
    narrow_band: min(@rail_band, @wheel_band) < limits.band,
    jump: @jump >= limits.jump,
    double_contact: @split >= limits.split,
  }
}

// Settles the wheel at each shift in turn, and passes on the shift, the contact and its patch.
pub fn Sweep.each_contact(self, wheel: Profile, rail: Profile, visit: fn(Int, Contact, Cells)) {
  claim every step in 0..2 * @steps + 1 {
    contact.settle(wheel, rail, @shift_at(step), @tolerance, _) called
  }

  var touching = Cells(0, 0)
  for step in 0..@shifts() {
    shift = (step - @steps) * @stride
    settled = contact.settle(wheel, rail, shift, @tolerance, edit touching)
    visit(shift, settled, touching)
  }
}

pub fn Sweep.measure(self, wheel: Profile, rail: Profile) -> Fit {
  var on_rail = Cells(rail.first, rail.end()), on_wheel = Cells(wheel.first, wheel.end())
  var jump = 0, split = 0
  var last_cell: Int? = none, last_touching = Cells(0, 0)
  @each_contact(wheel, rail, (shift, settled, touching) => {
    on_rail.add_all(touching, 0)
    on_wheel.add_all(touching, -shift)
    split = max(split, touching.widest_break())
    if last_cell is some(last) {
      (from, to) = (min(last, settled.cell), max(last, settled.cell))
      if to - from > jump and @is_leap(from, to, last_touching, touching) { jump = to - from }
    }

    last_cell = settled.cell
    last_touching.set_to(touching)
  })

  Fit {
    rail_band: on_rail.count() * cell_width,
    wheel_band: on_wheel.count() * cell_width,
    jump: jump * cell_width,
    split: split * cell_width,
  }
}

// In a wide patch, a micrometer of roughness can move the smallest gap a long way. That's no jump,
// even across a pit, so a move counts only if it passes a wide enough stretch of untouched rail.
fn Sweep.is_leap(self, from: Int, to: Int, before: Cells, after: Cells) -> Bool {
  claim result
    == any end in from + @clear..to + 1 { is_untouched(end - @clear, end, before, after) }

  var start = from  // where the latest untouched stretch began
  for cell in from..to {
    invariant from <= start <= cell, is_untouched(start, cell, before, after)
    invariant cell - start < @clear
    invariant start == from or before.has(start - 1) or after.has(start - 1)
    invariant every end in from + @clear..cell + 1 {
      not is_untouched(end - @clear, end, before, after)
    }

    if before.has(cell) or after.has(cell) { start = cell + 1 }
    if cell + 1 - start >= @clear { return true }
  }

  false
}

spec fn is_untouched(from: Int, to: Int, before: Cells, after: Cells) -> Bool {
  every cell in from..to { not before.has(cell) and not after.has(cell) }
}

test "a fault's bit is set just if a pairing has it" (faults: Faults, fault: Fault) {
  expect ((faults.bits() & fault.bit()) != 0) == faults.has(fault)
  expect Faults.from_bits(faults.bits()) == faults
}
