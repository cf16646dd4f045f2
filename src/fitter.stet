// Measures how one wheel after another fits every rail, as `Sweep.measure` would for each pairing.
//
// Nothing here wraps: a block's number is below 128, and a lower one is taken from a higher.
part fitter_faults, fitter_rails

import ./lanes { Words, any_lane, bytes_by, lane_count, words_by }
import ./lowering { Gauge, Lowering }
import ./pairing { Faults, Fit, Limits, Sweep }
import ./patch { Patch, Places, group_cells }
import ./profile { Profile, cell_width }
import ./rack { Bundle, Rack, block_cells, block_groups, every_rail_has_a_place }
import ./stance { Stance }

// A Fit in cells, which is a quarter of the size.
pub data Widths { rail_band: u16 = 0, wheel_band: u16 = 0, jump: u16 = 0, split: u16 = 0 }

pub fn Widths.of(fit: Fit) -> Widths {
  Widths {
    rail_band: u16(fit.rail_band / cell_width),
    wheel_band: u16(fit.wheel_band / cell_width),
    jump: u16(fit.jump / cell_width),
    split: u16(fit.split / cell_width),
  }
}

pub fn Widths.fit(self) -> Fit {
  Fit {
    rail_band: Int(@rail_band) * cell_width,
    wheel_band: Int(@wheel_band) * cell_width,
    jump: Int(@jump) * cell_width,
    split: Int(@split) * cell_width,
  }
}

// Working space, which is costly enough to keep from one wheel to the next.
pub type Fitter {
  stance: Stance,
  lowering: Lowering,
  patches: [Patch; 2],               // at the latest even step, and the latest odd one
  marked: [Int?; 2] = [none, none],  // which steps those are
  on_rail: Patch,
  on_wheel: Patch,
  located: Int? = none,  // the step that `contacts` is for
  contacts: Places,
  way: Patch,  // what's touched between two contacts
  doubts: List<Doubt> = [],
}
  claim @lowering.suits(@stance.sweep)

// Whether the wheel is at rest on each of the bundle's rails, at every shift.
spec fn Fitter.rests_on(self, bundle: Bundle) -> Bool { @lowering.is_settled(@stance, bundle) }

pub spec fn Fitter.sweep(self) -> Sweep { @stance.sweep }

pub fn Fitter.new(rack: Rack, sweep: Sweep) -> Fitter {
  claim result.sweep() == sweep

  stance = Stance(rack, sweep)
  groups = rack.blocks() * block_groups
  Fitter {
    lowering: Lowering(stance),
    stance,
    patches: [Patch(groups), Patch(groups)],
    on_rail: Patch(groups),
    on_wheel: Patch(groups + (2 * sweep.reach()).ceil_div(group_cells)),
    contacts: Places { group: [0; lane_count], bit: [0; lane_count] },
    way: Patch(groups),
  }
}

data LaneWidths { rail_band: Words, wheel_band: Words, jump: Words, split: Words }

inline fn LaneWidths.in_lane(self, k: lanes.Lane) -> Widths {
  Widths { rail_band: @rail_band[k], wheel_band: @wheel_band[k], jump: @jump[k], split: @split[k] }
}

simd fn Fitter.measure_bundle(edit self, bundle: Bundle) -> LaneWidths {
  proved require @rests_on(bundle)
  claim every step in 0..2 * @stance.sweep.steps + 1 { Fitter.mark(step: step) called }

  @start_bundle()
  var jump = [u16(0); lane_count], split = [u16(0); lane_count]
  for step in 0..@lowering.rests.size {
    @mark(bundle, step)
    @patches[step % 2].widen_to_breaks(edit split)
    if step > 0 and @may_leap(step, jump) { @raise_to_leaps(bundle, step, edit jump) }
  }

  LaneWidths { rail_band: @on_rail.count(), wheel_band: @on_wheel.count(), jump, split }
}

inline fn Fitter.start_bundle(edit self) {
  @on_rail.clear()
  @on_wheel.clear()
  (@marked, @located) = ([none, none], none)
}

// Finds the cells that touch at a step, and adds them to the wear bands.
simd fn Fitter.mark(edit self, bundle: Bundle, step: Size) {
  proved require @rests_on(bundle)

  if @marked[step % 2] == step { return }
  @marked[step % 2] = step
  edit touching = @patches[step % 2]
  @lowering.mark(@stance, bundle, step, edit touching)
  @on_rail.add(touching, 0)
  @on_wheel.add(touching, @stance.offset(step))
}

// Returns false if the contacts' blocks show that no lane leaps farther than `known` on the way to
// a step. That step and the one before it have to be marked.
inline fn Fitter.may_leap(self, step: Size, known: Words) -> Bool {
  (last, now) = (@lowering.rests[step - 1].block, @lowering.rests[step].block)
  low = bytes_by(k => min(last[k], now[k]))
  high = bytes_by(k => max(last[k], now[k]))
  (even, odd) = (@patches[0], @patches[1])
  (from, to) = (max(even.from, odd.from) / block_groups, min(even.to, odd.to) / block_groups)
  var filled =
    bytes_by(k => if (u8(from) <= low[k]) & (high[k] < u8(to)) { patch.full_group } else { 0 })
  (a, b) = (even.groups[..to * block_groups], odd.groups[..to * block_groups])
  for block in max(from, lanes.smallest(low))..min(to, Int(lanes.largest(high)) + 1) {
    g = block * block_groups
    for k in 0..lane_count {
      both = (a[g][k] | b[g][k]) & (a[g + 1][k] | b[g + 1][k])
      filled[k] = if low[k] <= u8.wrap(block) <= high[k] { filled[k] & both } else { filled[k] }
    }
  }

  // Comparing bytes with words is slow.
  farthest = words_by(k => farthest_move(low[k], high[k]))
  holed = words_by(k => filled[k] ^ patch.full_group)
  any_lane(k => (holed[k] != 0) & (farthest[k] > max(known[k], @stance.sweep.clear)))
}

// The most cells that a contact can have moved, if it went from one of these blocks to the other.
inline fn farthest_move(low: u8, high: u8) -> u16 {
  u16(high -% low) * block_cells + (block_cells - 1)
}

simd fn Fitter.raise_to_leaps(edit self, bundle: Bundle, step: Size, edit jump: Words) {
  proved require @rests_on(bundle)

  last = if @located == step - 1 {
    @contacts
  } else {
    @lowering.contacts(@stance, bundle, step - 1)
  }

  @contacts = @lowering.contacts(@stance, bundle, step)
  @located = step
  (before, after) = (@patches[(step - 1) % 2], @patches[step % 2])
  found = patch.leaps(before, last, after, @contacts, @stance.sweep.clear, edit @way)
  jump = words_by(k => max(jump[k], found[k]))
}
