// Why the cells that are marked are the ones that touch. None of this is in the built program.
part of lowering

// Whether each lane of `row` marks just the cells of group g that are within its limit.
pub spec fn Gauge.is_marked(self, row: Bytes, g: Int) -> Bool {
  every k, group in row { @marks_group(k, g, group) }
}

spec fn Gauge.marks_group(self, k: Int, g: Int, group: u8) -> Bool {
  0 <= k < lane_count and group <= patch.full_group and every c in 0..group_cells {
    marks(group, c) == (gap_in(@heights, @bundle, g * group_cells + c, k) <= @limits[k])
  }
}

spec fn Gauge.marks_block(self, k: Int, block: Int, low: u8, high: u8) -> Bool {
  @marks_group(k, block * block_groups, low) and @marks_group(k, block * block_groups + 1, high)
}

// Whether `group` is `before` with one more cell, the cth, marked or not.
spec fn extends(before: u16, c: Int, group: u16, is_marked: Bool) -> Bool {
  c >= 0
    and group < (1 << (c + 1))
    and marks(u8.wrap(group), c) == is_marked
    and every i in 0..c { marks(u8.wrap(group), i) == marks(u8.wrap(before), i) }
}

proof fn one_more_mark(before: u16, c: Int, group: u16, is_marked: Bool) {
  require 0 <= c < group_cells, before < (1 << c)
  require group == if is_marked { before + (1 << c) } else { before }
  claim extends(before, c, group, is_marked)
}

proof fn bytes_decide(gauge: Gauge, block: Int) {
  require gauge.is_true(), 0 <= block < gauge.bundle.least.size, gauge.widest - gauge.floor < 255

  spec least = bound_at(gauge.layout, gauge.s, gauge.bundle, block)
  claim every cell in block * block_cells..(block + 1) * block_cells {
    gauge.layout.excess[cell][gauge.s] % every_byte == 0
  }

  claim every cell in block * block_cells..(block + 1) * block_cells {
    every k in 0..lane_count {
      (gap_in(gauge.heights, gauge.bundle, cell, k) <= gauge.limits[k])
        == (byte_in(gauge.layout.excess[cell][gauge.s]) + gauge.bundle.excess[cell][k] + least
          <= gauge.limits[k])
    }
  }
}

// Whether `gauge` is what `Lowering.gauge` gives for a step and a margin.
spec fn Lowering.has_gauge(
  self,
  stance: Stance,
  bundle: Bundle,
  step: Int,
  margin: Int,
  gauge: Gauge,
) -> Bool {
  0 <= step < @rests.size
    and gauge.heights == stance.over(step)
    and identical(gauge.bundle, bundle)
    and every k, limit in gauge.limits { limit == @rests[step].gap[k] + margin }
}

proof fn a_patch_is_what_touches(
  lowering: Lowering,
  stance: Stance,
  bundle: Bundle,
  step: Int,
  gauge: Gauge,
  touching: Patch,
  k: Int,
  cell: Int,
) {
  require lowering.is_settled(stance, bundle), 0 <= k < bundle.rails.size
  require lowering.has_gauge(stance, bundle, step, lowering.tolerance, gauge)

  spec window = lowering.bounds[step / set_steps].touching

  require touching.from == window.from[step % set_steps] * block_groups
  require touching.to == window.to[step % set_steps] * block_groups,
    touching.to <= touching.groups.size
  require every g in touching.from..touching.to { gauge.is_marked(touching.groups[g], g) }

  claim touching.has(k, cell - stance.rack.first)
    == lowering.is_near(stance, bundle, step, k, cell, stance.sweep.tolerance)

  a_step_is_settled(lowering, stance, bundle, step)
  lanes_are_true(stance, bundle, step, k, cell, gauge.limits[k])
  c = cell - stance.rack.first
  prove touching.has(k, c) == (gap_in(gauge.heights, bundle, c, k) <= gauge.limits[k])
}

proof fn a_block_has_a_mark(gauge: Gauge, k: Int, block: Int, low: u8, high: u8) {
  require gauge.marks_block(k, block, low, high)
  require block_gap(gauge.heights, gauge.bundle, block, k) <= gauge.limits[k]
  claim low != 0 or high != 0
}

// Whether `cell` is the first in its block with a gap of at most `limit`.
spec fn is_first_within(
  heights: [Depth],
  bundle: Bundle,
  k: Int,
  block: Int,
  cell: Int,
  limit: Int,
) -> Bool {
  block * block_cells <= cell < (block + 1) * block_cells
    and gap_in(heights, bundle, cell, k) <= limit
    and every earlier in block * block_cells..cell { gap_in(heights, bundle, earlier, k) > limit }
}

proof fn a_first_cell_is_the_contact(
  lowering: Lowering,
  stance: Stance,
  bundle: Bundle,
  step: Int,
  k: Int,
  c: Int,
) {
  require lowering.is_settled(stance, bundle),
    0 <= step < lowering.rests.size,
    0 <= k < bundle.rails.size

  spec rest = lowering.rests[step]

  require k < lane_count,
    is_first_within(stance.over(step), bundle, k, rest.block[k], c, rest.gap[k])

  claim lowering.is_contact(stance, bundle, step, k, stance.rack.first + c)

  first = stance.rack.first
  a_step_is_settled(lowering, stance, bundle, step)
  lanes_are_true(stance, bundle, step, k, first + c, rest.gap[k])
  prove every earlier in rail_in(stance, bundle, k).first..first + c {
    not lowering.is_near(stance, bundle, step, k, earlier, 0)
  } by {
    lanes_are_true(stance, bundle, step, k, earlier, rest.gap[k])
    a_block_has_its_gap(stance.over(step), bundle, (earlier - first) / block_cells, k)
  }
}
