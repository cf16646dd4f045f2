// Why the bounds skip no block that matters, and the bytes lose nothing. None of this is in the
// built program.
//
// Here `heights` is the wheel at one step, s is that step's lane in `layout`, and k is a rail's
// lane.
part of lowering

const max_blocks = patch.max_groups / block_groups

spec fn gap_in(heights: [Depth], bundle: Bundle, cell: Int, k: Int) -> Int {
  claim 0 <= result < u16.max_value()

  if not (0 <= cell < min(heights.size, bundle.depths.size) and 0 <= k < lane_count) {
    return far + max_slope
  }

  heights[cell] + bundle.depths[cell][k]
}

// The smallest gap in a block's first few cells.
spec fn smallest_of(heights: [Depth], bundle: Bundle, block: Int, k: Int, cells: Int) -> Int {
  claim every c in 0..cells {
    result <= gap_in(heights, bundle, block * block_cells + c, k)
  }

  claim cells <= 0 or any c in 0..cells {
    result == gap_in(heights, bundle, block * block_cells + c, k)
  }

  if cells <= 0 { return u16.max_value() }
  last = gap_in(heights, bundle, block * block_cells + cells - 1, k)
  min(smallest_of(heights, bundle, block, k, cells - 1), last)
}

spec fn block_gap(heights: [Depth], bundle: Bundle, block: Int, k: Int) -> Int {
  opaque
  smallest_of(heights, bundle, block, k, block_cells)
}

spec fn bound_at(layout: Layout, s: Int, bundle: Bundle, block: Int) -> Int {
  if not (0 <= block < min(layout.least.size, bundle.least.size) and 0 <= s < set_steps) {
    return 0
  }

  layout.least[block][s] + bundle.least[block]
}

spec fn byte_in(word: u32) -> u8 { u8(word / every_byte) }

// Whether the layout's bounds and bytes, with the bundle's, are true to the gaps.
spec fn is_aligned(layout: Layout, s: Int, heights: [Depth], bundle: Bundle) -> Bool {
  sizes_agree(layout, s, heights, bundle) and every block in 0..bundle.least.size {
    every k in 0..lane_count { is_block_aligned(layout, s, heights, bundle, block, k) }
  }
}

spec fn sizes_agree(layout: Layout, s: Int, heights: [Depth], bundle: Bundle) -> Bool {
  cells = bundle.least.size * block_cells
  0 <= s < set_steps
    and layout.has_room_for(cells)
    and cells <= heights.size
    and bundle.depths.size == cells
    and bundle.excess.size == cells
    and bundle.most.size == bundle.least.size
    and bundle.least.size <= max_blocks
}

spec fn is_block_aligned(
  layout: Layout,
  s: Int,
  heights: [Depth],
  bundle: Bundle,
  block: Int,
  k: Int,
) -> Bool {
  opaque

  require sizes_agree(layout, s, heights, bundle),
    0 <= block < bundle.least.size,
    0 <= k < lane_count

  block_gap(heights, bundle, block, k) <= layout.least[block][s] + bundle.most[block]
    and every cell in block * block_cells..(block + 1) * block_cells {
      is_cell_aligned(layout, s, heights, bundle, block, cell, k)
    }
}

spec fn is_cell_aligned(
  layout: Layout,
  s: Int,
  heights: [Depth],
  bundle: Bundle,
  block: Int,
  cell: Int,
  k: Int,
) -> Bool {
  require sizes_agree(layout, s, heights, bundle), 0 <= block < bundle.least.size
  require 0 <= cell < bundle.depths.size, 0 <= k < lane_count

  above = gap_in(heights, bundle, cell, k) - bound_at(layout, s, bundle, block)
  sum = byte_in(layout.excess[cell][s]) + bundle.excess[cell][k]
  layout.excess[cell][s] % every_byte == 0
    and min(sum, 255) == min(above, 255)
    and sum <= layout.span[block][s] + bundle.most[block] - bundle.least[block]
}

spec fn is_floor(layout: Layout, s: Int, bundle: Bundle, floor: Int, blocks: Int) -> Bool {
  every block in 0..blocks { floor <= bound_at(layout, s, bundle, block) }
}

spec fn is_ceiling(layout: Layout, s: Int, bundle: Bundle, ceiling: Int) -> Bool {
  require 0 <= s < set_steps

  ceiling == u16.max_value() or any block in 0..min(layout.least.size, bundle.most.size) {
    ceiling == layout.least[block][s] + bundle.most[block]
  }
}

// Whether from..to has each of the first few blocks whose bound is at most `limit`.
spec fn is_window(
  layout: Layout,
  s: Int,
  bundle: Bundle,
  from: Int,
  to: Int,
  limit: Int,
  blocks: Int,
) -> Bool {
  to <= blocks and every block in 0..blocks {
    from <= block < to or bound_at(layout, s, bundle, block) > limit
  }
}

// Whether each lane's gap comes down to `ceiling` in the blocks from..to, and in no other.
spec fn dips_to(heights: [Depth], bundle: Bundle, from: Int, to: Int, ceiling: Int) -> Bool {
  from < to and every k in 0..lane_count {
    (any block in from..to { block_gap(heights, bundle, block, k) <= ceiling })
      and every block in 0..bundle.least.size {
        from <= block < to or block_gap(heights, bundle, block, k) > ceiling
      }
  }
}

// Whether `gap` is the smallest in the first few blocks, and `first` is the first that has it.
spec fn is_first_lowest(
  heights: [Depth],
  bundle: Bundle,
  k: Int,
  gap: Int,
  first: Int,
  blocks: Int,
) -> Bool {
  0 <= first < blocks and block_gap(heights, bundle, first, k) == gap and every block in 0..blocks {
    block_gap(heights, bundle, block, k) >= if block < first { gap + 1 } else { gap }
  }
}

// The same, except that gaps above the ceiling needn't be told apart.
spec fn is_lowest_yet(
  heights: [Depth],
  bundle: Bundle,
  k: Int,
  gap: Int,
  first: Int,
  ceiling: Int,
  blocks: Int,
) -> Bool {
  if gap <= ceiling {
    return is_first_lowest(heights, bundle, k, gap, first, blocks)
  }

  every block in 0..blocks { block_gap(heights, bundle, block, k) > ceiling }
}

spec fn Rest.is_lowest(self, heights: [Depth], bundle: Bundle) -> Bool {
  every k in 0..lane_count {
    is_first_lowest(heights, bundle, k, @gap[k], @block[k], bundle.least.size)
  }
}

spec fn Rest.has_largest(self, largest: Int) -> Bool {
  every gap in @gap { gap <= largest }
}

spec fn are_block_gaps(
  gaps: Bytes,
  heights: [Depth],
  bundle: Bundle,
  block: Int,
  floor: Int,
) -> Bool {
  every k, gap in gaps {
    gap == min(block_gap(heights, bundle, block, k) - floor, 255)
  }
}

// Whether `known` has the gaps of each of the first few blocks that the ceiling doesn't rule out.
spec fn knows(
  known: [Bytes],
  layout: Layout,
  s: Int,
  heights: [Depth],
  bundle: Bundle,
  floor: Int,
  ceiling: Int,
  blocks: Int,
) -> Bool {
  every block in 0..min(blocks, known.size) {
    bound_at(layout, s, bundle, block) > ceiling
      or are_block_gaps(known[block], heights, bundle, block, floor)
  }
}

spec fn Bounds.has_settled(
  self,
  layout: Layout,
  s: Int,
  heights: [Depth],
  bundle: Bundle,
  rest: Rest,
  known: [Bytes],
) -> Bool {
  require 0 <= s < set_steps

  is_at_rest(layout, s, heights, bundle, rest, known, (@floor[s], @largest[s], @ceiling[s]))
}

spec fn is_at_rest(
  layout: Layout,
  s: Int,
  heights: [Depth],
  bundle: Bundle,
  rest: Rest,
  known: [Bytes],
  bounds: (u16, u16, u16),
) -> Bool {
  opaque
  (floor, largest, ceiling) = bounds
  rest.is_lowest(heights, bundle)
    and rest.has_largest(largest)
    and rest.has_largest(ceiling)
    and (ceiling - floor >= 255
      or knows(known, layout, s, heights, bundle, floor, ceiling, bundle.least.size))
}

// Whether it has room for every step of a sweep, and that sweep's tolerance.
pub spec fn Lowering.suits(self, sweep: Sweep) -> Bool {
  @rests.size == 2 * sweep.steps + 1
    and @known.size == @rests.size
    and @bounds.size == @rests.size.ceil_div(set_steps)
    and @tolerance == min(sweep.tolerance, far + max_slope)
}

// Whether it's as `settle` left it, on returning true for this stance and bundle.
pub spec fn Lowering.is_settled(self, stance: Stance, bundle: Bundle) -> Bool {
  opaque
  @suits(stance.sweep)
    and stance.is_over(bundle)
    and every step in 0..@rests.size { @is_settled_at(stance, bundle, step) }
}

spec fn Lowering.is_settled_at(self, stance: Stance, bundle: Bundle, step: Int) -> Bool {
  0 <= step < min(@rests.size, @known.size)
    and step / set_steps < @bounds.size
    and is_step_settled(
      stance,
      bundle,
      step,
      @bounds[step / set_steps],
      @rests[step],
      @known[step],
      @tolerance,
    )
}

spec fn is_step_settled(
  stance: Stance,
  bundle: Bundle,
  step: Int,
  bounds: Bounds,
  rest: Rest,
  known: [Bytes],
  tolerance: Int,
) -> Bool {
  opaque
  if not (step >= 0 and step / set_steps < stance.sets.size) { return false }
  (layout, s, blocks) = (stance.sets[step / set_steps], step % set_steps, bundle.least.size)
  (from, to) = (bounds.touching.from[s], bounds.touching.to[s])
  bounds.has_settled(layout, s, stance.over(step), bundle, rest, known)
    and is_floor(layout, s, bundle, bounds.floor[s], blocks)
    and is_window(layout, s, bundle, from, to, bounds.largest[s] + tolerance, blocks)
    and bounds.ceiling[s] + tolerance < far + max_slope
}

spec fn Lowering.agrees_before(self, earlier: Lowering, set: Int) -> Bool {
  (every i in 0..set { @bounds.get(i) == earlier.bounds.get(i) })
    and every step in 0..set * set_steps {
      @rests.get(step) == earlier.rests.get(step) and @known.get(step) == earlier.known.get(step)
    }
}

// Whether its bounds, bytes and known blocks are true to the gaps and to `limits`.
pub spec fn Gauge.is_true(self) -> Bool {
  blocks = @bundle.least.size
  is_aligned(@layout, @s, @heights, @bundle)
    and is_floor(@layout, @s, @bundle, @floor, blocks)
    and knows(@known, @layout, @s, @heights, @bundle, @floor, @known_to, blocks)
    and every k, limit in @limits {
      @floor <= limit <= @widest and (@widest - @floor >= 255 or @too_wide[k] == limit + 1 - @floor)
    }
}

proof fn every_byte_is_the_same(byte: u8, word: u32) {
  require word == byte * every_byte
  claim every i in 0..4 { u8.wrap(word >> (8 * i)) == byte }
}

proof fn a_block_has_its_gap(heights: [Depth], bundle: Bundle, block: Int, k: Int) {
  spec gap = block_gap(heights, bundle, block, k)
  claim every cell in block * block_cells..(block + 1) * block_cells {
    gap_in(heights, bundle, cell, k) >= gap
  }

  claim any cell in block * block_cells..(block + 1) * block_cells {
    gap_in(heights, bundle, cell, k) == gap
  }
}

proof fn least_gaps_are_bounds(layout: Layout, s: Int, heights: [Depth], bundle: Bundle) {
  require is_aligned(layout, s, heights, bundle)
  claim every block in 0..bundle.least.size {
    every k in 0..lane_count {
      bound_at(layout, s, bundle, block)
        <= block_gap(heights, bundle, block, k)
        <= layout.least[block][s] + bundle.most[block]
    }
  }
}

proof fn a_window_has_the_smallest(
  layout: Layout,
  s: Int,
  heights: [Depth],
  bundle: Bundle,
  from: Int,
  to: Int,
  ceiling: Int,
) {
  require is_aligned(layout, s, heights, bundle), ceiling < u16.max_value()
  require is_ceiling(layout, s, bundle, ceiling),
    is_window(layout, s, bundle, from, to, ceiling, bundle.least.size)
  claim dips_to(heights, bundle, from, to, ceiling)
}

// A lane's gap is the real one, less a constant, unless both are far. That takes in the cells that
// are missing, those that were cut off at `far`, and those in the skirt.
proof fn lanes_are_true(stance: Stance, bundle: Bundle, step: Int, k: Int, cell: Int, limit: Int) {
  require stance.is_over(bundle), 0 <= step <= 2 * stance.sweep.steps, 0 <= k < bundle.rails.size
  require limit < far + max_slope

  spec rail = rail_in(stance, bundle, k)
  spec shift = stance.sweep.shift_at(step)
  claim contact.is_within(
    stance.wheel,
    rail,
    shift,
    cell,
    limit + stance.base - bundle.levels[k] - max_slope,
  ) == (gap_in(stance.over(step), bundle, cell - stance.rack.first, k) <= limit)
}

// What's known of one step, with nothing hidden.
proof fn a_step_is_settled(lowering: Lowering, stance: Stance, bundle: Bundle, step: Int) {
  require stance.is_over(bundle),
    lowering.is_settled_at(stance, bundle, step),
    step <= 2 * stance.sweep.steps

  spec layout = stance.sets[step / set_steps]
  spec bounds = lowering.bounds[step / set_steps]
  spec s = step % set_steps
  spec heights = stance.over(step)
  spec blocks = bundle.least.size
  claim step / set_steps < stance.sets.size, is_aligned(layout, s, heights, bundle)
  claim lowering.rests[step].is_lowest(heights, bundle)
  claim every gap in lowering.rests[step].gap {
    bounds.floor[s] <= gap <= bounds.largest[s] and gap + lowering.tolerance < far + max_slope
  }

  claim is_floor(layout, s, bundle, bounds.floor[s], blocks)
  claim is_window(
    layout,
    s,
    bundle,
    bounds.touching.from[s],
    bounds.touching.to[s],
    bounds.largest[s] + lowering.tolerance,
    blocks,
  )
  claim bounds.ceiling[s] - bounds.floor[s] >= 255
    or knows(
      lowering.known[step],
      layout,
      s,
      heights,
      bundle,
      bounds.floor[s],
      bounds.ceiling[s],
      blocks,
    )
}

proof fn a_rest_is_the_smallest_gap(
  lowering: Lowering,
  stance: Stance,
  bundle: Bundle,
  step: Int,
  k: Int,
) {
  require stance.is_over(bundle), lowering.is_settled_at(stance, bundle, step)
  require step <= 2 * stance.sweep.steps, 0 <= k < bundle.rails.size
  claim lowering.has_smallest_gap(stance, bundle, step, k)

  a_step_is_settled(lowering, stance, bundle, step)
  (rest, heights, first) = (lowering.rests[step], stance.over(step), stance.rack.first)
  (rail, shift) = (rail_in(stance, bundle, k), stance.sweep.shift_at(step))
  gap = lowering.real_gap(stance, bundle, step, k)
  prove every cell in rail.first..rail.first + rail.heights.size {
    not contact.is_within(stance.wheel, rail, shift, cell, gap - 1)
  } by {
    lanes_are_true(stance, bundle, step, k, cell, rest.gap[k] - 1)
    a_block_has_its_gap(heights, bundle, (cell - first) / block_cells, k)
  }

  prove every c in 0..bundle.depths.size {
    gap_in(heights, bundle, c, k) != rest.gap[k]
      or contact.is_within(stance.wheel, rail, shift, first + c, gap)
  }
}
