// Lowers one wheel onto a bundle of 64 rails. Nearly all of a survey's time goes here.
//
// A gap here is the wheel's height plus the rail's depth. Bounds on each block's gaps leave only a
// few blocks to look at. There the gaps are usually within 255 micrometers of the lowest bound, and
// are worked out exactly in bytes that stop at 255. Otherwise they're worked out in 16 bits.
//
// The wrapping operations here never wrap, unless a comment says so. A block's number is below 128,
// `settle` gives up unless every gap plus the tolerance is below 32,000, and a gap is only narrowed
// to a byte after `fits_bytes`.
part lowering_proof, lowering_marks_proof

import ./contact
import ./pairing { Sweep }
import ./profile { Profile }
import ./lanes { Bytes, Words, any_lane, bytes_by, lane_count, words_by }
import ./patch { Patch, Places, group_cells, marks }
import ./rack { Bundle, Depth, Levels, block_cells, block_groups, far, max_slope }
import ./stance { Layout, Stance, Steps, every_byte, set_steps }

// The blocks from..to, for each step of a set.
pub data Windows { from: Steps = [0; set_steps], to: Steps = [0; set_steps] }

// What's known about one set of steps.
pub data Bounds {
  floor: Steps = [0; set_steps],    // no gap is below this
  ceiling: Steps = [0; set_steps],  // no lane's smallest gap is above this
  largest: Steps = [0; set_steps],  // the largest of the lanes' smallest gaps
  touching: Windows = Windows {},   // where a lane can touch
}

// Each lane's smallest gap at one step, and the first block that has it.
pub data Rest { gap: Words = [0; lane_count], block: Bytes = [0; lane_count] }

// The wheel, at rest on each of a bundle's rails at every step. `known` has a row for each block at
// each step, which is its `block_gaps` if the step was settled in bytes and looked at that block.
pub data Lowering {
  tolerance: u16,
  bounds: List<Bounds>,
  rests: List<Rest>,
  known: List<List<Bytes>>,
}

pub fn Lowering.new(stance: Stance) -> Lowering {
  claim result.suits(stance.sweep)

  Lowering {
    tolerance: u16(min(stance.sweep.tolerance, far + max_slope)),
    bounds: List.filled(stance.sweep.shifts().ceil_div(set_steps), Bounds {}),
    rests: List.filled(stance.sweep.shifts(), Rest {}),
    known: List.filled(stance.sweep.shifts(), List<Bytes>()),
  }
}

// Has `settle` keep the blocks' gaps from now on, which makes `Gauge.reaches` quicker.
pub fn Lowering.remember_blocks(edit self, blocks: Size) {
  claim @known.size == old @known.size

  for edit rows in @known { rows.grow_to(blocks, [0; lane_count]) }
}

// Settles the wheel at every step. Returns false if a cell that's far might touch.
pub simd fn Lowering.settle(edit self, stance: Stance, bundle: Bundle) -> Bool {
  proved require @suits(stance.sweep), stance.is_over(bundle)

  // At every shift, each lane's gap is exactly the smallest over the whole of the rail that it
  // names. So the settled wheel touches that rail, and is nowhere below it.
  claim if result {
    every step in 0..2 * stance.sweep.steps + 1 {
      every k in 0..bundle.rails.size { @has_smallest_gap(stance, bundle, step, k) }
    }
  }

  claim @suits(stance.sweep), if result { @is_settled(stance, bundle) }

  for set in 0..@bounds.size {
    invariant every step in 0..min(set * set_steps, @rests.size) {
      @is_settled_at(stance, bundle, step)
    }

    if not @settle_set(stance, bundle, set) { return false }
  }

  prove every step in 0..@rests.size {
    every k in 0..bundle.rails.size { @has_smallest_gap(stance, bundle, step, k) }
  } by {
    a_rest_is_the_smallest_gap(self, stance, bundle, step, k)
  }

  true
}

pub spec fn Lowering.has_smallest_gap(
  self,
  stance: Stance,
  bundle: Bundle,
  step: Int,
  k: Int,
) -> Bool {
  (rail, shift) = (rail_in(stance, bundle, k), stance.sweep.shift_at(step))
  contact.is_smallest_gap(stance.wheel, rail, shift, @real_gap(stance, bundle, step, k))
}

// Whether the settled wheel is at most `margin` above a cell of lane k's rail.
pub spec fn Lowering.is_near(
  self,
  stance: Stance,
  bundle: Bundle,
  step: Int,
  k: Int,
  cell: Int,
  margin: Int,
) -> Bool {
  (rail, shift) = (rail_in(stance, bundle, k), stance.sweep.shift_at(step))
  contact.is_within(stance.wheel, rail, shift, cell, @real_gap(stance, bundle, step, k) + margin)
}

pub spec fn Lowering.is_contact(
  self,
  stance: Stance,
  bundle: Bundle,
  step: Int,
  k: Int,
  cell: Int,
) -> Bool {
  @is_near(stance, bundle, step, k, cell, 0)
    and every earlier in rail_in(stance, bundle, k).first..cell {
      not @is_near(stance, bundle, step, k, earlier, 0)
    }
}

// The rail that lane k names.
spec fn rail_in(stance: Stance, bundle: Bundle, k: Int) -> Profile {
  if 0 <= k < bundle.rails.size and bundle.rails[k] < stance.rack.rails.size {
    stance.rack.rails[bundle.rails[k]].cells
  } else {
    Profile { first: 0, heights: [] }
  }
}

// Lane k's gap, as a difference between the heights in the two profiles.
spec fn Lowering.real_gap(self, stance: Stance, bundle: Bundle, step: Int, k: Int) -> Int {
  if not (0 <= step < @rests.size and 0 <= k < min(bundle.levels.size, lane_count)) { return 0 }
  @rests[step].gap[k] + stance.base - (bundle.levels[k] + max_slope)
}

inline fn Lowering.settle_set(edit self, stance: Stance, bundle: Bundle, set: Size) -> Bool {
  proved require @suits(stance.sweep), stance.is_over(bundle), set < @bounds.size
  claim @suits(stance.sweep), @agrees_before(old self, set)
  claim if result {
    every step in set * set_steps..min((set + 1) * set_steps, @rests.size) {
      @is_settled_at(stance, bundle, step)
    }
  }

  (layout, first) = (stance.sets[set], set * set_steps)
  steps = min(@rests.size - first, set_steps)
  prove every s in 0..steps { is_aligned(layout, s, stance.over(first + s), bundle) }

  edit bounds = @bounds[set]
  bounds.estimate(layout, bundle)
  if bounds.ceiling[..steps].any(gap => Int(gap) + @tolerance >= far + max_slope) { return false }

  near = windows(layout, bundle, bounds.ceiling, 0)
  for s in 0..steps {
    invariant @suits(stance.sweep), @agrees_before(old self, set)
    invariant every step in first..first + s {
      bounds.has_settled(
        layout,
        step - first,
        stance.over(step),
        bundle,
        @rests[step],
        @known[step],
      )
    }

    (from, to, step) = (Int(near.from[s]), Int(near.to[s]), first + s)
    (floor, ceiling) = (bounds.floor[s], bounds.ceiling[s])
    proof a_window_has_the_smallest(layout, s, stance.over(step), bundle, from, to, ceiling)
    edit rest = @rests[step]
    bounds.largest[s] = if fits_bytes(floor, ceiling) {
      heights: ProofOnly<List<Depth>> = proof_only(stance.over(step))
      rest.settle_in_bytes(layout, s, bundle, from, to, floor, ceiling, edit @known[step], heights)
    } else {
      prove stance.heights[stance.offset(step)..] == stance.over(step)
      rest.settle_in_words(
        stance.heights[stance.offset(step)..],
        bundle,
        from,
        to,
        proof_only(ceiling),
      )
    }

    prove bounds.has_settled(layout, s, stance.over(step), bundle, @rests[step], @known[step])
  }

  bounds.touching = windows(layout, bundle, bounds.largest, @tolerance)
  true
}

// The smallest gap on lane k's rail, as `contact.settle` gives it.
pub fn Lowering.gap(self, stance: Stance, bundle: Bundle, step: Size, k: Size) -> Int {
  claim result == @real_gap(stance, bundle, step, k)

  Int(@rests[step].gap[k]) - max_slope + stance.base - bundle.levels[k]
}

inline fn fits_bytes(floor: u16, widest: Int) -> Bool { widest - floor < 255 }

// In the cell where the wheel is lowest in a block, no rail is deeper than the block's most.
inline fn Bounds.estimate(edit self, layout: Layout, bundle: Bundle) {
  require layout.least.size == bundle.least.size, layout.least.size == bundle.most.size
  claim every s in 0..set_steps {
    is_floor(layout, s, bundle, @floor[s], bundle.least.size)
      and is_ceiling(layout, s, bundle, @ceiling[s])
  }

  var floor = [u16.max_value(); set_steps], ceiling = [u16.max_value(); set_steps]
  for block, least in layout.least {
    for s in 0..set_steps {
      floor[s] = min(floor[s], least[s] + bundle.least[block])
      ceiling[s] = min(ceiling[s], least[s] + bundle.most[block])
    }
  }

  (@floor, @ceiling) = (floor, ceiling)
}

// Returns the stretch of blocks outside which every gap is over `gap` by more than `margin`.
inline fn windows(layout: Layout, bundle: Bundle, gap: Steps, margin: u16) -> Windows {
  require layout.least.size == bundle.least.size
  proved require bundle.least.size <= max_blocks
  claim every s in 0..set_steps {
    is_window(layout, s, bundle, result.from[s], result.to[s], gap[s] + margin, bundle.least.size)
  }

  var limit = [u16(0); set_steps], passed = [u16(0); set_steps]
  var from = [u16.max_value(); set_steps], to = [u16(0); set_steps]
  for s in 0..set_steps { limit[s] = gap[s].saturating_add(margin) }
  for block, least in layout.least {
    for s in 0..set_steps {
      invariant every t in 0..set_steps {
        passed[t] == (if t < s { block + 1 } else { block })
          and is_window(layout, t, bundle, from[t], to[t], limit[t], passed[t])
      }

      is_in = least[s] + bundle.least[block] <= limit[s]
      from[s] = if is_in { min(from[s], passed[s]) } else { from[s] }
      passed[s] +%= 1
      to[s] = if is_in { passed[s] } else { to[s] }
    }
  }

  Windows { from, to }
}

// Returns the largest of the lanes' gaps.
inline fn Rest.settle_in_bytes(
  edit self,
  layout: Layout,
  s: Size,
  bundle: Bundle,
  from: Size,
  to: Size,
  floor: u16,
  ceiling: u16,
  edit known: [Bytes],
  heights: ProofOnly<List<Depth>>,
) -> u16 {
  require s < set_steps, from <= to <= layout.least.size, to <= layout.span.size
  require to <= bundle.least.size, to <= bundle.most.size
  require to * block_cells <= layout.excess.size, to * block_cells <= bundle.excess.size
  proved require is_aligned(layout, s, heights, bundle), ceiling - floor < 255
  proved require is_floor(layout, s, bundle, floor, bundle.least.size)
  proved require is_window(layout, s, bundle, from, to, ceiling, bundle.least.size)
  proved require dips_to(heights, bundle, from, to, ceiling)
  claim @is_lowest(heights, bundle), @has_largest(result)
  claim known.size == old known.size,
    knows(known, layout, s, heights, bundle, floor, ceiling, bundle.least.size)

  proof least_gaps_are_bounds(layout, s, heights, bundle)
  var smallest = [u8.max_value(); lane_count], first = [u8(0); lane_count]
  for block in from..to {
    invariant knows(known, layout, s, heights, bundle, floor, ceiling, block)
    invariant every k in 0..lane_count {
      is_lowest_yet(heights, bundle, k, floor + smallest[k], first[k], ceiling, block)
    }

    if least_gap(layout, s, bundle, block) > ceiling { continue }
    gaps = block_gaps(layout, s, bundle, block, floor, heights)
    if block < known.size { known[block] = gaps }
    keep_smaller(edit smallest, edit first, gaps, u8.wrap(block))
  }

  @gap = words_by(k => floor +% smallest[k])
  @block = first
  floor + lanes.largest(smallest)
}

// Lowers each lane of `smallest` to its gap in a block, and has `first` name the block if it falls.
inline fn keep_smaller(edit smallest: Bytes, edit first: Bytes, gaps: Bytes, block: u8) {
  claim every k, gap in gaps {
    smallest[k] == min((old smallest)[k], gap)
      and first[k] == if gap < (old smallest)[k] { block } else { (old first)[k] }
  }

  for k in 0..lane_count {
    gap = gaps[k]
    first[k] = if gap < smallest[k] { block } else { first[k] }
    smallest[k] = min(smallest[k], gap)
  }
}

// No gap in the block is below this.
inline fn least_gap(layout: Layout, s: Size, bundle: Bundle, block: Size) -> Int {
  Int(layout.least[block][s]) + bundle.least[block]
}

// Returns how far each lane's smallest gap in a block is above `floor`, up to 255. The block's
// least gap has to be within 255 of that.
inline fn block_gaps(
  layout: Layout,
  s: Size,
  bundle: Bundle,
  block: Size,
  floor: u16,
  heights: ProofOnly<List<Depth>>,
) -> Bytes {
  proved require is_aligned(layout, s, heights, bundle), block < bundle.least.size
  proved require 0 <= bound_at(layout, s, bundle, block) - floor <= 255
  claim are_block_gaps(result, heights, bundle, block, floor)

  lift = u8.wrap(least_gap(layout, s, bundle, block) - floor)
  wheel = layout.excess.chunk(block, block_cells)
  rails = bundle.excess.chunk(block, block_cells)

  // A sum that can't pass 255 needn't stop there, and twice as many of those run at once.
  least = if Int(layout.span[block][s]) + bundle.most[block] - bundle.least[block] <= 255 {
    least_sum(wheel, s, rails, (a, b) => a +% b)
  } else {
    least_sum(wheel, s, rails, (a, b) => a.saturating_add(b))
  }

  prove every k in 0..lane_count {
    least[k] == min(block_gap(heights, bundle, block, k) - bound_at(layout, s, bundle, block), 255)
  }

  bytes_by(k => least[k].saturating_add(lift))
}

inline fn least_sum(
  wheel: [[u32; set_steps]],
  s: Size,
  rails: [Bytes],
  add: fn(u8, u8) -> u8,
) -> Bytes {
  require wheel.size == block_cells, rails.size == block_cells, s < set_steps
  proved require every row in wheel { row[s] % every_byte == 0 }
  claim every k in 0..lane_count {
    (every c in 0..block_cells { result[k] <= add(byte_in(wheel[c][s]), rails[c][k]) })
      and (result[k] == 255
        or any c in 0..block_cells { result[k] == add(byte_in(wheel[c][s]), rails[c][k]) })
  }

  var least = [u8.max_value(); lane_count]
  for c in 0..block_cells {
    height = repeated(wheel[c][s])
    least = bytes_by(k => min(least[k], add(height[k], rails[c][k])))
  }

  least
}

// Fills a row with a word's four bytes, over and over.
inline fn repeated(word: u32) -> Bytes {
  claim if word % every_byte == 0 {
    every byte in result { byte == byte_in(word) }
  }

  proof if word % every_byte == 0 { every_byte_is_the_same(byte_in(word), word) }
  words = [word; lane_count / 4]
  var row = [u8(0); lane_count]
  for i in 0..lane_count / 4 {
    for byte in 0..4 { row[4 * i + byte] = u8.wrap(words[i] >> (8 * byte)) }
  }

  row
}

simd fn Rest.settle_in_words(
  edit self,
  heights: [Depth],
  bundle: Bundle,
  from: Size,
  to: Size,
  ceiling: ProofOnly<Int>,
) -> u16 {
  proved require to <= bundle.least.size <= max_blocks, dips_to(heights, bundle, from, to, ceiling)
  proved require ceiling < u16.max_value()
  claim @is_lowest(heights, bundle), @has_largest(result)

  var smallest = [u16.max_value(); lane_count], first = [u16(0); lane_count]
  for block in from..to {
    invariant every k in 0..lane_count {
      is_lowest_yet(heights, bundle, k, smallest[k], first[k], ceiling, block)
    }

    least = wide_block_gaps(heights, bundle, block)
    first = words_by(k => if least[k] < smallest[k] { u16.wrap(block) } else { first[k] })
    smallest = words_by(k => min(smallest[k], least[k]))
  }

  @gap = smallest
  @block = bytes_by(k => u8.wrap(first[k]))
  lanes.largest_word(smallest)
}

inline fn wide_block_gaps(heights: [Depth], bundle: Bundle, block: Size) -> Words {
  claim every k, gap in result { gap == block_gap(heights, bundle, block, k) }

  wheel = heights.chunk(block, block_cells)
  rails = bundle.depths.chunk(block, block_cells)
  var least = [u16.max_value(); lane_count]
  for c in 0..block_cells { least = words_by(k => min(least[k], wheel[c] + rails[c][k])) }

  least
}

// The blocks outside which no lane touches.
pub fn Lowering.touching(self, step: Size) -> (Size, Size) {
  touching = @bounds[step / set_steps].touching
  (touching.from[step % set_steps], touching.to[step % set_steps])
}

// One step, ready for asking which cells are within some margin of each lane's smallest gap.
pub data Gauge {
  layout: read Layout,
  s: Int where 0 <= it < set_steps,
  heights: [Depth],
  bundle: read Bundle,
  known: [Bytes],
  known_to: Int,  // a block is known if its least gap is at most this
  floor: u16,
  widest: Int,      // the widest gap that's within the margin in any lane
  limits: Words,    // the widest in each lane
  too_wide: Bytes,  // the next wider, above `floor`, if the gaps fit bytes
}

pub inline fn Lowering.gauge(
  self,
  stance: Stance,
  bundle: Bundle,
  step: Size,
  margin: u16,
) -> Gauge {
  proved require @is_settled(stance, bundle), margin <= @tolerance
  claim result.is_true(), @has_gauge(stance, bundle, step, margin, result)

  (set, s) = (step / set_steps, step % set_steps)
  (floor, ceiling, rest) = (@bounds[set].floor[s], @bounds[set].ceiling[s], @rests[step])
  proof a_step_is_settled(self, stance, bundle, step)
  limits = words_by(k => rest.gap[k] +% margin)
  Gauge {
    layout: stance.sets[set],
    s,
    heights: stance.heights[stance.offset(step)..],
    bundle,
    known: @known[step],
    known_to: if fits_bytes(floor, ceiling) and not @known[step].is_empty() { ceiling } else { -1 },
    floor,
    widest: Int(@bounds[set].largest[s]) + margin,
    limits,

    // This may wrap if the gaps don't fit bytes, and then it isn't used.
    too_wide: bytes_by(k => u8.wrap(limits[k] +% (1 -% floor))),
  }
}

inline fn Gauge.fits_bytes(self) -> Bool { fits_bytes(@floor, @widest) }

inline fn Gauge.rules_out(self, block: Size) -> Bool {
  least_gap(@layout, @s, @bundle, block) > @widest
}

// Returns 1 for each lane that has a cell of the block within the margin, and 0 for the others.
pub inline fn Gauge.reaches(self, block: Size) -> Bytes {
  proved require @is_true()
  claim every k, reached in result {
    reached == if block_gap(@heights, @bundle, block, k) <= @limits[k] { 1 } else { 0 }
  }

  if @rules_out(block) { return [0; lane_count] }
  if @fits_bytes() {
    is_known = least_gap(@layout, @s, @bundle, block) <= @known_to
    gaps = if is_known {
      @known[block]
    } else {
      block_gaps(@layout, @s, @bundle, block, @floor, proof_only(@heights))
    }

    bytes_by(k => if gaps[k] < @too_wide[k] { 1 } else { 0 })
  } else {
    gaps = wide_block_gaps(@heights, @bundle, block)
    within = words_by(k => if gaps[k] <= @limits[k] { 1 } else { 0 })
    bytes_by(k => u8.wrap(within[k]))
  }
}

// Sets `groups` to the cells that are within the margin, as a Patch holds them, for the blocks that
// start at `first`.
pub inline fn Gauge.mark(self, first: Size, edit groups: [Bytes]) {
  proved require @is_true(), groups.size % block_groups == 0
  claim every g, group in groups { @is_marked(group, first * block_groups + g) }

  blocks = groups.size / block_groups
  (start, cells) = (first * block_cells, blocks * block_cells)
  if @fits_bytes() {
    (wheel_least, rail_least) = (@layout.least[first..][..blocks], @bundle.least[first..][..blocks])
    (wheel, rails) = (@layout.excess[start..][..cells], @bundle.excess[start..][..cells])
    for i in 0..blocks {
      proof bytes_decide(self, first + i)
      least = Int(wheel_least[i][@s]) + rail_least[i]
      edit marked = groups.chunk(i, block_groups)
      if least > @widest {
        for g in 0..block_groups { marked[g] = [0; lane_count] }
        continue
      }

      limit = bytes_by(k => @too_wide[k].saturating_sub(u8.wrap(least - @floor)))
      for g in 0..block_groups {
        invariant every done in 0..g { @is_marked(marked[done], (first + i) * block_groups + done) }

        group = i * block_groups + g
        marked[g] =
          cells_below(wheel.chunk(group, group_cells), @s, rails.chunk(group, group_cells), limit)
      }
    }
  } else {
    (wheel, rails) = (@heights[start..][..cells], @bundle.depths[start..][..cells])
    for g in 0..blocks * block_groups {
      groups[g] =
        wide_cells_within(wheel.chunk(g, group_cells), rails.chunk(g, group_cells), @limits)
    }
  }
}

inline fn cells_below(wheel: [[u32; set_steps]], s: Size, rails: [Bytes], limit: Bytes) -> Bytes {
  require wheel.size == group_cells, rails.size == group_cells, s < set_steps
  proved require every row in wheel { row[s] % every_byte == 0 }
  claim every k, group in result {
    group <= patch.full_group and every c in 0..group_cells {
      marks(group, c) == (byte_in(wheel[c][s]) + rails[c][k] < limit[k])
    }
  }

  var bits = [u8(0); lane_count]
  for c in 0..group_cells {
    invariant every k, group in bits {
      group < (1 << c) and every i in 0..c {
        marks(group, i) == (byte_in(wheel[i][s]) + rails[i][k] < limit[k])
      }
    }

    height = repeated(wheel[c][s])
    for k in 0..lane_count {
      gap = height[k].saturating_add(rails[c][k])
      bits[k] = if gap < limit[k] { bits[k] + (u8(1) << c) } else { bits[k] }
    }
  }

  bits
}

inline fn wide_cells_within(wheel: [Depth], rails: [Levels], limits: Words) -> Bytes {
  require wheel.size == group_cells, rails.size == group_cells
  claim every k, group in result {
    group <= patch.full_group
      and every c in 0..group_cells { marks(group, c) == (wheel[c] + rails[c][k] <= limits[k]) }
  }

  var bits = [u16(0); lane_count]
  for c in 0..group_cells {
    invariant every k, group in bits {
      group < (1 << c) and every i in 0..c {
        marks(u8.wrap(group), i) == (wheel[i] + rails[i][k] <= limits[k])
      }
    }

    spec before = bits
    for k in 0..lane_count {
      gap = wheel[c] + rails[c][k]
      bits[k] = if gap <= limits[k] { bits[k] + (u16(1) << c) } else { bits[k] }
    }

    prove every k, group in bits {
      extends(before[k], c, group, wheel[c] + rails[c][k] <= limits[k])
    } by {
      one_more_mark(before[k], c, group, wheel[c] + rails[c][k] <= limits[k])
    }
  }

  bytes_by(k => u8(bits[k]))
}

// Sets `touching` to the cells that touch at a step.
pub inline fn Lowering.mark(
  self,
  stance: Stance,
  bundle: Bundle,
  step: Size,
  edit touching: Patch,
) {
  proved require @is_settled(stance, bundle)

  // They're just the rail's cells that are within the tolerance of the settled wheel.
  claim every k in 0..bundle.rails.size {
    every cell: Int {
      touching.has(k, cell - stance.rack.first)
        == @is_near(stance, bundle, step, k, cell, stance.sweep.tolerance)
    }
  }

  (from, to) = @touching(step)
  (touching.from, touching.to) = (from * block_groups, to * block_groups)
  gauge = @gauge(stance, bundle, step, @tolerance)
  gauge.mark(from, edit touching.groups[from * block_groups..to * block_groups])

  prove every k in 0..bundle.rails.size {
    every cell: Int {
      touching.has(k, cell - stance.rack.first)
        == @is_near(stance, bundle, step, k, cell, stance.sweep.tolerance)
    }
  } by {
    a_patch_is_what_touches(self, stance, bundle, step, gauge, touching, k, cell)
  }
}

// Returns each lane's first cell that has its smallest gap.
pub simd fn Lowering.contacts(self, stance: Stance, bundle: Bundle, step: Size) -> Places {
  proved require @is_settled(stance, bundle)

  // The settled wheel rests on the rail at that cell, and at none that's nearer the flange.
  claim every k in 0..bundle.rails.size {
    @is_contact(stance, bundle, step, k, stance.rack.first + result.cell(k))
  }

  gauge = @gauge(stance, bundle, step, 0)
  blocks = @rests[step].block
  (low, high) = gauge.mark_each(blocks)
  places = Places {
    group: bytes_by(k => blocks[k] +% blocks[k] +% if low[k] == 0 { 1 } else { 0 }),
    bit: bytes_by(k => patch.lowest_bit(if low[k] == 0 { high[k] } else { low[k] })),
  }

  proof a_step_is_settled(self, stance, bundle, step)
  prove every k in 0..bundle.rails.size {
    @is_contact(stance, bundle, step, k, stance.rack.first + places.cell(k))
  } by {
    a_block_has_a_mark(gauge, k, blocks[k], low[k], high[k])
    a_first_cell_is_the_contact(self, stance, bundle, step, k, places.cell(k))
  }

  places
}

// Marks a block of its own for each lane, and returns that block's two groups.
inline fn Gauge.mark_each(self, blocks: Bytes) -> (Bytes, Bytes) {
  proved require @is_true()
  claim every k, block in blocks { @marks_block(k, block, result.0[k], result.1[k]) }

  var cells = [[u8(0); lane_count]; block_groups]
  var low = [u8(0); lane_count], high = [u8(0); lane_count]
  for block in Int(lanes.smallest(blocks))..Int(lanes.largest(blocks)) + 1 {
    invariant every k, own in blocks { own >= block or @marks_block(k, own, low[k], high[k]) }

    if not any_lane(k => blocks[k] == u8.wrap(block)) { continue }
    @mark(block, edit cells)
    low = bytes_by(k => if blocks[k] == u8.wrap(block) { cells[0][k] } else { low[k] })
    high = bytes_by(k => if blocks[k] == u8.wrap(block) { cells[1][k] } else { high[k] })
  }

  (low, high)
}
