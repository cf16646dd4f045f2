// One wheel, laid out over a rack's cells at every shift. All of the rack's bundles share it.
//
// The shifts are numbered in *steps* from 0, which is the one farthest toward the flange side.
part stance_proof

import ./pairing { Sweep }
import ./profile { Profile }
import ./rack { Bundle, Depth, Level, Rack, Slope, block_cells, far, max_slope }

// Bounds are worked out for a *set* of this many steps at once, a lane for each.
pub const set_steps = 32
pub type Steps = [u16; set_steps]

// The wheel at one set of steps, with the rack's slopes added to its heights.
pub data Layout {
  least: List<[Level; set_steps]>,  // for each block, the least height
  span: List<Steps>,                // and how far the greatest is above that

  // For each cell, how far it's above its block's least, up to 255. That's repeated in all four
  // bytes, since a word can be loaded into every lane at no cost, and a byte can't.
  excess: List<[u32; set_steps]>,
}

// A byte times this is a word with four of it.
pub const every_byte = 0x0101_0101

// Each row of `cells` has every stride-th height, from the last one backward, so the heights that a
// cell of the rack meets at one step after another are next to each other.
pub data Strided { stride: Int = 1, row_size: Size = 0, cells: List<Depth> = [] }

// `heights` has the cells that any shift puts over the rack, measured up from `base`.
pub data Stance {
  sweep: Sweep,
  base: Int,
  heights: List<Depth>,
  sets: List<Layout>,
  strided: Strided,
  wheel: ProofOnly<Profile>,  // the latest to be placed
  rack: ProofOnly<Rack>,      // and what it was placed over
}

pub fn Stance.new(rack: Rack, sweep: Sweep) -> Stance {
  sets = List.filled_by(sweep.shifts().ceil_div(set_steps), _ => {
    Layout {
      least: List.filled(rack.blocks(), [Level(0); set_steps]),
      span: List.filled(rack.blocks(), [0; set_steps]),
      excess: List.filled(rack.slopes.size, [0; set_steps]),
    }
  })

  Stance {
    sweep,
    base: 0,
    heights: List.filled(rack.slopes.size + 2 * sweep.reach(), Depth(far)),
    sets,
    strided: Strided {},
    wheel: proof_only(Profile { first: 0, heights: [] }),
    rack: proof_only(rack),
  }
}

// Returns how far the wheel's cells, as `heights` numbers them, are ahead of the rack's.
pub fn Stance.offset(self, step: Size) -> Size { 2 * @sweep.reach() - step * @sweep.stride }

// The wheel's heights at a step, as the rack numbers its cells.
pub spec fn Stance.over(self, step: Int) -> [Depth] {
  skipping(@heights, (2 * @sweep.steps - step) * @sweep.stride)
}

// Whether `heights` has the wheel's cells, and every gap over the skirt is far.
pub spec fn Stance.holds(self, wheel: Profile, rack: Rack) -> Bool {
  reach = @sweep.steps * @sweep.stride
  @heights.size == rack.slopes.size + 2 * reach
    and (every i, height in @heights { height == height_at(wheel, @base, rack.first - reach + i) })
    and rack.skirt.is_clear(wheel, reach, @base + far)
}

// How far a wheel's cell is above `base`, unless it's far or missing.
pub spec fn height_at(wheel: Profile, base: Int, cell: Int) -> Int {
  if wheel.has(cell) and wheel.at(cell) - base < far { wheel.at(cell) - base } else { far }
}

// Whether the layouts are true to the heights, at every step.
pub spec fn Stance.is_laid_out(self, slopes: [Slope]) -> Bool {
  every step in 0..2 * @sweep.steps + 1 {
    step / set_steps < @sets.size
      and @sets[step / set_steps].describes(step % set_steps, @over(step), slopes)
  }
}

pub spec fn Stance.is_placed(self) -> Bool { @holds(@wheel, @rack) and @is_laid_out(@rack.slopes) }

// Whether a wheel is placed over the rack that this bundle is from.
pub spec fn Stance.is_over(self, bundle: Bundle) -> Bool {
  @is_placed()
    and bundle.holds(@rack.rails, @rack.first)
    and bundle.is_skirted(@rack.rails, @rack.skirt, @rack.first)
    and bundle.is_bounded(@rack.slopes)
}

pub simd fn Stance.place(edit self, wheel: Profile, rack: Rack) {
  require @heights.size == rack.slopes.size + 2 * @sweep.reach()
  require @sweep.shifts() <= @sets.size * set_steps
  claim identical(@wheel, wheel), identical(@rack, rack), @is_placed()

  (@wheel, @rack) = (proof_only(wheel), proof_only(rack))
  @read_heights(wheel, rack)

  (cells, stride) = (rack.slopes.size, @sweep.stride)
  @strided.fill(@heights, stride, min(stride, cells), cells / stride + 1 + @sets.size * set_steps)
  for set, edit layout in @sets {
    layout.fill(set, @strided, rack.slopes, proof_only(@heights))
  }
}

inline fn Strided.fill(edit self, heights: [Depth], stride: Int, rows: Size, row_size: Size) {
  require stride > 0
  claim @stride == stride, @row_size == row_size
  claim every row in 0..rows { @has_row(heights, row, row_size) }

  (@stride, @row_size) = (stride, row_size)
  @cells.clear()
  @cells.grow_by(rows * row_size, far)
  for row in 0..rows {
    spec var column = 0
    var at = row * row_size, i = heights.size - 1 - row
    while i >= 0 {
      invariant column >= 0,
        at == row * row_size + column,
        i == heights.size - 1 - row - column * stride

      @cells[at] = heights[i]
      (at, i) = (at + 1, i - stride)
      spec column += 1
    }
  }
}

inline fn Layout.fill(
  edit self,
  set: Size,
  strided: Strided,
  slopes: [Slope],
  heights: ProofOnly<List<Depth>>,
) {
  require @least.size * block_cells == slopes.size,
    @span.size == @least.size,
    @excess.size == slopes.size
  proved require strided.serves(set, heights, slopes.size)
  claim @describes_set(set, heights, strided.stride, slopes)

  spec spare = heights.size - slopes.size
  var row = 0, column = set * set_steps
  for block in reverse 0..@least.size {
    invariant @has_room_for(slopes.size)
    invariant strided.is_at(set, row, column, slopes.size - block * block_cells)
    invariant every s in 0..set_steps {
      offset_of(spare, strided.stride, set, s) < 0 or every done in block..@least.size {
        @describes_block(
          s,
          skipping(heights, offset_of(spare, strided.stride, set, s)),
          slopes,
          done,
        )
      }
    }

    block_slopes = slopes.chunk(block, block_cells)
    var sloped = [[Level(0); set_steps]; block_cells]
    for i in 0..block_cells {
      invariant strided.is_at(set, row, column, slopes.size - (block + 1) * block_cells + i)
      invariant every c in block_cells - i..block_cells {
        is_met(
          sloped[c],
          block_slopes[c],
          heights,
          spare,
          strided.stride,
          set,
          block * block_cells + c,
        )
      }

      c = block_cells - 1 - i
      at = row * strided.row_size + column
      met = strided.cells[at..at + set_steps]
      proof steps_are_adjacent(
        strided,
        heights,
        slopes.size,
        set,
        row,
        column,
        block * block_cells + c,
      )
      sloped[c] = with_slope(met, block_slopes[c])
      (row, column) = if row + 1 == strided.stride { (0, column + 1) } else { (row + 1, column) }
    }

    spec before = self
    @set_block(block, sloped)
    prove every s in 0..set_steps {
      offset_of(spare, strided.stride, set, s) < 0 or every done in block..@least.size {
        @describes_block(
          s,
          skipping(heights, offset_of(spare, strided.stride, set, s)),
          slopes,
          done,
        )
      }
    } by {
      prove offset_of(spare, strided.stride, set, s) <= spare
    }
  }
}

inline fn with_slope(heights: [Depth], slope: Slope) -> [Level; set_steps] {
  require heights.size == set_steps
  claim every s in 0..set_steps { result[s] == heights[s] + slope }

  var sloped = [Level(0); set_steps]
  for s in 0..set_steps { sloped[s] = heights[s] + slope }
  sloped
}

// A block's heights at each step of a set, with the slopes added.
type Sloped = [[Level; set_steps]; block_cells]

inline fn Layout.set_block(edit self, block: Size, sloped: Sloped) {
  proved require block < @least.size, @has_room_for(@excess.size)
  claim @has_room_for(old @excess.size)
  claim every b in 0..@least.size {
    b == block or (@least[b] == (old @least)[b] and @span[b] == (old @span)[b])
  }

  claim every c in 0..@excess.size { c / block_cells == block or @excess[c] == (old @excess)[c] }
  claim every s in 0..set_steps {
    any c in 0..block_cells { sloped[c][s] == @least[block][s] }
  }

  claim every c in 0..block_cells {
    every s in 0..set_steps {
      @describes_cell(s, block, block * block_cells + c, sloped[c][s])
    }
  }

  (least, most) = extremes(sloped)
  @least[block] = least

  // Nothing is below its block's least, so neither difference wraps.
  var span = most
  for s in 0..set_steps { span[s] = most[s] -% least[s] }
  @span[block] = span
  edit excess = @excess.chunk(block, block_cells)
  for c in 0..block_cells {
    invariant every done in 0..c {
      every s in 0..set_steps {
        excess[done][s] == min(sloped[done][s] - least[s], 255) * every_byte
      }
    }

    excess[c] = excess_over(sloped[c], least)
  }
}

inline fn extremes(sloped: Sloped) -> ([Level; set_steps], Steps) {
  claim every s in 0..set_steps {
    any c in 0..block_cells { sloped[c][s] == result.0[s] }
  }

  claim every row in sloped {
    every s in 0..set_steps { result.0[s] <= row[s] <= result.1[s] }
  }

  var least = sloped[0], most = [u16(0); set_steps]
  for row in sloped {
    for s in 0..set_steps {
      (least[s], most[s]) = (min(least[s], row[s]), max(most[s], row[s]))
    }
  }

  (least, most)
}

inline fn excess_over(sloped: [Level; set_steps], least: [Level; set_steps]) -> [u32; set_steps] {
  claim every s in 0..set_steps { result[s] == min(sloped[s] -% least[s], 255) * every_byte }

  var excess = [u32(0); set_steps]
  for s in 0..set_steps { excess[s] = in_every_byte(min(sloped[s] -% least[s], 255)) }
  excess
}

inline fn in_every_byte(byte: u16) -> u32 {
  require byte <= 255
  claim result == byte * every_byte

  pair = u32(byte | (byte << 8))
  pair | (pair << 16)
}

inline fn Stance.read_heights(edit self, wheel: Profile, rack: Rack) {
  require @heights.size == rack.slopes.size + 2 * @sweep.reach()
  claim @holds(wheel, rack)

  first = rack.first - @sweep.reach()

  // The base is usually the lowest of these cells. It's set lower if that's what it takes to make
  // every gap over the skirt far, so that settling gives up before the wheel could touch there.
  lowest = wheel.lowest_in(first, first + @heights.size)
  base = i32(rack.skirt.clearance(wheel, @sweep.reach(), Int(lowest) + far) - far)
  @base = base

  @heights.fill(far)
  (from, to) = (max(first, wheel.first), min(first + @heights.size, wheel.end()))
  if from >= to { return }

  shared = wheel.heights[from - wheel.first..to - wheel.first]
  edit heights = @heights[from - first..to - first]
  for i, height in shared { heights[i] = Depth(min(height - base, i32(far))) }
}
