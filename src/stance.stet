// One wheel, laid out over a rack's cells at every shift. All of the rack's bundles share it.
//
// The shifts are numbered in *steps* from 0, which is the one farthest toward the flange side.
import ./pairing { Sweep }
import ./profile { Profile }
import ./rack { Depth, Level, Rack, block_cells, far, max_slope }

// Bounds are worked out for a *set* of this many steps at once, a lane for each.
pub const set_steps = 32
pub type Steps = [u16; set_steps]

// The wheel at one set of steps, with the rack's slopes added to its heights.
pub data Layout {
  least: List<[Level; set_steps]>,  // for each block, the least height
  span: List<Steps>,                // and how far the greatest is above that

  // For each cell, how far it's above its block's least, up to 255. That's repeated in all four
  // bytes, since a word can be loaded into every lane at no cost, and a byte can't.
  excess: List<[u32; set_steps]>,
}

// `heights` has the cells that any shift puts over the rack, measured up from `base`.
pub data Stance {
  sweep: Sweep,
  base: Int,
  heights: List<Depth>,
  sets: List<Layout>,
  strided: List<Depth>,
}

pub fn Stance.new(rack: Rack, sweep: Sweep) -> Stance {
  sets = List.filled_by(sweep.shifts().ceil_div(set_steps), _ => {
    Layout {
      least: List.filled(rack.blocks(), [Level(0); set_steps]),
      span: List.filled(rack.blocks(), [0; set_steps]),
      excess: List.filled(rack.slopes.size, [0; set_steps]),
    }
  })

  Stance {
    sweep,
    base: 0,
    heights: List.filled(rack.slopes.size + 2 * sweep.reach(), Depth(far)),
    sets,
    strided: [],
  }
}

// Returns how far the wheel's cells, as `heights` numbers them, are ahead of the rack's.
pub fn Stance.offset(self, step: Size) -> Size { 2 * @sweep.reach() - step * @sweep.stride }

pub simd fn Stance.place(edit self, wheel: Profile, rack: Rack) {
  @read_heights(wheel, rack)

  // Each row of `strided` has every stride-th height, from the last one backward, so the heights
  // that a cell of the rack meets at one step after another are next to each other.
  (cells, stride) = (rack.slopes.size, @sweep.stride)
  row_size = cells / stride + 1 + @sets.size * set_steps
  @strided.clear()
  @strided.grow_by(min(stride, cells) * row_size, far)
  for row in 0..min(stride, cells) {
    var at = row * row_size, i = @heights.size - 1 - row
    while i >= 0 {
      @strided[at] = @heights[i]
      (at, i) = (at + 1, i - stride)
    }
  }

  for set, edit layout in @sets {
    var row = 0, column = set * set_steps
    for block in reverse 0..rack.blocks() {
      slopes = rack.slopes.chunk(block, block_cells)
      var sloped = [[u16(0); set_steps]; block_cells]
      var least = [far + max_slope; set_steps], most = [u16(0); set_steps]
      for i in 0..block_cells {
        c = block_cells - 1 - i
        at = row * row_size + column
        heights = @strided[at..at + set_steps]
        for s in 0..set_steps {
          sloped[c][s] = heights[s] + slopes[c]
          (least[s], most[s]) = (min(least[s], sloped[c][s]), max(most[s], sloped[c][s]))
        }

        (row, column) = if row + 1 == stride { (0, column + 1) } else { (row + 1, column) }
      }

      for s in 0..set_steps { layout.least[block][s] = least[s] }

      // Nothing is below its block's least, so neither difference wraps.
      for s in 0..set_steps { layout.span[block][s] = most[s] -% least[s] }
      edit excess = layout.excess.chunk(block, block_cells)
      for c in 0..block_cells {
        for s in 0..set_steps {
          byte = min(sloped[c][s] -% least[s], 255)
          pair = u32(byte | (byte << 8))
          excess[c][s] = pair | (pair << 16)
        }
      }
    }
  }
}

inline fn Stance.read_heights(edit self, wheel: Profile, rack: Rack) {
  first = rack.first - @sweep.reach()

  // The base is usually the lowest of these cells. It's set lower if that's what it takes to make
  // every gap over the skirt far, so that settling gives up before the wheel could touch there.
  lowest = wheel.lowest_in(first, first + @heights.size)
  base = i32(rack.skirt.clearance(wheel, @sweep.reach(), Int(lowest) + far) - far)
  @base = base

  @heights.fill(far)
  (from, to) = (max(first, wheel.first), min(first + @heights.size, wheel.end()))
  if from >= to { return }

  shared = wheel.heights[from - wheel.first..to - wheel.first]
  edit heights = @heights[from - first..to - first]
  for i, height in shared { heights[i] = Depth(min(height - base, i32(far))) }
}
