// What it means for a layout to be true to a wheel, and why it is. None of this is in the built
// program.
part of stance

spec fn skipping(heights: [Depth], offset: Int) -> [Depth] {
  if 0 <= offset <= heights.size { heights[offset..] } else { heights[..0] }
}

// `spare` is how many more cells the wheel has than the rack.
spec fn offset_of(spare: Int, stride: Int, set: Int, s: Int) -> Int {
  spare - (set * set_steps + s) * stride
}

pub spec fn Layout.has_room_for(self, cells: Int) -> Bool {
  @least.size * block_cells == cells and @span.size == @least.size and @excess.size == cells
}

// Whether lane s is true to these heights.
pub spec fn Layout.describes(self, s: Int, heights: [Depth], slopes: [Slope]) -> Bool {
  0 <= s < set_steps
    and @has_room_for(slopes.size)
    and slopes.size <= heights.size
    and every block in 0..@least.size { @describes_block(s, heights, slopes, block) }
}

pub spec fn Layout.describes_block(
  self,
  s: Int,
  heights: [Depth],
  slopes: [Slope],
  block: Int,
) -> Bool {
  (from, to) = (block * block_cells, (block + 1) * block_cells)
  0 <= s < set_steps
    and @has_room_for(slopes.size)
    and slopes.size <= heights.size
    and 0 <= block < @least.size
    and (every c in from..to { @describes_cell(s, block, c, heights[c] + slopes[c]) })
    and (any c in from..to { heights[c] + slopes[c] == @least[block][s] })
}

pub spec fn Layout.describes_cell(self, s: Int, block: Int, cell: Int, sloped: Int) -> Bool {
  require 0 <= s < set_steps, 0 <= block < @least.size, block < @span.size, 0 <= cell < @excess.size

  above = sloped - @least[block][s]
  0 <= above <= @span[block][s] and @excess[cell][s] == min(above, 255) * every_byte
}

// The last set may have lanes that are past the last step.
spec fn Layout.describes_set(
  self,
  set: Int,
  heights: [Depth],
  stride: Int,
  slopes: [Slope],
) -> Bool {
  every s in 0..set_steps {
    offset_of(heights.size - slopes.size, stride, set, s) < 0
      or @describes(
        s,
        skipping(heights, offset_of(heights.size - slopes.size, stride, set, s)),
        slopes,
      )
  }
}

// Whether `sloped` has the heights that one of the rack's cells meets at a set's steps.
spec fn is_met(
  sloped: [Level; set_steps],
  slope: Int,
  heights: [Depth],
  spare: Int,
  stride: Int,
  set: Int,
  cell: Int,
) -> Bool {
  every s in 0..set_steps {
    offset_of(spare, stride, set, s) < 0
      or (heights.get(offset_of(spare, stride, set, s) + cell) is some(height)
        and sloped[s] == height + slope)
  }
}

spec fn Strided.has_row(self, heights: [Depth], row: Int, columns: Int) -> Bool {
  every column in 0..columns { @has_cell(heights, row, column) }
}

spec fn Strided.has_cell(self, heights: [Depth], row: Int, column: Int) -> Bool {
  (at, i) = (row * @row_size + column, heights.size - 1 - row - column * @stride)
  i < 0 or (i < heights.size and 0 <= at < @cells.size and @cells[at] == heights[i])
}

// Whether it has all that a rack with this many cells meets at a set's steps.
spec fn Strided.serves(self, set: Int, heights: [Depth], cells: Int) -> Bool {
  @stride > 0
    and cells <= heights.size
    and cells / @stride + (set + 1) * set_steps <= @row_size
    and every row in 0..min(@stride, cells) { @has_row(heights, row, @row_size) }
}

// Whether this is the place of the cell that's `back` from the rack's last, at a set's first step.
spec fn Strided.is_at(self, set: Int, row: Int, column: Int, back: Int) -> Bool {
  0 <= row < @stride
    and column >= set * set_steps
    and (column - set * set_steps) * @stride + row == back
}

proof fn steps_are_adjacent(
  strided: Strided,
  heights: [Depth],
  cells: Int,
  set: Int,
  row: Int,
  column: Int,
  cell: Int,
) {
  require set >= 0, 0 <= cell < cells, strided.serves(set, heights, cells)
  require strided.is_at(set, row, column, cells - 1 - cell)
  claim every s in 0..set_steps {
    offset_of(heights.size - cells, strided.stride, set, s) < 0
      or (heights.get(offset_of(heights.size - cells, strided.stride, set, s) + cell)
          is some(height)
        and strided.cells.get(row * strided.row_size + column + s) == height)
  }

  prove every s in 0..set_steps { strided.has_cell(heights, row, column + s) }
}
