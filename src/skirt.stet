// The parts of the rails that are beside a rack: the foot, say, or the side of a head that leans.
// They're all far down, but a deep flange can still reach them.
import ./profile { Height, Profile }

// For each cell from `first` on, the least that any rail there is below its own top.
pub data Skirt { first: Int, depths: List<i32> }

// The depth where there's no rail. No wheel reaches it.
const bottomless = i32.max_value()

// Returns an empty skirt, with room for the cells in from..to.
pub fn Skirt.new(from: Int, to: Int) -> Skirt {
  Skirt { first: from, depths: List.filled(to - from, bottomless) }
}

// Whether the skirt has each of a rail's cells outside from..to, no deeper than it's below `level`.
pub spec fn Skirt.covers(self, rail: Profile, level: Int, from: Int, to: Int) -> Bool {
  every cell in rail.first..rail.first + rail.heights.size {
    from <= cell < to
      or (0 <= cell - @first < @depths.size and @depths[cell - @first] <= level - rail.at(cell))
  }
}

// Whether no depth, plus the height of a wheel's cell that's within `reach` of it, is below
// `least`.
pub spec fn Skirt.is_clear(self, wheel: Profile, reach: Int, least: Int) -> Bool {
  every i, depth in @depths { stays_above(wheel, @first + i, reach, least - depth) }
}

spec fn stays_above(wheel: Profile, middle: Int, reach: Int, height: Int) -> Bool {
  every cell in middle - reach..middle + reach + 1 {
    not wheel.has(cell) or wheel.at(cell) >= height
  }
}

// Adds the cells of a rail that are outside from..to.
pub fn Skirt.add(edit self, rail: Profile, top: Int, from: Int, to: Int) {
  claim @covers(rail, top, from, to)
  claim @first == old @first, @depths.size == old @depths.size
  claim every i, depth in @depths { depth <= (old @depths)[i] }

  for i, height in rail.heights {
    cell = rail.first + i
    if from <= cell < to { continue }
    edit depth = @depths[cell - @first]
    depth = min(depth, i32(top - height))
  }
}

// Returns the least sum of a depth and the height of a wheel's cell that's within `reach` of it, or
// `limit` if that's less.
pub simd fn Skirt.clearance(self, wheel: Profile, reach: Size, limit: Int) -> Int {
  claim result <= limit, @is_clear(wheel, reach, result)

  lowest = wheel.lowest_in(wheel.first, wheel.end())
  var least = limit
  for i, depth in @depths {
    if Int(lowest) + depth >= least { continue }
    cell = @first + i
    least = min(least, Int(wheel.lowest_in(cell - reach, cell + reach + 1)) + depth)
  }

  least
}

test "a wheel's clearance counts the cells that any shift puts over the skirt" {
  var skirt = Skirt(-3, 3)
  skirt.add(Profile { first: -2, heights: [-40, 10, 10, -900] }, 10, -1, 1)
  heights: List<Height> = [-7, -5, 0, 0, 0, 0, 0]
  (reach, limit, expected) = each((0, 99, 50), (1, 99, 45), (2, 99, 43), (2, 20, 20))
  expect skirt.clearance(Profile { first: -4, heights }, reach, limit) == expected
}
