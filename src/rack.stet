// The rails, laid out so that a wheel can be lowered onto 64 of them at once.
//
// A rail is kept as its *depth* below a level of its own, in 16 bits. That changes all of its gaps
// by the same amount, and so doesn't change where a wheel touches it.
import parallel
import ./lanes { Bytes, bytes_by, lane_count, words_by }
import ./likeness
import ./packed { Packed }
import ./patch { group_cells, max_groups }
import ./profile { Profile }
import ./skirt { Skirt }

// Gaps are bounded a *block* of cells at a time, and only the blocks that may touch are visited.
pub const block_groups = 2
pub const block_cells = block_groups * group_cells

// A depth stops here, in micrometers, and so does a wheel's height. A cell that's missing has it
// too. An answer is only used if every gap that it rests on is smaller.
pub const far: u16 = 31_000

// What a rail's slope takes from its depths is at most this, which is added to keep them positive.
pub const max_slope: u16 = 1000

pub type Depth = u16 where it <= far
pub type Slope = u16 where it <= max_slope

// A depth or a height with a slope added. The sum of two fits 16 bits.
pub type Level = u16 where it <= far + max_slope
pub type Levels = [Level; lane_count]

// A rack takes the rails that are within this many cells of the center, wherever they aren't far.
const max_reach = max_groups * group_cells / 2

// Rails of much the same shape, which touch a wheel in much the same places.
pub data Bundle {
  rails: List<Size>,     // which rail each lane has. Any lanes left over repeat the last
  levels: List<Int>,     // the height that each of those rails' depths are measured from
  depths: List<Levels>,  // for each cell, plus max_slope
  least: List<Level>,    // for each block, the least depth in any lane, once the slope is taken off
  most: List<Level>,     // and the greatest
  excess: List<Bytes>,   // for each cell, how far that's above its block's least, up to 255
}

// Cells are numbered from `first`. `slopes` has how far the average rail is below its highest in
// each cell's block. Moving that from the rails to the wheel leaves both nearly level where they
// touch, which makes a block's bounds tight. `loose` has the rails that are in no bundle, and
// `skirt` has the cells of the others that are outside the rack.
pub type Rack {
  pub readonly rails: List<Packed>,
  pub readonly first: Int,
  pub readonly slopes: List<Slope>,
  pub readonly bundles: List<Bundle>,
  pub readonly loose: List<Size>,
  pub readonly skirt: Skirt,
}
  // Every rail has just one place: it's in a lane of some bundle, or it's loose.
  claim every r in 0..@rails.size {
    @bundles.sum(bundle => bundle.rails.count_of(r)) + @loose.count_of(r) == 1
  }
  // A lane has the cells of the rail that it names, and the skirt has any that are left over.
  claim every bundle in @bundles { bundle.holds(@rails, @first) }
  claim every bundle in @bundles { bundle.is_skirted(@rails, @skirt, @first) }
  claim every bundle in @bundles { bundle.is_bounded(@slopes) }
  claim @slopes.size % block_cells == 0, @slopes.size <= max_groups * group_cells

pub proof fn every_rail_has_a_place(rack: Rack) {
  claim every r in 0..rack.rails.size {
    rack.loose.has(r) or any bundle in rack.bundles { bundle.rails.has(r) }
  }
}

// How far a rail's cell is below `level`, unless it's far or missing.
pub spec fn depth_at(rail: Profile, level: Int, cell: Int) -> Int {
  if rail.has(cell) and level - rail.at(cell) < far { level - rail.at(cell) } else { far }
}

pub spec fn Bundle.holds(self, rails: [Packed], first: Int) -> Bool {
  @levels.size == @rails.size and @rails.size <= lane_count and every k, r in @rails {
    r < rails.size and every c, row in @depths {
      row[k] >= max_slope and row[k] == depth_at(rails[r].cells, @levels[k], first + c) + max_slope
    }
  }
}

pub spec fn Bundle.is_skirted(self, rails: [Packed], skirt: Skirt, first: Int) -> Bool {
  @levels.size == @rails.size and every k, r in @rails {
    r < rails.size and skirt.covers(rails[r].cells, @levels[k], first, first + @depths.size)
  }
}

// Whether `least`, `most` and `excess` are true to the depths.
pub spec fn Bundle.is_bounded(self, slopes: [Slope]) -> Bool {
  @depths.size == slopes.size
    and @excess.size == slopes.size
    and @least.size * block_cells == slopes.size
    and @most.size == @least.size
    and every c in 0..slopes.size {
      is_row_bounded(
        @depths[c],
        slopes[c],
        @least[c / block_cells],
        @most[c / block_cells],
        @excess[c],
      )
    }
}

pub spec fn is_row_bounded(
  depths: Levels,
  slope: Int,
  least: Int,
  most: Int,
  excess: Bytes,
) -> Bool {
  every k in 0..lane_count {
    least <= depths[k] - slope <= most and excess[k] == min(depths[k] - slope - least, 255)
  }
}

pub fn Rack.blocks(self) -> Size { @slopes.size / block_cells }

pub fn Rack.new(take rails: List<Packed>) -> Rack {
  claim identical(result.rails, rails)

  heads = parallel.map(rails, rail => Head(rail.unpack()))
  var held = List<Size>(), loose = List<Size>(), first = max_reach, end = -max_reach
  for i, head in heads {
    invariant -max_reach <= first, end <= max_reach
    invariant every r: Size {
      held.count_of(r) + loose.count_of(r) == if r < i { 1 } else { 0 }
    }

    if -max_reach <= head.first and head.end <= max_reach {
      held.push(i)
      (first, end) = (min(first, head.first), max(end, head.end))
    } else {
      loose.push(i)
    }
  }

  if held.is_empty() {
    return Rack { rails, first: 0, slopes: [], bundles: [], loose, skirt: Skirt(0, 0) }
  }

  size = (end - first).round_up(block_cells)
  slopes = average_slopes(
    held.size,
    size,
    i => depths_of(rails[held[i]].unpack(), heads[held[i]].top, first, size),
  )
  groups = likeness.groups(held, heads.map(head => head.shape), lane_count)
  bundles = bundles_of(groups, rails, heads, first, slopes)
  skirt = skirt_of(rails, heads, held, first, first + size)
  prove every g, bundle in bundles { bundle.rails == groups[g] }
  prove every bundle in bundles {
    every r in bundle.rails { held.has(r) }
  }

  Rack { rails, first, slopes, bundles, loose, skirt }
}

fn bundles_of(
  groups: [List<Size>],
  rails: [Packed],
  heads: [Head],
  first: Int,
  slopes: [Slope],
) -> List<Bundle> {
  require slopes.size % block_cells == 0
  claim result.map(bundle => bundle.rails) == groups
  claim every bundle in result {
    bundle.holds(rails, first) and bundle.is_bounded(slopes) and is_above_tops(bundle, heads)
  }

  parallel.map(groups, members => {
    // Each rail is set as deep as the deepest, on average, so that their gaps are alike.
    level = members.map(i => heads[i].level).max() else panic("a group has members")
    Bundle(members, members.map(i => heads[i].top + level - heads[i].level), rails, first, slopes)
  })
}

spec fn is_above_tops(bundle: Bundle, heads: [Head]) -> Bool {
  bundle.levels.size == bundle.rails.size
    and every k, r in bundle.rails { r < heads.size and bundle.levels[k] >= heads[r].top }
}

fn skirt_of(rails: [Packed], heads: [Head], held: [Size], from: Int, to: Int) -> Skirt {
  require heads.size == rails.size
  claim every i in held {
    i < rails.size and result.covers(rails[i].cells, heads[i].top, from, to)
  }

  var first = from, end = to
  for i in held {
    (first, end) = (min(first, rails[i].first), max(end, rails[i].end()))
  }

  var skirt = Skirt(first, end)
  for i in held {
    if rails[i].first < from or rails[i].end() > to {
      skirt.add(rails[i].unpack(), heads[i].top, from, to)
    }
  }

  skirt
}

// The cells of a rail that aren't far below its top. `level` is its crown's average depth, and
// `shape` says how the crown differs from that.
data Head { first: Int, end: Int, top: Int, level: Int, shape: likeness.Shape }

// The crown is described by its average depth in strips of this many cells.
const strip_cells = 16

fn Head.new(rail: Profile) -> Head {
  top = Int(rail.heights.max() else panic("a profile has cells"))
  first = rail.heights.find_where(z => top - z < far) else panic("the top isn't far")
  last = rail.heights.find_last_where(z => top - z < far) else panic("the top isn't far")

  width = likeness.features * strip_cells
  crown = depths_of(rail, top, -width / 2, width)
  level = crown.sum(depth => Int(depth)) / width
  var shape = [F32(0); likeness.features]
  for i in 0..shape.size {
    shape[i] = F32(crown.chunk(i, strip_cells).sum(depth => Int(depth)) - level * strip_cells)
  }

  Head { first: rail.first + first, end: rail.first + last + 1, top, level, shape }
}

// Returns how far the cells from `first` on are below `level`, which is at or above the top.
simd fn depths_of(rail: Profile, level: Int, first: Int, size: Size) -> List<Depth> {
  claim result.size == size
  claim every c, depth in result { depth == depth_at(rail, level, first + c) }

  var depths = List.filled(size, Depth(far))
  (from, to) = (max(first, rail.first), min(first + size, rail.end()))
  if from >= to { return depths }
  (heights, top) = (rail.heights[from - rail.first..to - rail.first], i32(level))
  edit shared = depths[from - first..to - first]
  for i, height in heights { shared[i] = u16(min(top - height, i32(far))) }
  depths
}

// Any slopes give the same answers, so a sample of the rails will do.
const slope_samples = 100

fn average_slopes(rails: Size, size: Size, depths: fn(Int) -> List<Depth>) -> List<Slope> {
  claim result.size == size

  samples = min(rails, slope_samples)
  var totals = List.filled(size, 0)
  for sample in 0..samples {
    for cell, depth in depths(sample * rails / samples) { totals[cell] += depth }
  }

  var slopes = List<Slope>()
  for block in totals.chunks(block_cells) {
    least = block.min() else panic("a block has cells")
    for total in block { slopes.push(u16(min((total - least) / samples, max_slope))) }
  }

  slopes
}

simd fn Bundle.new(
  take members: List<Size>,
  take levels: List<Int>,
  rails: [Packed],
  first: Int,
  slopes: [Slope],
) -> Bundle {
  require members.size <= lane_count, levels.size == members.size, slopes.size % block_cells == 0
  claim result.rails == members, result.levels == levels
  claim result.holds(rails, first), result.is_bounded(slopes)

  columns = List.filled_by(
    members.size,
    k => depths_of(rails[members[k]].unpack(), levels[k], first, slopes.size),
  )
  depths = side_by_side(columns, slopes.size)

  var least = List<Level>()
  var most = List<Level>()
  var excess = List.filled(slopes.size, [u8(0); lane_count])
  for block in 0..slopes.size / block_cells {
    invariant least.size == block, most.size == block, excess.size == slopes.size

    at = block * block_cells
    (low, high) = extremes(depths, slopes, at)
    least.push(low)
    most.push(high)
    for cell in at..at + block_cells {
      invariant every c in 0..cell {
        is_row_bounded(
          depths[c],
          slopes[c],
          least[c / block_cells],
          most[c / block_cells],
          excess[c],
        )
      }

      excess[cell] = bytes_by(k => u8(min(depths[cell][k] - slopes[cell] - low, 255)))
    }
  }

  Bundle { rails: members, levels, depths, least, most, excess }
}

// Gives each column a lane, with max_slope added.
inline fn side_by_side(columns: [List<Depth>], size: Size) -> List<Levels> {
  require columns.size <= lane_count
  proved require every column in columns { column.size == size }
  claim result.size == size
  claim every k, column in columns {
    every c, row in result { row[k] == column[c] + max_slope }
  }

  var depths = List.filled(size, [Level(0); lane_count])
  for k in 0..lane_count {
    column = columns[min(k, columns.size - 1)]
    for cell, depth in column { depths[cell][k] = depth + max_slope }
  }

  depths
}

// The least and the greatest depth in the block that starts at `at`, once the slope is taken off.
inline fn extremes(depths: [Levels], slopes: [Slope], at: Size) -> (u16, u16) {
  require at + block_cells <= depths.size, slopes.size == depths.size
  claim every c in at..at + block_cells {
    every k in 0..lane_count { result.0 <= depths[c][k] - slopes[c] <= result.1 }
  }

  var low = u16.max_value(), high: u16 = 0
  for cell in at..at + block_cells {
    level = words_by(k => depths[cell][k] - slopes[cell])
    (low, high) = (min(low, lanes.smallest_word(level)), max(high, lanes.largest_word(level)))
  }

  (low, high)
}
