// A profile as a survey keeps it: only the cells that matter, in less than a byte each.
import masks
import ./lengths { max_coordinate }
import ./outline { Part, Point }
import ./profile { Height, Profile, cell_at }

// The cells are in *runs*. A run's first word has its least rise from one cell to the next, and how
// many bits it takes to say how far any of its rises is above that. Then there's a word for each of
// those bits, which has that bit of every cell. The first cell rises from `start`.
pub type Packed {
  pub readonly first: Int,
  pub readonly size: Size,
  start: Height,
  words: Frozen<List<u32>>,
}

const run_cells = 32
const max_rise = 2 * max_coordinate
const width_bits = 5

// The cells from..to.
pub data Span { from: Int, to: Int }

pub fn Packed.end(self) -> Int { @first + @size }

pub fn Packed.new(whole: Profile) -> Packed { pack(whole.first, whole.heights) }

// Resamples the cells of an outline that are in `span`, which it has to reach.
pub fn resample(part: Part, points: [Point], span: Span) -> Packed {
  require points.size > 0

  // A line with both ends beyond the same side of the span can't change a cell in it.
  var start = 0, last = points.size - 1
  while start < last and span.misses(points[start], points[start + 1]) { start += 1 }
  while start < last and span.misses(points[last - 1], points[last]) { last -= 1 }

  whole = profile.resample(part, points[start..last + 1])
  (from, to) = (max(span.from, whole.first), min(span.to, whole.end()))
  pack(from, whole.heights[from - whole.first..to - whole.first])
}

inline fn Span.misses(self, a: Point, b: Point) -> Bool {
  cell_at(max(a.y, b.y)) < @from or cell_at(min(a.y, b.y)) >= @to
}

simd fn pack(first: Int, heights: [Height]) -> Packed {
  var rises = List.filled(heights.size.round_up(run_cells), i32(0))
  for i in 1..heights.size { rises[i] = heights[i] - heights[i - 1] }

  var words = List<u32>()
  words.reserve(rises.size)
  for i in 0..rises.size / run_cells {
    run = rises.chunk(i, run_cells)
    var least = i32.max_value(), most = i32.min_value()
    for k in 0..run_cells { (least, most) = (min(least, run[k]), max(most, run[k])) }

    width = (most - least).bit_width()
    words.push(u32(((Int(least) + max_rise) << width_bits) | width))
    for bit in 0..width {
      mask = i32(1 << bit)
      words.push(masks.bitmask_x32(k => ((run[k] - least) & mask) != 0))
    }
  }

  // The copy has no room to spare.
  Packed {
    first,
    size: heights.size,
    start: heights.first() else 0,
    words: Frozen.of(copy words[..]),
  }
}

pub simd fn Packed.unpack(self) -> Profile {
  var heights = List.filled(@size, Height(0)), height: i32 = @start, at = 0
  for i in 0..@size.ceil_div(run_cells) {
    (least, width) = (Int(@words[at] >> width_bits) - max_rise, Int(@words[at] % (1 << width_bits)))
    var above_least = [u32(0); run_cells]
    for bit, word in @words[at + 1..at + 1 + width] {
      value = u32(1 << bit)
      for k in 0..run_cells {
        above_least[k] |= if ((word >> k) & 1) == 1 { value } else { 0 }
      }
    }

    for k, edit cell in heights.chunk_up_to(i, run_cells) {
      cell = Height(height + least + above_least[k])
      height = cell
    }

    at += 1 + width
  }

  Profile { first: @first, heights }
}

test "any profile unpacks as it was" (first: i16, heights: List<Height>) {
  expect Packed(Profile { first, heights }).unpack() == Profile { first, heights }
}

test "so do rises of every size, over several runs" {
  top = min((1 << each(0..22)) - 1, 2_000_000) - 1_000_000
  heights =
    List.filled_by(each(31, 32, 33, 70), i => Height(if i % 3 == 0 { top } else { -1_000_000 }))
  expect Packed(Profile { first: 0, heights }).unpack() == Profile { first: 0, heights }
}

type Near = Int where -900 <= it <= 900

test "a span has the cells that the whole outline gives it" (
  before: [(Near, i16)],
  after: [(Near, i16)],
  part: Part,
) {
  points = (before.list() + [(0, 0)] + after).map(((y, z)) => Point { y, z })
  (whole, some_cells) =
    (profile.resample(part, points), resample(part, points, Span { from: -2, to: 3 }).unpack())
  for cell in -9..=9 {
    expected = if -2 <= cell < 3 { whole.heights.get(cell - whole.first) } else { none }
    expect some_cells.heights.get(cell - some_cells.first) == expected
  }
}
