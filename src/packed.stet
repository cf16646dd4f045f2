// A profile as a survey keeps it: only the cells that matter, in less than a byte each.
part packed_proof

import masks
import ./lengths { max_coordinate }
import ./outline { Part, Point }
import ./profile { Height, Profile, cell_at }

// The cells are in *runs*. A run's first word has its least rise from one cell to the next, and how
// many bits it takes to say how far any of its rises is above that. Then there's a word for each of
// those bits, which has that bit of every cell. The first cell rises from `start`.
pub type Packed {
  pub readonly first: Int,
  pub readonly size: Size,
  start: Height,
  words: Frozen<List<u32>>,
  pub readonly cells: ProofOnly<Profile>,  // what was packed
  run_starts: ProofOnly<List<Int>>,        // where each run's words start, and the last one's end
}
  claim @cells.first == @first, @cells.heights.size == @size
  claim @size == 0 or @start == @cells.heights[0]
  claim holds_runs(@words, @run_starts, @cells.heights, @size.ceil_div(run_cells))

const run_cells = 32
const max_rise = 2 * max_coordinate
const width_bits = 5

// The cells from..to.
pub data Span { from: Int, to: Int }

// Whether it has every cell that's within `reach` of the rail.
pub spec fn Span.surrounds(self, rail: Profile, reach: Int) -> Bool {
  @from <= rail.first - reach and rail.first + rail.heights.size + reach <= @to
}

pub fn Packed.end(self) -> Int { @first + @size }

pub fn Packed.new(whole: Profile) -> Packed {
  claim result.cells == whole

  pack(whole.first, whole.heights)
}

// Resamples the cells of an outline that are in `span`, which it has to reach.
pub fn resample(part: Part, points: [Point], span: Span) -> Packed {
  require points.size > 0, span.from < span.to

  // In the span, it has just the cells that the whole outline has, at the same heights.
  claim every cell in span.from..span.to { result.cells.follows(part, points, cell) }
  claim span.from <= result.first, result.first + result.size <= span.to

  // A line with both ends beyond the same side of the span can't change a cell in it.
  var start = 0, last = points.size - 1
  while start < last and span.misses(points[start], points[start + 1]) {
    // All that has been dropped so far is beyond one side of the span.
    invariant 0 <= start <= last, is_beyond(span, points, 0, start)

    start += 1
  }

  while start < last and span.misses(points[last - 1], points[last]) { last -= 1 }

  whole = profile.resample(part, points[start..last + 1])
  prove every cell in span.from..span.to { whole.follows(part, points, cell) } by {
    ends_dont_matter(part, points, span, start, last, cell)
  }

  (from, to) = (max(span.from, whole.first), min(span.to, whole.end()))
  kept = pack(from, whole.heights[from - whole.first..to - whole.first])

  kept
}

inline fn Span.misses(self, a: Point, b: Point) -> Bool {
  cell_at(max(a.y, b.y)) < @from or cell_at(min(a.y, b.y)) >= @to
}

simd fn pack(first: Int, heights: [Height]) -> Packed {
  claim result.cells.first == first, result.cells.heights == heights

  var rises = List.filled(heights.size.round_up(run_cells), i32(0))
  for i in 1..heights.size { rises[i] = heights[i] - heights[i - 1] }

  var words = List<u32>()
  spec var run_starts: List<Int> = [0]
  words.reserve(rises.size)
  for i in 0..rises.size / run_cells {
    invariant holds_runs(words, run_starts, heights, i), run_starts[i] == words.size

    pack_run(rises.chunk(i, run_cells), edit words)
    spec run_starts = run_starts + [words.size]
  }

  // The copy has no room to spare.
  Packed {
    first,
    size: heights.size,
    start: heights.first() else 0,
    words: Frozen.of(copy words[..]),
    cells: proof_only(Profile { first, heights }),
    run_starts: proof_only(run_starts),
  }
}

inline fn pack_run(run: [i32], edit words: List<u32>) {
  require run.size == run_cells
  claim words.size > old words.size, words[..old words.size] == old words
  claim every k in 0..run_cells { holds_rise(words[old words.size..], k, run[k]) }

  var least = i32.max_value(), most = i32.min_value()
  for k in 0..run_cells {
    invariant every j in 0..k { least <= run[j] <= most }

    (least, most) = (min(least, run[k]), max(most, run[k]))
  }

  width = (most - least).bit_width()
  head = u32(((Int(least) + max_rise) << width_bits) + width)
  words.push(head)
  spec at = words.size
  for bit in 0..width {
    invariant words.size == at + bit, words[..at] == old words + [head]
    invariant every b in 0..bit {
      every k in 0..run_cells {
        has_bit32(words[at + b], k) == has_bit32(u32(run[k] - least), b)
      }
    }

    words.push(bit_plane(run, least, bit))
  }

  prove every k in 0..run_cells { spells(words[at..], k, run[k] - least) } by {
    no_bits_above_width(run[k] - least, most - least)
  }
}

// Returns one bit of each rise's excess over `least`.
inline fn bit_plane(run: [i32], least: i32, bit: Size) -> u32 {
  require run.size == run_cells, bit < 31
  proved require every rise in run { 0 <= rise - least <= i32.max_value() }
  claim every k in 0..run_cells { has_bit32(result, k) == has_bit32(u32(run[k] - least), bit) }

  mask = i32(1 << bit)

  masks.bitmask_x32(k => ((run[k] - least) & mask) != 0)
}

pub simd fn Packed.unpack(self) -> Profile {
  // Every cell comes back as it was packed.
  claim result == @cells

  var heights = List.filled(@size, Height(0)), height: i32 = @start, at = 0
  for i in 0..@size.ceil_div(run_cells) {
    invariant at == @run_starts[i], heights.size == @size
    invariant is_unpacked(heights, height, @cells.heights, min(i * run_cells, @size))

    (least, width) = (Int(@words[at] >> width_bits) - max_rise, Int(@words[at] % (1 << width_bits)))
    above_least = from_planes(@words[at + 1..at + 1 + width])
    prove every k in 0..run_cells {
      least + above_least[k] == rise_to(@cells.heights, i * run_cells + k)
    } by {
      rise = rise_to(@cells.heights, i * run_cells + k)
      one_spelling(@words[at + 1..at + 1 + width], k, above_least[k], rise - least)
    }

    for k, edit cell in heights.chunk_up_to(i, run_cells) {
      invariant is_unpacked(heights, height, @cells.heights, i * run_cells + k)

      cell = Height(height + least + above_least[k])
      height = cell
    }

    at += 1 + width
  }

  Profile { first: @first, heights }
}

inline fn from_planes(planes: [u32]) -> [u32; run_cells] {
  claim every k in 0..run_cells { spells(planes, k, result[k]) }

  var numbers = [u32(0); run_cells]
  for bit, word in planes {
    value = u32(1 << bit)
    for k in 0..run_cells {
      numbers[k] |= if ((word >> k) & 1) == 1 { value } else { 0 }
    }
  }

  numbers
}

test "any profile unpacks as it was" (first: i16, heights: List<Height>) {
  expect Packed(Profile { first, heights }).unpack() == Profile { first, heights }
}

test "so do rises of every size, over several runs" {
  top = min((1 << each(0..22)) - 1, 2_000_000) - 1_000_000
  heights =
    List.filled_by(each(31, 32, 33, 70), i => Height(if i % 3 == 0 { top } else { -1_000_000 }))
  expect Packed(Profile { first: 0, heights }).unpack() == Profile { first: 0, heights }
}

type Near = Int where -900 <= it <= 900

test "a span has the cells that the whole outline gives it" (
  before: [(Near, i16)],
  after: [(Near, i16)],
  part: Part,
) {
  points = (before.list() + [(0, 0)] + after).map(((y, z)) => Point { y, z })
  (whole, some_cells) =
    (profile.resample(part, points), resample(part, points, Span { from: -2, to: 3 }).unpack())
  for cell in -9..=9 {
    expected = if -2 <= cell < 3 { whole.heights.get(cell - whole.first) } else { none }
    expect some_cells.heights.get(cell - some_cells.first) == expected
  }
}
