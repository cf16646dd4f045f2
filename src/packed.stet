// A profile as a survey keeps it: only the cells that matter, in about a byte each.
import ./outline { Part, Point }
import ./profile { Height, Profile, cell_at }

// Each cell is a byte that says how far it is above the one before, or else `escape` and its
// height.
pub type Packed { pub readonly first: Int, pub readonly size: Size, bytes: Frozen<List<u8>> }

const escape: u8 = 128

// The cells from..to.
pub data Span { from: Int, to: Int }

pub fn Packed.end(self) -> Int { @first + @size }

pub fn Packed.new(whole: Profile) -> Packed { pack(whole.first, whole.heights) }

// Resamples the cells of an outline that are in `span`, which it has to reach.
pub fn resample(part: Part, points: [Point], span: Span) -> Packed {
  require points.size > 0

  // A line with both ends beyond the same side of the span can't change a cell in it.
  var start = 0, last = points.size - 1
  while start < last and span.misses(points[start], points[start + 1]) { start += 1 }
  while start < last and span.misses(points[last - 1], points[last]) { last -= 1 }

  whole = profile.resample(part, points[start..last + 1])
  (from, to) = (max(span.from, whole.first), min(span.to, whole.end()))
  pack(from, whole.heights[from - whole.first..to - whole.first])
}

inline fn Span.misses(self, a: Point, b: Point) -> Bool {
  cell_at(max(a.y, b.y)) < @from or cell_at(min(a.y, b.y)) >= @to
}

simd fn pack(first: Int, heights: [Height]) -> Packed {
  var escapes = 1
  for i in 1..heights.size { escapes += Int(not is_small(heights[i] - heights[i - 1])) }

  var bytes = List.filled(heights.size + 4 * escapes, escape), at = 0
  for i, height in heights {
    if i > 0 and is_small(height - heights[i - 1]) {
      bytes[at] = u8.wrap(height - heights[i - 1])
      at += 1
    } else {
      bytes.store_le32(at + 1, u32.wrap(height))
      at += 5
    }
  }

  Packed { first, size: heights.size, bytes: Frozen.of(bytes) }
}

inline fn is_small(rise: i32) -> Bool { (-128 < rise) & (rise < 128) }

pub fn Packed.unpack(self) -> Profile {
  var heights = List.filled(@size, Height(0)), height = 0, at = 0
  for edit cell in heights {
    if @bytes[at] != escape {
      height += i8.wrap(@bytes[at])
      at += 1
    } else {
      height = i32.wrap(@bytes.load_le32(at + 1))
      at += 5
    }

    cell = Height(height)
  }

  Profile { first: @first, heights }
}

test "any profile unpacks as it was" (first: i16, heights: List<Height>) {
  expect Packed(Profile { first, heights }).unpack() == Profile { first, heights }
}

test "so do rises on both sides of what fits a byte" {
  whole = Profile { first: 0, heights: [0, 127, 0, 128, 0, -129, 0, 1_000_000, -1_000_000] }
  expect Packed(whole).unpack() == whole
}

type Near = Int where -900 <= it <= 900

test "a span has the cells that the whole outline gives it" (
  before: [(Near, i16)],
  after: [(Near, i16)],
  part: Part,
) {
  points = (before.list() + [(0, 0)] + after).map(((y, z)) => Point { y, z })
  (whole, some_cells) =
    (profile.resample(part, points), resample(part, points, Span { from: -2, to: 3 }).unpack())
  for cell in -9..=9 {
    expected = if -2 <= cell < 3 { whole.heights.get(cell - whole.first) } else { none }
    expect some_cells.heights.get(cell - some_cells.first) == expected
  }
}
