// Lowers one wheel onto one rail at one sideways shift. This is for `inspect`, and for the rare
// pairings that lowering.stet can't take.
part contact_outlines

import ./cells { Cells, word_bits }
import ./lengths { Coordinate }
import ./outline { Part, Point }
import ./packed { Span }
import ./profile { Height, Profile, cell_at, cell_width }

// `gap` is the smallest vertical gap, in micrometers, and so how far the wheel drops to settle.
// `cell` is the rail's cell that has it, or on a tie the one nearest the flange.
pub data Contact { gap: Int, cell: Int }

// How near the settled wheel has to be to count as touching, in micrometers.
pub type Tolerance = Int where 0 <= it <= lengths.max_coordinate

// Settles the wheel, moved `shift` cells away from the flange side, so that its cell n is over the
// rail's n + shift. Sets `touching` to the rail's cells that are then within `tolerance` of it.
pub fn settle(
  wheel: Profile,
  rail: Profile,
  shift: Int,
  tolerance: Tolerance,
  edit touching: Cells,
) -> Contact {
  require max(rail.first, wheel.first + shift) < min(rail.end(), wheel.end() + shift)

  // The settled wheel is nowhere below the rail, and rests on it at the reported cell. The last
  // claim covers the first, but its proof needs that one as a step.
  claim every cell in rail.first..rail.end() {
    if is_under(wheel, rail, shift, cell) { gap_at(wheel, rail, shift, cell) >= result.gap }
  }

  claim is_under(wheel, rail, shift, result.cell)
  claim gap_at(wheel, rail, shift, result.cell) == result.gap
  claim is_smallest_gap(wheel, rail, shift, result.gap)

  (from, to) = (max(rail.first, wheel.first + shift), min(rail.end(), wheel.end() + shift))
  above = wheel.heights[from - shift - wheel.first..to - shift - wheel.first]
  below = rail.heights[from - rail.first..to - rail.first]
  gap = smallest_gap(above, below)

  touching.reset(from, to)
  mark_within(above, below, i32(gap + tolerance), edit touching.words)
  touching.trim()

  start = (touching.lowest() else panic("the cell with the smallest gap touches")) - from
  at = find_gap(above, below, gap, start) else panic("a touching cell has the smallest gap")
  Contact { gap, cell: from + at }
}

// Whether the wheel, lowered by `gap`, rests on the rail in some cell and is below it in none.
pub spec fn is_smallest_gap(wheel: Profile, rail: Profile, shift: Int, gap: Int) -> Bool {
  end = rail.first + rail.heights.size
  (any cell in rail.first..end { is_within(wheel, rail, shift, cell, gap) })
    and (every cell in rail.first..end { not is_within(wheel, rail, shift, cell, gap - 1) })
}

// Whether the wheel is over one of the rail's cells, with a gap of at most `limit`.
pub spec fn is_within(wheel: Profile, rail: Profile, shift: Int, cell: Int, limit: Int) -> Bool {
  is_under(wheel, rail, shift, cell) and gap_at(wheel, rail, shift, cell) <= limit
}

spec fn is_under(wheel: Profile, rail: Profile, shift: Int, cell: Int) -> Bool {
  0 <= cell - rail.first < rail.heights.size
    and 0 <= cell - shift - wheel.first < wheel.heights.size
}

spec fn gap_at(wheel: Profile, rail: Profile, shift: Int, cell: Int) -> Int {
  require is_under(wheel, rail, shift, cell)

  wheel.heights[cell - shift - wheel.first] - rail.heights[cell - rail.first]
}

simd fn smallest_gap(above: [Height], below: [Height]) -> i32 {
  require above.size == below.size

  var smallest = i32.max_value()
  for i in 0..above.size { smallest = min(smallest, above[i] - below[i]) }
  smallest
}

// Sets a bit for each gap that's at most `limit`.
simd fn mark_within(above: [Height], below: [Height], limit: i32, edit words: [u32]) {
  require above.size == below.size, words.size == above.size.ceil_div(word_bits)

  full_words = above.size / word_bits
  for i in 0..full_words { words[i] = word_within(above, below, limit, i * word_bits) }

  left = above.size % word_bits
  if left == 0 { return }
  if full_words > 0 {
    // The last few cells are compared along with some before them, whose bits are then dropped.
    last = word_within(above, below, limit, above.size - word_bits)
    words[full_words] = last >> (word_bits - left)
  } else {
    for k in 0..left {
      words[0] |= if above[k] - below[k] <= limit { u32(1) << k } else { 0 }
    }
  }
}

inline fn word_within(above: [Height], below: [Height], limit: i32, at: Size) -> u32 {
  require at + word_bits <= above.size, above.size == below.size

  var word: u32 = 0
  for k in 0..word_bits {
    word |= if above[at + k] - below[at + k] <= limit { u32(1) << k } else { 0 }
  }

  word
}

// Returns the first position from `start` on that has the given gap.
simd fn find_gap(above: [Height], below: [Height], gap: i32, start: Size) -> Int? {
  require above.size == below.size

  for i in start..above.size {
    if above[i] - below[i] == gap { return i }
  }

  none
}
