// Why a profile unpacks as it was, and cropping it changes no cell that's kept. None of this is in
// the built program.
part of packed

spec fn rise_to(heights: [Height], i: Int) -> Int {
  if 1 <= i < heights.size { heights[i] - heights[i - 1] } else { 0 }
}

// Whether the planes' kth bits are the bits of `number`.
spec fn spells(planes: [u32], k: Int, number: Int) -> Bool {
  0 <= number <= u32.max_value() and every bit in 0..32 {
    has_bit32(u32(number), bit) == (bit < planes.size and has_bit32(planes[bit], k))
  }
}

// Whether one run's words give its kth cell this rise.
spec fn holds_rise(run: [u32], k: Int, rise: Int) -> Bool {
  run.size > 0
    and run.size == 1 + run[0] % (1 << width_bits)
    and spells(run[1..], k, rise + max_rise - run[0] / (1 << width_bits))
}

spec fn holds_runs(words: [u32], starts: [Int], heights: [Height], runs: Int) -> Bool {
  runs >= 0
    and starts.size == runs + 1
    and starts[0] == 0
    and (every start in starts { 0 <= start <= words.size })
    and every i in 0..runs {
      starts[i] < starts[i + 1] and holds_run(words[starts[i]..starts[i + 1]], heights, i)
    }
}

spec fn holds_run(run: [u32], heights: [Height], i: Int) -> Bool {
  every k in 0..run_cells { holds_rise(run, k, rise_to(heights, i * run_cells + k)) }
}

// Whether the first `done` cells are right, and `height` is what the next one rises from.
spec fn is_unpacked(heights: [Height], height: Int, cells: [Height], done: Int) -> Bool {
  0 <= done <= cells.size
    and heights.size == cells.size
    and (every i in 0..done { heights[i] == cells[i] })
    and (cells.size == 0 or height == cells[max(done - 1, 0)])
}

proof fn one_spelling(planes: [u32], k: Int, a: Int, b: Int) {
  require spells(planes, k, a), spells(planes, k, b)
  claim a == b
}

proof fn no_bits_above_width(number: i32, most: i32) {
  require 0 <= number <= most
  claim every bit in 0..32 { bit < most.bit_width() or not has_bit32(u32(number), bit) }
}

// Whether the points from..=to are all on one side of the span, unless there's only one.
spec fn is_beyond(span: Span, points: [Point], from: Int, to: Int) -> Bool {
  require 0 <= from <= to < points.size

  from == to
    or (every i in from..to + 1 { cell_at(points[i].y) < span.from })
    or (every i in from..to + 1 { cell_at(points[i].y) >= span.to })
}

proof fn ends_dont_matter(
  part: Part,
  points: [Point],
  span: Span,
  start: Int,
  last: Int,
  cell: Int,
) {
  require 0 <= start <= last < points.size, span.from <= cell < span.to
  require is_beyond(span, points, 0, start), is_beyond(span, points, last, points.size - 1)

  spec kept = points[start..last + 1]
  claim profile.reaches(kept, cell) == profile.reaches(points, cell)
  claim every height in -max_coordinate..max_coordinate + 1 {
    profile.clears(part, kept, cell, height) == profile.clears(part, points, cell, height)
  }
}
