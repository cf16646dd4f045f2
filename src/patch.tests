import random
import ./shapes { cells_in }

// Each lane is a few runs of cells, or for some a scatter. The list has stale groups around them.
fn random_patch(edit rng: random.Rng, from: Size, to: Size) -> Patch {
  var groups = List.filled(to + 2, [full_group; lane_count])
  for k in 0..lane_count {
    var is_in = rng.chance(0.5)
    odds = [2, 9, 200][k % 3]
    for g in from..to {
      groups[g][k] = 0
      for bit in 0..group_cells {
        if rng.below(odds) == 0 { is_in = not is_in }
        if is_in { groups[g][k] |= u8(1) << bit }
      }
    }

    groups[from + rng.below(to - from)][k] |= u8(1) << rng.below(group_cells)
  }

  Patch { from, to, groups }
}

test "counts and breaks agree with a list" (seed: u32) {
  var rng = random.new(seed)
  from = rng.below(9)
  patch = random_patch(edit rng, from, from + [1, 2, 7, 50, 51, 110][rng.below(6)])
  at_least = u16(rng.below(5))
  var widest = [at_least; lane_count]
  patch.widen_to_breaks(edit widest)
  count = patch.count()
  for k in 0..lane_count {
    cells = cells_in(patch, k)
    var expected = Int(at_least)
    for i in 1..cells.size { expected = max(expected, cells[i] - cells[i - 1] - 1) }
    expect (Int(widest[k]), Int(count[k])) == (expected, cells.size)
  }
}

test "adding moved patches agrees with a list" (seed: u32) {
  var rng = random.new(seed), whole = Patch(16)
  part = random_patch(edit rng, 2, 7)
  (a, b) = (rng.below(40), rng.below(40))
  whole.add(part, rng.below(40))
  whole.clear()
  whole.add(part, a)
  whole.add(part, b)
  for k in 0..lane_count {
    expect Set.of(cells_in(whole, k)) == Set.of(cells_in(part, k).flat_map(n => [n + a, n + b]))
  }
}

fn places(cells: [Int]) -> Places {
  Places { group: bytes_by(k => u8(cells[k] / 5)), bit: bytes_by(k => u8(cells[k] % 5)) }
}

test "a move is a leap if it passes enough cells in a row that are in neither patch" (seed: u32) {
  var rng = random.new(seed), way = random_patch(edit rng, 0, 9)
  clear = u16([1, 1, 2, 3, 4, 5, 6, 20][rng.below(8)])
  (before, after) = (random_patch(edit rng, 1, 6), random_patch(edit rng, 3 + rng.below(5), 9))
  last = List.filled_by(lane_count, k => rng.choice(cells_in(before, k)) else panic("it has one"))
  now = List.filled_by(lane_count, k => rng.choice(cells_in(after, k)) else panic("it has one"))
  found = leaps(before, places(last), after, places(now), clear, edit way)
  for k in 0..lane_count {
    (low, high) = (min(last[k], now[k]), max(last[k], now[k]))
    touched =
      (cells_in(before, k) + cells_in(after, k)).filter(cell => low <= cell <= high).sorted()
    is_leap =
      touched.any(cell => cell < high and not touched.any(next => cell < next <= cell + clear))
    expect found[k] == if is_leap { high - low } else { 0 }
  }
}
