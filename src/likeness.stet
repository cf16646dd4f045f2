// Sorts things into groups of much the same shape. Only speed depends on how well it does.
pub const features = 16
pub type Shape = [F32; features]

// Returns each of `items`, which are positions in `shapes`, in one group. All of the groups have
// `size` items, except that one may have fewer.
pub fn groups(take items: List<Size>, shapes: [Shape], size: Size) -> List<List<Size>> {
  require size > 0
  claim every item: Size { times_in(result, item) == items.count_of(item) }
  claim every group in result {
    group.size <= size and every item in group { items.has(item) }
  }

  var pending: List<List<Size>> = [items], finished = List<List<Size>>()
  while pending.pop() is some(part) {
    invariant every item: Size {
      times_in(pending, item) + times_in(finished, item) == (old items).count_of(item)
    }

    invariant every group in finished { group.size <= size }

    if part.size <= size {
      finished.push(part)
      continue
    }

    ranked = along_main_axis(part, shapes)
    cut = best_cut(ranked.map(each => each.0), size)
    in_order = ranked.map(each => each.1)
    pending.push(in_order[cut..])
    pending.push(in_order[..cut])
  }

  prove every group in finished {
    every item in group { (old items).has(item) }
  } by {
    members_are_counted(finished, group, item)
  }

  finished
}

proof fn members_are_counted(groups: [List<Size>], group: List<Size>, item: Size) {
  require groups.has(group), group.has(item)
  claim times_in(groups, item) > 0
}

pub spec fn times_in(groups: [List<Size>], item: Size) -> Int {
  groups.sum(group => group.count_of(item))
}

// Returns the items in order along the direction in which they differ most, each with its distance
// from their mean. Power iteration finds that direction.
simd fn along_main_axis(items: [Size], shapes: [Shape]) -> List<(Int, Size)> {
  claim every item: Size {
    result.map(each => each.1).count_of(item) == items.count_of(item)
  }

  var mean = [F32(0); features]
  for item in items {
    for f in 0..features { mean[f] += shapes[item][f] / F32(items.size) }
  }

  var axis = difference(shapes[items[0]], mean)
  for _ in 0..3 {
    var pull = [F32(0); features]
    for item in items {
      offset = difference(shapes[item], mean)
      along = dot(offset, axis)
      for f in 0..features { pull[f] += along * offset[f] }
    }

    axis = unit(pull)
  }

  var ranked = items.map(item => {
    (dot(difference(shapes[item], mean), axis).to_int_clamped(-1 << 30, 1 << 30), item)
  })

  ranked.sort_by_int(each => each.0)
  ranked
}

// Returns the multiple of `size` at which a cut leaves the two sides most alike within themselves.
// It leaves each side about an eighth at least, so that the work stays near n log n.
fn best_cut(distances: [Int], size: Size) -> Size {
  count = distances.size
  var best = size, best_score = -1.0, below = 0
  for cut in size..count by size {
    below += distances[cut - size..cut].sum()
    score = F64(below) * F64(below) / (F64(cut) * F64(count - cut))
    is_fair = min(cut, count - cut) + size > count / 8
    if is_fair and score > best_score { (best, best_score) = (cut, score) }
  }

  best
}

inline fn difference(a: Shape, b: Shape) -> Shape {
  var offset = a
  for f in 0..features { offset[f] -= b[f] }
  offset
}

inline fn dot(a: Shape, b: Shape) -> F32 {
  var total = F32(0)
  for f in 0..features { total += a[f] * b[f] }
  total
}

// Scales a direction so that its largest feature is at most 1.
fn unit(take direction: Shape) -> Shape {
  var largest = F32(1)
  for feature in direction { largest = max(largest, feature.abs()) }
  for edit feature in direction { feature /= largest }
  direction
}

test "every item is in one group, and only one group is short" (levels: List<i16>, size: u8) {
  items = List.filled_by(levels.size, i => Size(i))
  found = groups(items, levels.map(level => [F32(level); features]), 1 + size % 5)
  expect found.flatten().sorted() == items
  expect found.count(group => group.size != 1 + size % 5) <= 1
}

test "like goes with like" {
  shapes = [9, 0, 5, 1, 9, 4].map(level => [F32(level * 100); features])
  found = groups([0, 1, 2, 3, 4, 5], shapes, 2).map(group => group.sorted())
  expect found.sorted() == [[0, 4], [1, 3], [2, 5]]
}
