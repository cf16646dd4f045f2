fn members(cells: Cells) -> List<Int> {
  List.filled_by(cells.words.size * 32 + 80, i => cells.first - 40 + i).filter(n => cells.has(n))
}

test "a set across several words" {
  cells = Cells { first: -10, words: [0x8000_0000, 0x1, 0x0, 0x6] }
  expect members(cells) == [21, 22, 87, 88]
  expect cells.widest_break() == 64
  expect Cells(0, 100).lowest() is none
}

test "counts and breaks agree with a list" (first: i16, words: List<u32>) {
  cells = Cells { first, words }
  listed = members(cells)
  var widest = 0
  for i in 1..listed.size { widest = max(widest, listed[i] - listed[i - 1] - 1) }
  expect cells.count() == listed.size
  expect cells.lowest() == listed.first()
  expect cells.widest_break() == widest
}

test "adding a moved set agrees with a list" (words: List<u32>, a: u8, b: u8) {
  part = Cells { first: -7, words }
  var whole = Cells(-7, -7 + words.size * 32 + max(a, b))
  whole.add_all(part, a)
  whole.add_all(part, b)
  expect Set.of(members(whole)) == Set.of(members(part).flat_map(n => [n + a, n + b]))
}

test "trimming keeps every cell" (words: List<u32>, padding: u8) {
  zeros = List.filled(padding % 3, u32(0))
  cells = Cells { first: 5, words: zeros + words + zeros }
  var trimmed = copy cells
  trimmed.trim()
  expect members(trimmed) == members(cells)
}
