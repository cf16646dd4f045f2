import random
import tasks

test "columns are found by name, and dropped points are left out" {
  text = "\u{feff}z_mm, note, y_mm\r\n0.25,a, -1\r\nNaN,b,0\r\n,c,0.5\r\n\r\n-0.0004,d,1\r\n"
  expect parse(text) == [Point { y: -1000, z: 250 }, Point { y: 1000, z: 0 }]
}

test "a mistake is reported with its line" {
  expect parse("") fails BadLine { line: 1, .. }
  expect parse("x,y\n1,2\n") fails BadLine { line: 1, .. }
  expect parse("y_mm,z_mm\n1,2\n3,four\n") fails BadLine { line: 3, .. }
  expect parse("y_mm,z_mm\n1,2\n3\n") fails BadLine { line: 3, .. }
  expect parse("y_mm,z_mm\n1,9999\n") fails BadLine { line: 2, .. }
}

test "written points read back" (points: List<Point>) {
  rows = points.map(p => "{lengths.in_millimeters(p.y)},{lengths.in_millimeters(p.z)}\n")
  expect parse("y_mm,z_mm\n" + rows.join("")) == points
}

test "a damaged file is read or refused, without a panic" (position: u16, new_byte: u8?) {
  var input = copy "y_mm,z_mm\n-1.5,\"2e-1\"\nnan,\n3,0.12345\n".bytes
  index = Int(position) % input.size
  if new_byte is some(byte) { input[index] = byte } else { input.truncate(index) }
  _ = tasks.isolated(
    limits: tasks.Limits { cpu: :total(1s), memory: 1 << 28 },
    () => parse(input.utf8_lossy()).size catch BadLine(_) { 0 },
  )
}

fn any_cell(edit rng: random.Rng) -> Text {
  if rng.chance(0.05) {
    odd = ["", "NaN", " 1 ", "+1", "1.", ".5", "-", "1e2", "1000.0004", "1000.0006", "00012", "-0"]
    return odd[rng.below(odd.size)]
  }

  sign = if rng.chance(0.5) { "-" } else { "" }
  places = List
    .filled_by([3, rng.below(12)][rng.below(2)], _ => ["0", "0", "5", "4", "9"][rng.below(5)])
    .join("")
  "{sign}{rng.below([10, 1000][rng.below(2)])}{if places.is_empty() { "" } else { "." }}{places}"
}

fn any_file(edit rng: random.Rng) -> Text {
  ending = ["\n", "\r\n"][rng.below(2)]
  rows = List.filled_by(rng.below(12), _ => "{any_cell(edit rng)},{any_cell(edit rng)}")
  (["y_mm,z_mm"] + rows).join(ending) + ending.repeat(rng.below(3))
}

test "the quick reader agrees with the CSV reader, and only gives up on a mistake" (seed: u32) {
  var rng = random.new(seed)
  text = any_file(edit rng)
  expect parse_simple(text) == (parse_any(text) catch BadLine(_) { none })
}

test "if it reads a damaged file, so does the CSV reader" (seed: u32) {
  var rng = random.new(seed), bytes = any_file(edit rng).into_bytes()
  for _ in 0..=rng.below(2) {
    stray = ["\"", ",", "\r", "\n", " ", "\t", "\0", "\u{feff}", "é", ".", "-", "7"][rng.below(12)]
    at = rng.below(bytes.size + 1)
    bytes.replace_range(at, min(at + rng.below(2), bytes.size), copy stray.bytes)
  }

  text = bytes.utf8_lossy()
  if parse_simple(text) is some(points) { expect points == parse_any(text) }
}
