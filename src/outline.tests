import tasks

test "columns are found by name, and dropped points are left out" {
  text = "\u{feff}z_mm, note, y_mm\r\n0.25,a, -1\r\nNaN,b,0\r\n,c,0.5\r\n\r\n-0.0004,d,1\r\n"
  expect parse(text) == [Point { y: -1000, z: 250 }, Point { y: 1000, z: 0 }]
}

test "a mistake is reported with its line" {
  expect parse("") fails BadLine { line: 1, .. }
  expect parse("x,y\n1,2\n") fails BadLine { line: 1, .. }
  expect parse("y_mm,z_mm\n1,2\n3,four\n") fails BadLine { line: 3, .. }
  expect parse("y_mm,z_mm\n1,2\n3\n") fails BadLine { line: 3, .. }
  expect parse("y_mm,z_mm\n1,9999\n") fails BadLine { line: 2, .. }
}

test "written points read back" (points: List<Point>) {
  rows = points.map(p => "{lengths.in_millimeters(p.y)},{lengths.in_millimeters(p.z)}\n")
  expect parse("y_mm,z_mm\n" + rows.join("")) == points
}

test "a damaged file is read or refused, without a panic" (position: u16, new_byte: u8?) {
  var input = copy "y_mm,z_mm\n-1.5,\"2e-1\"\nnan,\n3,0.12345\n".bytes
  index = Int(position) % input.size
  if new_byte is some(byte) { input[index] = byte } else { input.truncate(index) }
  _ = tasks.isolated(
    limits: tasks.Limits { cpu: :total(1s), memory: 1 << 28 },
    () => parse(input.utf8_lossy()).size catch BadLine(_) { 0 },
  )
}
