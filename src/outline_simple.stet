// Reads the usual file quickly: just the two columns, y first, and no quotes. It gives up on any
// other, and on any mistake, which the CSV reader then finds and describes.
part of outline

fn parse_simple(text: Str) -> List<Point>? {
  bytes = (try text.trim_prefix("\u{feff}").strip_prefix("y_mm,z_mm")).bytes
  var at = try after_line_end(bytes, 0), points = List<Point>()
  points.reserve(bytes.size / 12)
  while at < bytes.size {
    if plain_row(bytes, at) is some((point, next)) {
      points.push(point)
      at = next
    } else {
      at = try read_odd_row(bytes, at, edit points)
    }
  }

  points
}

// Returns where the next line starts, if a line ends at `at`.
inline fn after_line_end(bytes: [u8], at: Size) -> Size? {
  if at >= bytes.size { return at }
  if bytes[at] == '\n' { return at + 1 }
  if bytes[at] == '\r' and bytes.get(at + 1) == '\n' { at + 2 } else { none }
}

// A number is read from a window of this many bytes. That's a sign, four digits, a point, nine
// places and what follows them.
const number_window = 16
const max_whole_digits = 4
const max_places = 9

// Returns a row's point, and where the next row starts.
inline fn plain_row(bytes: [u8], at: Size) -> (Point, Size)? {
  if at + 2 * number_window > bytes.size { return none }
  row = bytes[at..at + 2 * number_window]
  (y, comma) = try plain_number(row[..number_window])
  if row[comma] != ',' { return none }
  (z, size) = try plain_number(row[comma + 1..comma + 1 + number_window])
  (Point { y, z }, try after_line_end(bytes, at + comma + 1 + size))
}

type WindowOffset = Int where 0 <= it < number_window

// Reads a number such as -12.3456 from the start of the window, and returns it and its size.
inline fn plain_number(window: [u8]) -> (Coordinate, WindowOffset)? {
  require window.size == number_window

  // Neighboring rows are laid out alike. So these branches are foreseen, and the processor can
  // start on the next number before it has finished this one.
  bytes = window.load_le64(0)
  if window[0] == '-' {
    if three_places(bytes >> 8, 2) is some(length) { return (-length, 7) }
    if three_places(bytes >> 8, 1) is some(length) { return (-length, 6) }
  } else {
    if three_places(bytes, 2) is some(length) { return (length, 6) }
    if three_places(bytes, 1) is some(length) { return (length, 5) }
  }

  start = Int(window[0] == '-')
  var at = start, whole = 0
  for _ in 0..max_whole_digits {
    if not window[at].is_digit() { break }
    whole = whole * 10 + (window[at] - '0')
    at += 1
  }

  if at == start { return none }
  var length = whole * 1000
  if window[at] == '.' {
    at += 1
    if not window[at].is_digit() { return none }
    for weight in [100, 10, 1] {
      if not window[at].is_digit() { break }
      length += weight * (window[at] - '0')
      at += 1
    }

    if window[at].is_digit() {
      next = window[at]
      var has_more = false
      at += 1
      for _ in 4..max_places {
        if not window[at].is_digit() { break }
        has_more = has_more or window[at] != '0'
        at += 1
      }

      // Which way an exact half goes is left to `lengths`.
      if next == '5' and not has_more { return none }
      length += Int(next >= '5')
    }
  }

  (try Coordinate.of(if start == 1 { -length } else { length }), at)
}

// Reads a number such as 12.345 from the low bytes of a word, if it has that many digits before its
// point, and just three after it.
inline fn three_places(bytes: u64, whole_digits: Int) -> Coordinate? {
  require 1 <= whole_digits <= 2

  // It's padded to three digits, which leaves the byte that ends it at the top.
  digits = (bytes ^ 0x3030_3030_3030_3030) <<% (8 * (3 - whole_digits))
  if u8.wrap(digits >> 24) != ('.' ^ '0') { return none }
  others = ((digits & 0x7f7f_7f7f_7f7f_7f7f) + 0x7676_7676_7676_7676) | digits
  if (others & 0x8080_8080_8080_8080) != 0x8000_0000_8000_0000 { return none }

  firsts: u64 = 0x0000_000f_0000_000f
  halves = (digits & firsts) * 100 + ((digits >> 8) & firsts) * 10 + ((digits >> 16) & firsts)
  Int(u32.wrap(halves)) * 1000 + Int(halves >> 32)
}

// Reads a row that's blank, is near the end, or has a dropout, spaces or some other kind of number.
// Returns where the next one starts.
fn read_odd_row(bytes: [u8], at: Size, edit points: List<Point>) -> Size? {
  end = at + bytes[at..].find_in_or_end(line_ends)
  line = try bytes[at..end].utf8()
  if not line.is_empty() {
    (first, some(second)) = line.cut(',') else return none
    if second.has(',') or line.has('"') { return none }
    (y, z) = (first.trim(), second.trim())
    if not is_dropout(y) and not is_dropout(z) {
      points.push(Point { y: try lengths.parse_coordinate(y), z: try lengths.parse_coordinate(z) })
    }
  }

  after_line_end(bytes, end)
}

const line_ends = ascii_set("\r\n")
