// The rows that `pairs` prints. There are millions, so each is put together from ready-made pieces.
import csv
import ./fitter { Widths }
import ./lengths { in_millimeters }
import ./lists { Listing, Traffic }
import ./pairing { Faults, Fit, Limits }
import ./profile { cell_width }

pub const header = "wheel,rail,traffic,rail_band_mm,wheel_band_mm,jump_mm,split_mm,faults\n"

// Enough for most rows, on average.
pub const usual_row_size = 56

// A piece is copied whole, and the next one then overwrites its padding.
data Piece<n> { bytes: [u8; n], size: u8 }

fn piece<n>(text: Str) -> Piece<n> {
  var bytes = [u8(0); n]
  bytes[..text.size].copy_from(text.bytes)
  Piece { bytes, size: u8(text.size) }
}

const name_room = 32
const length_room = 8
const faults_room = 40
const max_traffic_digits = 20

// No row that's made of pieces takes more than this, with their padding.
const row_room = 2 * name_room + max_traffic_digits + 1 + 4 * length_room + faults_room

data Rail { cell: Piece<name_room>?, traffic: Traffic }

pub type RowWriter {
  names: List<Text>,
  rails: List<Rail>,
  limits: Limits,
  lengths: List<Piece<length_room>>,  // for each width in cells
  endings: List<Piece<faults_room>>,  // for each set of faults
}

// No measure may be wider than `max_width` cells.
pub fn RowWriter.new(rails: [Listing], limits: Limits, max_width: Size) -> RowWriter {
  RowWriter {
    names: rails.map(rail => rail.name),
    rails: rails.map(rail => Rail { cell: name_cell(rail.name), traffic: rail.traffic }),
    limits,
    lengths: List.filled_by(max_width + 1, cells => piece("{in_millimeters(cells * cell_width)},")),
    endings: List.filled_by(8, bits => piece("{faults_cell(Faults.from_bits(u8(bits)))}\n")),
  }
}

const plain_start = ascii_set_where(c => c is 'a'..='z' | 'A'..='Z' | '0'..='9' | '_')
const special = ascii_set_where(c => c < ' ' or c is ',' | ';' | '"' | '\'' | '=' | '@' | '+')

// Returns none for a name that's long, or that the CSV writer might quote or escape. Such a name
// can change how the rest of its row is written too.
fn name_cell(name: Str) -> Piece<name_room>? {
  first = try name.get(0)
  is_plain = (first > 127 or plain_start.has(first)) and name.find_in(special) is none
  if name.size >= name_room or not is_plain { return none }
  if csv_row([name, name]) != "{name},{name}\n" { return none }
  piece("{name},")
}

// Adds a row for the wheel on each rail.
pub simd fn RowWriter.add_rows(
  self,
  name: Str,
  traffic: Traffic,
  widths: [Widths],
  edit out: List<u8>,
) {
  require widths.size == @rails.size

  wheel_cell = name_cell(name)
  var at = out.size
  for r, rail in @rails {
    (some(first), some(second)) = (wheel_cell, rail.cell) else {
      out.truncate(at)
      out.extend(plain_row(name, @names[r], u64(traffic) * rail.traffic, widths[r].fit(), @limits))
      at = out.size
      continue
    }

    if at + row_room > out.size { out.grow_by(32 * row_room, 0) }
    edit row = out[at..at + row_room]
    measured = widths[r]
    var size = put(edit row, 0, first)
    size = put(edit row, size, second)
    size = put_traffic(edit row, size, u64(traffic) * rail.traffic)
    size = put(edit row, size, @lengths[measured.rail_band])
    size = put(edit row, size, @lengths[measured.wheel_band])
    size = put(edit row, size, @lengths[measured.jump])
    size = put(edit row, size, @lengths[measured.split])
    at += put(edit row, size, @endings[measured.fit().faults(@limits).bits()])
  }

  out.truncate(at)
}

// Returns where the next piece goes.
inline fn put<n>(edit row: [u8], at: Size, piece: Piece<n>) -> Size {
  row[at..at + n].copy_from(piece.bytes)
  at + piece.size
}

inline fn put_traffic(edit row: [u8], at: Size, traffic: u64) -> Size {
  if traffic >= 100_000_000 { return put_long_traffic(edit row, at, traffic) }

  digits = eight_digits(u32(traffic))
  leading_zeros = (digits | (1 << 56)).trailing_zeros() / 8
  row.store_le64(at, (digits | ascii_zeros) >> (8 * leading_zeros))
  row[at + 8 - leading_zeros] = ','
  at + 9 - leading_zeros
}

fn put_long_traffic(edit row: [u8], at: Size, traffic: u64) -> Size {
  end = put_traffic(edit row, at, traffic / 100_000_000) - 1
  row.store_le64(end, eight_digits(u32(traffic % 100_000_000)) | ascii_zeros)
  row[end + 8] = ','
  end + 9
}

const ascii_zeros: u64 = 0x3030_3030_3030_3030

// Returns a digit in each byte, with the first in the lowest. Each step halves every group of
// digits at once, and divides by multiplying. No group grows into the next, so nothing wraps.
inline fn eight_digits(number: u32) -> u64 {
  fours = u64(number / 10_000) | (u64(number % 10_000) << 32)
  hundreds = ((fours *% 10_486) >> 20) & 0x7f_0000_007f
  twos = hundreds | ((fours -% hundreds *% 100) <<% 16)
  tens = ((twos *% 103) >> 10) & 0x000f_000f_000f_000f
  tens | ((twos -% tens *% 10) <<% 8)
}

fn plain_row(wheel: Str, rail: Str, traffic: u64, fit: Fit, limits: Limits) -> Text {
  csv_row([
    wheel,
    rail,
    "{traffic}",
    in_millimeters(fit.rail_band),
    in_millimeters(fit.wheel_band),
    in_millimeters(fit.jump),
    in_millimeters(fit.split),
    faults_cell(fit.faults(limits)),
  ])
}

fn faults_cell(faults: Faults) -> Text { faults.names().join(" & ") }

pub fn csv_row(cells: [Text]) -> Text {
  var writer = csv.Writer.for_people(',', line_ending: :lf)
  writer.write_row(cells)
  writer.take_text()
}
