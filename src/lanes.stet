// One wheel is tried on 64 rails at once, with a vector lane for each rail.

pub const lane_count = 64

pub type Lane = Int where 0 <= it < lane_count
pub type Bytes = [u8; lane_count]
pub type Words = [u16; lane_count]

pub inline fn bytes_by(value: fn(Lane) -> u8) -> Bytes {
  claim every k in 0..lane_count { result[k] == value(k) }

  var row = [u8(0); lane_count]
  for k in 0..lane_count { row[k] = value(k) }
  row
}

pub inline fn words_by(value: fn(Lane) -> u16) -> Words {
  claim every k in 0..lane_count { result[k] == value(k) }

  var row = [u16(0); lane_count]
  for k in 0..lane_count { row[k] = value(k) }
  row
}

pub inline fn any_lane(holds: fn(Lane) -> Bool) -> Bool {
  claim result == any k in 0..lane_count { holds(k) }

  var found: u64 = 0
  for k in 0..lane_count {
    found |= if holds(k) { u64(1) << k } else { 0 }
  }

  found != 0
}

pub inline fn largest(row: Bytes) -> u8 {
  claim row.has(result), every value in row { value <= result }

  var most: u8 = 0
  for k in 0..lane_count { most = max(most, row[k]) }
  most
}

pub inline fn smallest(row: Bytes) -> u8 {
  claim every value in row { result <= value }

  var least = u8.max_value()
  for k in 0..lane_count { least = min(least, row[k]) }
  least
}

pub inline fn largest_word(row: Words) -> u16 {
  claim row.has(result), every value in row { value <= result }

  var most: u16 = 0
  for k in 0..lane_count { most = max(most, row[k]) }
  most
}

pub inline fn smallest_word(row: Words) -> u16 {
  claim every value in row { result <= value }

  var least = u16.max_value()
  for k in 0..lane_count { least = min(least, row[k]) }
  least
}
