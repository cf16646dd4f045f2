// A set of cells for each lane: where a wheel touches each of 64 rails.
//
// A byte holds a *group* of only five cells. A question about a group is then one lookup in a table
// that fits a vector, and the usual shift, 0.5 mm, moves a set by a whole group.
import ./lanes { Bytes, Words, any_lane, bytes_by, lane_count, words_by }

pub const group_cells = 5

// Groups are numbered in a byte.
pub const max_groups = 256

pub const full_group: u8 = 0b11111

// Bit i of groups[g][k] is for cell g * group_cells + i in lane k. The groups outside from..to are
// empty, whatever the list still holds there.
pub data Patch { from: Size, to: Size, groups: List<Bytes> }

// A cell for each lane, as its group and its place in that.
pub data Places { group: Bytes, bit: Bytes }

pub spec fn Places.cell(self, k: Int) -> Int {
  if 0 <= k < lane_count { @group[k] * group_cells + @bit[k] } else { 0 }
}

pub fn Patch.new(groups: Size) -> Patch {
  Patch { from: 0, to: 0, groups: List.filled(groups, [0; lane_count]) }
}

pub spec fn marks(group: u8, bit: Int) -> Bool {
  0 <= bit < group_cells and ((group >> bit) & 1) == 1
}

pub spec fn Patch.has(self, k: Int, cell: Int) -> Bool {
  g = cell / group_cells
  cell >= 0
    and @from <= g < min(@to, @groups.size)
    and 0 <= k < lane_count
    and marks(@groups[g][k], cell % group_cells)
}

pub inline fn Patch.group(self, g: Int) -> Bytes {
  if @from <= g < @to { @groups[g] } else { [0; lane_count] }
}

pub inline fn Patch.clear(edit self) {
  for edit group in @groups[@from..@to] { group = [0; lane_count] }
  (@from, @to) = (0, 0)
}

// Adds each cell of `other`, moved up by `offset`. This patch must only have been made by `new`,
// `clear` and `add`, so that its list holds nothing stale.
pub inline fn Patch.add(edit self, other: Patch, offset: Size) {
  added = other.groups[other.from..other.to]
  (start, bits) = (other.from + offset / group_cells, offset % group_cells)
  end = start + added.size + Int(bits > 0)
  (@from, @to) = (if @from == @to { start } else { min(@from, start) }, max(@to, end))

  edit own = @groups[start..end]
  if bits == 0 {
    for g, group in added {
      for k in 0..lane_count { own[g][k] |= group[k] }
    }
  } else {
    for g, group in added {
      for k in 0..lane_count { own[g][k] |= (group[k] <<% bits) & full_group }
      for k in 0..lane_count { own[g + 1][k] |= group[k] >> (group_cells - bits) }
    }
  }
}

// The sums can't wrap, since a patch of a wheel has at most 20,480 cells.
pub inline fn Patch.count(self) -> Words {
  var total = [u16(0); lane_count]
  for run in @groups[@from..@to].chunks(byte_run) {
    var count = [u8(0); lane_count]
    for group in run {
      for k in 0..lane_count { count[k] +%= u8(group[k].count_ones()) }
    }

    for k in 0..lane_count { total[k] +%= count[k] }
  }

  total
}

// The cells of this many groups can be counted, or numbered from 1, in a byte.
const byte_run = 50

// Something about each group that there can be. With AVX-512, a table that fills a vector is the
// quickest to read, so it has unused entries.
type Table = [u8; 64]

fn table_of(entry: fn(u8) -> Int) -> Table {
  var entries = [u8(0); 64]
  for group in 1..=full_group { entries[group] = u8(entry(group)) }
  entries
}

inline fn look_up(entries: Table, group: u8) -> u8 { entries[Int(group & 63)] }

// For the gth group of a run, the place of its lowest cell, and the place after its highest. Both
// are 0 for an empty group.
const starts: [Table] =
  List.filled_by(byte_run, g => table_of(x => g * group_cells + x.trailing_zeros()))

const ends: [Table] = List.filled_by(byte_run, g => table_of(x => g * group_cells + x.bit_width()))

const widest_inner_break = group_cells - 2

const inner_breaks = table_of(group => {
  var widest = 0, run = 0
  for bit in group.trailing_zeros()..group.bit_width() {
    run = if ((group >> bit) & 1) == 0 { run + 1 } else { 0 }
    widest = max(widest, run)
  }

  widest
})

// Returns the place of a group's lowest cell.
pub inline fn lowest_bit(group: u8) -> u8 {
  claim if 0 < group <= full_group {
    marks(group, result) and every bit in 0..Int(result) { not marks(group, bit) }
  }

  look_up(starts[0], group)
}

// Raises each lane of `widest` to the most cells in a row that are missing between two of its own.
pub inline fn Patch.widen_to_breaks(self, edit widest: Words) {
  groups = @groups[@from..@to]
  var found = [u8(0); lane_count]
  if any_lane(k => widest[k] < widest_inner_break) {
    for group in groups {
      for k in 0..lane_count { found[k] = max(found[k], look_up(inner_breaks, group[k])) }
    }
  }

  ends_of_first = breaks_in_run(groups.first_items(byte_run), edit found)
  if groups.size > byte_run {
    var end =
      words_by(k => if ends_of_first[k] == no_cell { u16.max_value() } else { ends_of_first[k] })
    for at in byte_run..groups.size by byte_run {
      run = groups[at..].first_items(byte_run)
      (start_in_run, end_in_run) = (first_cells(run), breaks_in_run(run, edit found))
      offset = u16(at * group_cells)
      start = words_by(k => start_in_run[k])
      for k in 0..lane_count {
        is_touched = start[k] != no_cell
        between = if is_touched { (offset +% start[k]).saturating_sub(end[k]) } else { 0 }
        widest[k] = max(widest[k], between)
        end[k] = if is_touched { offset +% end_in_run[k] } else { end[k] }
      }
    }
  }

  for k in 0..lane_count { widest[k] = max(widest[k], found[k]) }
}

// This is above every place in a run, so no break is counted from it.
const no_cell: u8 = 255

// Raises `widest` to the breaks between a run's groups. Returns the place after each lane's last
// cell.
inline fn breaks_in_run(run: [Bytes], edit widest: Bytes) -> Bytes {
  require run.size <= byte_run

  var end = [no_cell; lane_count]
  for g, group in run {
    (start_of, end_of) = (starts[g], ends[g])
    for k in 0..lane_count {
      widest[k] = max(widest[k], look_up(start_of, group[k]).saturating_sub(end[k]))
      end[k] = if group[k] != 0 { look_up(end_of, group[k]) } else { end[k] }
    }
  }

  end
}

inline fn first_cells(run: [Bytes]) -> Bytes {
  require run.size <= byte_run

  var start = [no_cell; lane_count]
  for g, group in reverse run {
    start_of = starts[g]
    for k in 0..lane_count {
      start[k] = if group[k] != 0 { look_up(start_of, group[k]) } else { start[k] }
    }
  }

  start
}

// Returns how far each lane's contact moves from `last` to `now`, or 0 unless there are `clear`
// cells in a row on the way that are in neither patch. `way` is working space.
pub simd fn leaps(
  before: Patch,
  last: Places,
  after: Patch,
  now: Places,
  clear: u16,
  edit way: Patch,
) -> Words {
  from = words_by(k => u16(last.group[k]) * group_cells + last.bit[k])
  to = words_by(k => u16(now.group[k]) * group_cells + now.bit[k])
  low = bytes_by(k => min(last.group[k], now.group[k]))
  high = bytes_by(k => max(last.group[k], now.group[k]))

  // The way takes in the first group from one cell up, and the last group up to another.
  head_cells =
    bytes_by(k => look_up(cells_from, if from[k] <= to[k] { last.bit[k] } else { now.bit[k] }))
  tail_cells =
    bytes_by(k => ~look_up(cells_above, if from[k] <= to[k] { now.bit[k] } else { last.bit[k] }))

  (way.from, way.to) = (lanes.smallest(low), Int(lanes.largest(high)) + 1)
  for g in way.from..way.to {
    var touched = [u8(0); lane_count]
    (a, b, number) = (before.group(g), after.group(g), u8(g))
    for k in 0..lane_count {
      head = if number > low[k] { full_group } else if number == low[k] { head_cells[k] } else { 0 }

      tail = if number < high[k] {
        full_group
      } else if number == high[k] {
        tail_cells[k]
      } else {
        0
      }

      touched[k] = head & tail & (a[k] | b[k])
    }

    way.groups[g] = touched
  }

  // Both contacts touch, so each untouched stretch between them is a break.
  var widest = [clear - 1; lane_count]
  way.widen_to_breaks(edit widest)
  words_by(k => if widest[k] >= clear { max(from[k], to[k]) - min(from[k], to[k]) } else { 0 })
}

const cells_from: Table = {
  var entries = [u8(0); 64]
  for bit in 0..group_cells { entries[bit] = (full_group <<% bit) & full_group }
  entries
}

const cells_above: Table = {
  var entries = [u8(0); 64]
  for bit in 0..group_cells { entries[bit] = cells_from[bit + 1] }
  entries
}
