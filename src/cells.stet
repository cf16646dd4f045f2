// A set of cells, a bit for each, in the layout that vector comparisons produce.

pub const word_bits = 32

// Bit k of words[i] is for the cell numbered first + i * word_bits + k.
pub data Cells { first: Int, words: List<u32> }

// Returns an empty set with room for the cells in from..to.
pub fn Cells.new(from: Int, to: Int) -> Cells {
  var cells = Cells { first: from, words: [] }
  cells.reset(from, to)
  cells
}

// Like `new`, but reuses the memory.
pub fn Cells.reset(edit self, from: Int, to: Int) {
  @first = from
  @words.clear()
  @words.grow_by((to - from).ceil_div(word_bits), 0)
}

// Makes this a copy of `other`, reusing the memory.
pub fn Cells.set_to(edit self, other: Cells) {
  @first = other.first
  @words.clear()
  @words.extend(other.words)
}

// Gives up the room in the empty words at each end, so that later loops don't visit them.
pub fn Cells.trim(edit self) {
  start = @words.find_where(word => word != 0) else return
  last = @words.find_last_where(word => word != 0) else panic("a word isn't empty")
  for i in start..=last { @words[i - start] = @words[i] }
  @words.truncate(last + 1 - start)
  @first += start * word_bits
}

pub fn Cells.has(self, cell: Int) -> Bool {
  at = cell - @first
  0 <= at < @words.size * word_bits and ((@words[at / word_bits] >> (at % word_bits)) & 1) == 1
}

pub fn Cells.count(self) -> Int { @words.sum(word => Int(word.count_ones())) }

pub fn Cells.lowest(self) -> Int? {
  i = try @words.find_where(word => word != 0)
  @first + i * word_bits + @words[i].trailing_zeros()
}

// Adds each cell of `other`, moved by `offset`. The moved set has to be within this one's room.
pub fn Cells.add_all(edit self, other: Cells, offset: Int) {
  start = other.first + offset - @first
  (skipped, bits) = (start / word_bits, start % word_bits)
  for i, word in other.words {
    if word == 0 { continue }
    spread = u64(word) << bits
    @words[skipped + i] |= u32.wrap(spread)
    if (spread >> word_bits) != 0 { @words[skipped + i + 1] |= u32(spread >> word_bits) }
  }
}

// Returns the most cells in a row that are missing between two of the set's.
pub fn Cells.widest_break(self) -> Int {
  var widest = 0, previous_end: Int? = none
  for i, word in @words {
    // These mark the first and the last bit of each run in the word, so they pair up.
    var starts = word & ~(word <<% 1), lasts = word & ~(word >> 1)
    while starts != 0 {
      if previous_end is some(end) {
        widest = max(widest, i * word_bits + starts.trailing_zeros() - end)
      }

      previous_end = i * word_bits + lasts.trailing_zeros() + 1
      starts &= starts - 1
      lasts &= lasts - 1
    }
  }

  widest
}
