// Finds a pairing's faults without measuring it in full. The wheel is still settled at every shift,
// but the cells that touch are only marked where they could change the verdict.
part of fitter

// The fewest cells that reach each limit.
data Thresholds { band: u16, jump: u16, split: u16 }

fn Thresholds.new(limits: Limits) -> Thresholds {
  Thresholds {
    band: u16(limits.band.ceil_div(cell_width)),
    jump: u16(limits.jump.ceil_div(cell_width)),
    split: u16(limits.split.ceil_div(cell_width)),
  }
}

// A step at which whole blocks may not decide. A split comes with each lane's `shortest_breaks`.
type Doubt = jump(Size) | split(Size, Words)

// Returns the bits of each lane's faults.
simd fn Fitter.judge_bundle(edit self, bundle: Bundle, least: Thresholds) -> Words {
  proved require @rests_on(bundle)

  @start_bundle()

  // Measures below the limits don't matter, so these start just short of them.
  var jump = [least.jump - 1; lane_count], split = [least.split - 1; lane_count]
  @doubts.clear()
  for step in 0..@lowering.rests.size {
    if step > 0 and @may_jump(step, jump, least.jump) {
      @find_plain_jumps(bundle, step, edit jump)
      @doubts.push(:jump(step))
    }

    if @may_split(bundle, step, split, least.split) {
      shortest = @shortest_breaks(bundle, step)
      split = words_by(k => max(split[k], shortest[k]))
      @doubts.push(:split(step, shortest))
    }
  }

  // A lane that's in doubt at one step is often plainly at fault at another, so this comes last.
  for i in 0..@doubts.size {
    match @doubts[i] {
      :jump(step) => if @may_jump(step, jump, least.jump) {
        @mark(bundle, step - 1)
        @mark(bundle, step)
        @raise_to_leaps(bundle, step, edit jump)
      }
      :split(step, shortest) => {
        longest = words_by(k => shortest[k] +% 2 * (block_cells - 1))
        if any_lane(k => (split[k] < least.split) & (longest[k] >= least.split)) {
          @mark(bundle, step)
          @patches[step % 2].widen_to_breaks(edit split)
        }
      }
    }
  }

  band = @narrower_band(bundle, least.band)
  words_by(k => {
    u16(Faults.bits_of(band[k] < least.band, jump[k] >= least.jump, split[k] >= least.split))
  })
}

// Whether a lane that hasn't jumped yet may move far enough to, on the way to a step.
inline fn Fitter.may_jump(self, step: Size, jump: Words, least: u16) -> Bool {
  (last, now) = (@lowering.rests[step - 1].block, @lowering.rests[step].block)
  moved = words_by(k => farthest_move(min(last[k], now[k]), max(last[k], now[k])))
  any_lane(k => (jump[k] < least) & (moved[k] >= least))
}

// Raises `jump` to the whole blocks that a contact passes on the way to a step, if it plainly
// leaps. A jump usually passes the middle of where the lanes rest, and nothing touches in enough
// blocks there to make a clear stretch.
simd fn Fitter.find_plain_jumps(self, bundle: Bundle, step: Size, edit jump: Words) {
  proved require @rests_on(bundle)

  (last, now) = (@lowering.rests[step - 1].block, @lowering.rests[step].block)
  low = bytes_by(k => min(last[k], now[k]))
  high = bytes_by(k => max(last[k], now[k]))
  (lowest, highest) = (Int(lanes.smallest(low)), Int(lanes.largest(high)))
  blocks = Int(@stance.sweep.clear).ceil_div(block_cells)
  if highest - lowest <= blocks { return }

  from = (lowest + highest + 1 - blocks) / 2
  (before, after) = (@gauge(bundle, step - 1), @gauge(bundle, step))
  var touched = [u8(0); lane_count]
  for block in from..from + blocks {
    (a, b) = (before.reaches(block), after.reaches(block))
    for k in 0..lane_count { touched[k] |= a[k] | b[k] }
  }

  passed = bytes_by(k => {
    if (low[k] < u8(from)) & (u8(from + blocks) <= high[k]) & (touched[k] == 0) {
      high[k] -% low[k] -% 1
    } else {
      0
    }
  })

  jump = words_by(k => max(jump[k], u16(passed[k]) * block_cells))
}

inline fn Fitter.gauge(self, bundle: Bundle, step: Size) -> Gauge {
  proved require @rests_on(bundle)

  @lowering.gauge(@stance, bundle, step, @lowering.tolerance)
}

// Whether a lane that hasn't split yet may do so at a step. It can't if it touches in each of a few
// blocks that are spread over the stretch where it can touch at all.
inline fn Fitter.may_split(self, bundle: Bundle, step: Size, split: Words, least: u16) -> Bool {
  proved require @rests_on(bundle)

  if not any_lane(k => split[k] < least) { return false }

  // Cells in blocks that are this far apart, or less, have too few between them to be a split.
  safe_distance = (Int(least) - (block_cells - 1)).floor_div(block_cells)
  if safe_distance <= 0 { return true }

  (from, to) = @lowering.touching(step)
  distance = to - 1 - from
  stretches = distance.ceil_div(safe_distance)
  gauge = @gauge(bundle, step)
  for i in 1..stretches {
    reached = gauge.reaches(from + i * distance / stretches)
    touches = words_by(k => reached[k])
    if any_lane(k => (split[k] < least) & (touches[k] == 0)) { return true }
  }

  false
}

// Returns the cells in each lane's longest run of blocks that don't touch, between two that do. Its
// widest break is at least that, and has less than a block more at each end.
simd fn Fitter.shortest_breaks(self, bundle: Bundle, step: Size) -> Words {
  proved require @rests_on(bundle)

  (from, to) = @lowering.touching(step)
  gauge = @gauge(bundle, step)
  var clear = [u8(0); lane_count], end = [u8.max_value(); lane_count]
  for block in from..to {
    reached = gauge.reaches(block)
    for k in 0..lane_count {
      clear[k] = if reached[k] != 0 {
        max(clear[k], u8.wrap(block).saturating_sub(end[k]))
      } else {
        clear[k]
      }

      end[k] = if reached[k] != 0 { u8.wrap(block + 1) } else { end[k] }
    }
  }

  words_by(k => u16(clear[k]) * block_cells)
}

// Returns the narrower of each lane's wear bands, or at least `enough` if both are that wide.
inline fn Fitter.narrower_band(edit self, bundle: Bundle, enough: u16) -> Words {
  proved require @rests_on(bundle)

  // One step is usually enough, and the last adds the most to the first.
  steps = @lowering.rests.size
  for i in 0..steps {
    @mark(bundle, if i % 2 == 0 { i / 2 } else { steps - 1 - i / 2 })
    if not (i + 1).is_power_of_two() { continue }
    band = @marked_band()
    if not any_lane(k => band[k] < enough) { return band }
  }

  @marked_band()
}

inline fn Fitter.marked_band(self) -> Words {
  (on_rail, on_wheel) = (@on_rail.count(), @on_wheel.count())
  words_by(k => min(on_rail[k], on_wheel[k]))
}
