// Keeps every repair's saving up to date as repairs are done, to propose the next one.
part of repairs

// Returns the traffic of the rails that each wheel fits badly. `bad` is as in Verdicts.
pub simd fn met_by_wheels(bad: [List<u64>], rail_traffic: [u32]) -> List<Int> {
  var met = List.filled(bad[0].size, 0)
  for s, stripe in bad {
    var traffic = [u32(0); stripe_rails]
    for k, figure in rail_traffic.chunk_up_to(s, stripe_rails) { traffic[k] = figure }
    for w, word in stripe {
      var sum = 0
      for k in 0..stripe_rails {
        sum += if has_bit(word, k) { Int(traffic[k]) } else { 0 }
      }

      met[w] += sum
    }
  }

  met
}

// Returns the traffic of the wheels that each rail fits badly, to the end of the last stripe.
pub simd fn met_by_rails(bad: [List<u64>], wheel_traffic: [u32]) -> List<Int> {
  var met = List.filled(bad.size * stripe_rails, 0)
  for s, stripe in bad {
    for start in 0..wheel_traffic.size by run_size {
      var sums = [0; stripe_rails]
      for w in start..min(start + run_size, wheel_traffic.size) {
        (word, traffic) = (stripe[w], Int(wheel_traffic[w]))
        for k in 0..stripe_rails {
          sums[k] +%= if has_bit(word, k) { traffic } else { 0 }
        }
      }

      for k, sum in sums { met[s * stripe_rails + k] += sum }
    }
  }

  met
}

// No sum of this many traffic figures can overflow.
pub const run_size = 1 << 20

// For the wheels, or for the rails, in stripes. `weights` is the traffic of each that may still be
// repaired, and 0 for the rest. `tops` has each stripe's largest saving, or 0.
data Standings {
  gains: List<[Int; stripe_rails]>,
  weights: List<[u32; stripe_rails]>,
  tops: List<i128>,
}

data Running { wheels: Standings, rails: Standings }

fn Running.new(verdicts: Verdicts) -> Running {
  (wheels, rails) = (verdicts.wheels, verdicts.rails)
  Running {
    wheels: Standings(wheels, met_by_wheels(verdicts.bad, rails.traffic)),
    rails: Standings(rails, met_by_rails(verdicts.bad, wheels.traffic)),
  }
}

// On a tie, wheels come before rails, and then it's the order of their lists.
fn Running.best(self) -> Repair? {
  (wheel, rail) = (@wheels.tops.max() else 0, @rails.tops.max() else 0)
  if rail > wheel {
    return Repair { part: :rail, index: @rails.first_to_save(rail) }
  }

  if wheel > 0 { Repair { part: :wheel, index: @wheels.first_to_save(wheel) } } else { none }
}

// A repair moves its traffic to the target's shape. That changes one pairing of each on the
// opposite side, and none of the others on its own.
simd fn Running.carry_out(edit self, verdicts: Verdicts, repair: Repair) {
  (index, wheel_target, rail_target) = (repair.index, verdicts.wheels.target, verdicts.rails.target)
  stays_bad = verdicts.is_bad(wheel_target, rail_target)
  match repair.part {
    :wheel => {
      traffic = verdicts.wheels.traffic[index]
      on_target = relief(traffic, verdicts.is_bad(index, rail_target), stays_bad)
      for s, stripe in verdicts.bad {
        @rails.update(s, traffic, on_target, stripe[index], stripe[wheel_target])
      }

      @wheels.retire(index)
    }
    :rail => {
      traffic = verdicts.rails.traffic[index]
      on_target = relief(traffic, verdicts.is_bad(wheel_target, index), stays_bad)
      for s in 0..@wheels.tops.size {
        @wheels.update(
          s,
          traffic,
          on_target,
          verdicts.column(s, index),
          verdicts.column(s, rail_target),
        )
      }

      @rails.retire(index)
    }
  }
}

// Returns a bit for each of a stripe of wheels, which is set if it fits the rail badly.
inline fn Verdicts.column(self, s: Size, rail: Size) -> u64 {
  (words, bit) = (@bad[rail / stripe_rails].chunk_up_to(s, stripe_rails), rail % stripe_rails)
  var column: u64 = 0
  each_up_to_64(words.size, k => {
    column |= if has_bit(words[k], bit) { u64(1) << k } else { 0 }
  })

  column
}

// A repair that wouldn't help by itself is never proposed.
fn Standings.new(side: Side, met: [Int]) -> Standings {
  stripes = side.traffic.size.ceil_div(stripe_rails)
  var standings = Standings {
    gains: List.filled(stripes, [0; stripe_rails]),
    weights: List.filled(stripes, [0; stripe_rails]),
    tops: List.filled(stripes, 0),
  }

  for i, traffic in side.traffic {
    (s, k, gain) = (i / stripe_rails, i % stripe_rails, met[i] - met[side.target])
    standings.gains[s][k] = gain
    standings.weights[s][k] = if gain > 0 { traffic } else { 0 }
  }

  for s in 0..stripes { standings.find_top(s) }
  standings
}

fn Standings.first_to_save(self, top: i128) -> Size {
  s = @tops.find(top) else panic("a stripe has the top saving")
  for k, gain in @gains[s] {
    if i128(gain) * @weights[s][k] == top { return s * stripe_rails + k }
  }

  panic("a repair has its stripe's top saving")
}

// `before` and `after` say which of the stripe fit the repaired one badly, and which fit its
// target.
inline fn Standings.update(
  edit self,
  s: Size,
  traffic: u32,
  on_target: Int,
  before: u64,
  after: u64,
) {
  // A gain is never more than the whole traffic of the opposite side.
  edit gains = @gains[s]
  for k in 0..stripe_rails {
    gains[k] +%= on_target -% relief(traffic, has_bit(before, k), has_bit(after, k))
  }

  @find_top(s)
}

inline fn Standings.retire(edit self, index: Size) {
  @weights[index / stripe_rails][index % stripe_rails] = 0
  @find_top(index / stripe_rails)
}

inline fn Standings.find_top(edit self, s: Size) {
  (gains, weights) = (@gains[s], @weights[s])

  // Vectors can only multiply 32 bits by 32, so a larger gain is left to the loop below.
  var top: u64 = 0, largest = 0
  for k in 0..stripe_rails {
    largest = max(largest, gains[k])
    top = max(top, u64(u32.wrap(max(gains[k], 0))) * u64(weights[k]))
  }

  if largest <= u32.max_value() {
    @tops[s] = top
  } else {
    @tops[s] = 0
    for k, gain in gains { @tops[s] = max(@tops[s], i128(gain) * weights[k]) }
  }
}
