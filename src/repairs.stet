// Ranks the wheels to reshape and the rails to grind.
//
// A pairing weighs its wheel's traffic times its rail's, and the *bad traffic* is the weight of all
// the bad pairings. A repair gives a wheel or a rail the shape of its side's target.
part repairs_offers, repairs_plan, repairs_plan_proof, repairs_proof, repairs_running

import ./jobs { Cost, Job }
import ./outline { Part }

// The traffic of each wheel or of each rail, and the position of the one that's the target.
pub data Side { traffic: List<u32>, target: Size } where target < traffic.size

// The rails are in *stripes* of this many, so that a word holds a wheel's verdicts on one stripe.
pub const stripe_rails = 64

// Bit k of bad[s][w] says whether wheel w fits rail s * stripe_rails + k badly.
pub data Verdicts { wheels: Side, rails: Side, bad: List<List<u64>> }
  where bad.size == rails.traffic.size.ceil_div(stripe_rails)
    and every stripe in bad { stripe.size == wheels.traffic.size }

pub fn Verdicts.is_bad(self, wheel: Size, rail: Size) -> Bool {
  require wheel < @wheels.traffic.size, rail < @rails.traffic.size

  has_bit(@bad[rail / stripe_rails][wheel], rail % stripe_rails)
}

type Bit = Int where 0 <= it < stripe_rails

inline fn bit_of(word: u64, k: Bit) -> Int { Int((word >> k) & 1) }

inline fn has_bit(word: u64, k: Bit) -> Bool { ((word >> k) & 1) == 1 }

pub data Repair { part: Part, index: Size }

// `saving` is the bad traffic that the repair removes, once those ranked above it are done.
pub data Step { repair: Repair, saving: i128 }

// A value for each wheel and for each rail.
data Each<T> { wheels: List<T>, rails: List<T> }

// Takes the repair that saves the most, again and again, until none saves anything. A repair also
// has to help by itself, so that it does good even if those above it are put off.
pub fn rank(verdicts: Verdicts) -> List<Step> {
  // Each repair lowers the bad traffic by just its saving, after those above it.
  claim every i in 0..result.size {
    result[i].saving > 0
      and bad_traffic(verdicts, result[..i + 1])
        == bad_traffic(verdicts, result[..i]) - result[i].saving
  }

  // It would also lower the bad traffic if it were the only one done.
  claim every step in result { bad_traffic(verdicts, [step]) < bad_traffic(verdicts, []) }

  nothing_done = verdicts.nothing_done()
  var done = copy nothing_done, running = Running(verdicts), steps = List<Step>()
  while running.best() is some(repair) {
    invariant records(verdicts, done, steps)

    // The running savings only choose the repair. What's recommended is worked out afresh.
    saving = verdicts.saving(done, repair)
    if saving <= 0 or verdicts.saving(nothing_done, repair) <= 0 {
      panic("the running savings are wrong")
    }

    step = Step { repair, saving }
    proof saving_is_exact(verdicts, done, steps, step)
    proof saving_is_exact(verdicts, nothing_done, [], step)
    steps.push(step)
    running.carry_out(verdicts, repair)
    done.set(repair, true)
  }

  steps
}

fn Verdicts.nothing_done(self) -> Each<Bool> {
  Each {
    wheels: List.filled(@wheels.traffic.size, false),
    rails: List.filled(@rails.traffic.size, false),
  }
}

// Returns the bad traffic that a repair would remove now, which is negative if it would do harm.
fn Verdicts.saving(self, done: Each<Bool>, repair: Repair) -> i128 {
  require repair.index < done.of(repair.part).size
  require done.wheels.size == @wheels.traffic.size, done.rails.size == @rails.traffic.size
  claim result
    == if done.of(repair.part)[repair.index] {
      0
    } else {
      saved(self, done, repair, done.of(opposite(repair.part)).size)
    }

  if done.of(repair.part)[repair.index] { return 0 }
  proof saved_is_gain_by_traffic(self, done, repair, done.of(opposite(repair.part)).size)
  match repair.part {
    :wheel => @wheel_gain(done.rails, repair.index) * @wheels.traffic[repair.index]
    :rail => @rail_gain(done.wheels, repair.index) * @rails.traffic[repair.index]
  }
}

// A repair's *gain* is its saving for each unit of its own traffic.
simd fn Verdicts.wheel_gain(self, is_ground: [Bool], wheel: Size) -> i128 {
  require wheel < @wheels.traffic.size, is_ground.size == @rails.traffic.size
  claim result == wheel_gained(self, is_ground, wheel, is_ground.size)

  (is_bad_on_target, stays_bad_on_target) =
    (@is_bad(wheel, @rails.target), @is_bad(@wheels.target, @rails.target))
  var total: i128 = 0
  for s, stripe in @bad {
    invariant total == wheel_gained(self, is_ground, wheel, min(s * stripe_rails, is_ground.size))

    (before, after) = (stripe[wheel], stripe[@wheels.target])
    traffic = @rails.traffic.chunk_up_to(s, stripe_rails)
    done = is_ground[s * stripe_rails..][..traffic.size]
    var gain = 0
    each_up_to_64(traffic.size, k => {
      invariant total + gain == wheel_gained(self, is_ground, wheel, s * stripe_rails + k)

      is_bad = if done[k] { is_bad_on_target } else { has_bit(before, k) }
      stays_bad = if done[k] { stays_bad_on_target } else { has_bit(after, k) }
      gain += relief(traffic[k], is_bad, stays_bad)
    })

    total += gain
  }

  total
}

simd fn Verdicts.rail_gain(self, is_reshaped: [Bool], rail: Size) -> i128 {
  require rail < @rails.traffic.size, is_reshaped.size == @wheels.traffic.size
  claim result == rail_gained(self, is_reshaped, rail, is_reshaped.size)

  (own, ideal) = (@bad[rail / stripe_rails], @bad[@rails.target / stripe_rails])
  (own_bit, ideal_bit) = (rail % stripe_rails, @rails.target % stripe_rails)
  on_target = bit_of(own[@wheels.target], own_bit) - bit_of(ideal[@wheels.target], ideal_bit)
  var total: i128 = 0
  for run in 0..is_reshaped.size.ceil_div(64) {
    invariant total == rail_gained(self, is_reshaped, rail, min(run * 64, is_reshaped.size))

    start = run * 64
    size = min(64, is_reshaped.size - start)
    (traffic, done) = (@wheels.traffic[start..][..size], is_reshaped[start..][..size])
    (own_words, ideal_words) = (own[start..][..size], ideal[start..][..size])
    var gain = 0
    each_up_to_64(size, i => {
      invariant total + gain == rail_gained(self, is_reshaped, rail, start + i)

      as_measured = bit_of(own_words[i], own_bit) - bit_of(ideal_words[i], ideal_bit)
      gain += Int(traffic[i]) * if done[i] { on_target } else { as_measured }
    })

    total += gain
  }

  total
}

// A loop of just 64 becomes a few of the widest vector instructions.
inline fn each_up_to_64(count: Size, visit: fn(Int)) {
  require count <= 64

  if count == 64 {
    for k in 0..64 { visit(k) }
  } else {
    for k in 0..count { visit(k) }
  }
}

inline fn relief(traffic: u32, is_bad: Bool, stays_bad: Bool) -> Int {
  (if is_bad { Int(traffic) } else { 0 }) - (if stays_bad { Int(traffic) } else { 0 })
}

fn Each.of<T>(self, part: Part) -> [T] {
  if part is :wheel { @wheels } else { @rails }
}

fn Each.set<T>(edit self, repair: Repair, take value: T) {
  match repair.part {
    :wheel => @wheels[repair.index] = value
    :rail => @rails[repair.index] = value
  }
}

table opposite(part: Part) -> Part {
  :wheel => :rail
  :rail  => :wheel
}
