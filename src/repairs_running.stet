// Keeps every repair's saving up to date as repairs are done, to propose the next one.
part of repairs

// The best repair of a stripe, or of a whole side. It saves nothing if there's none.
data Leader { saving: i128 = 0, index: Size = 0 }

// For the wheels, or for the rails. `weights` is the traffic of each that may still be repaired,
// and 0 for one that has been, or that wouldn't help by itself.
data Standings { gains: List<Int>, weights: List<u32>, leaders: List<Leader> }

data Running { wheels: Standings, rails: Standings }

fn Running.new(verdicts: Verdicts, nothing_done: Each<Bool>) -> Running {
  (wheels, rails) = (verdicts.wheels.traffic, verdicts.rails.traffic)
  wheel_gains =
    parallel.filled_by(wheels.size, w => Int(verdicts.wheel_gain(nothing_done.rails, w)))
  rail_gains = parallel.filled_by(rails.size, r => Int(verdicts.rail_gain(nothing_done.wheels, r)))
  Running { wheels: Standings(wheel_gains, wheels), rails: Standings(rail_gains, rails) }
}

// On a tie, wheels come before rails, and then it's the order of their lists.
fn Running.best(self) -> Repair? {
  (wheel, rail) = (@wheels.leader(), @rails.leader())
  if rail.saving > wheel.saving { return Repair { part: :rail, index: rail.index } }
  if wheel.saving > 0 { Repair { part: :wheel, index: wheel.index } } else { none }
}

// A repair moves its traffic to the target's shape. That changes one pairing of each on the
// opposite side, and none of the others on its own.
simd fn Running.carry_out(edit self, verdicts: Verdicts, repair: Repair) {
  (index, wheel_target, rail_target) = (repair.index, verdicts.wheels.target, verdicts.rails.target)
  stays_bad = verdicts.is_bad(wheel_target, rail_target)
  match repair.part {
    :wheel => {
      traffic = verdicts.wheels.traffic[index]
      on_target = relief(traffic, verdicts.is_bad(index, rail_target), stays_bad)
      for s, stripe in verdicts.bad {
        (before, after) = (stripe[index], stripe[wheel_target])
        for k, edit gain in @rails.gains.chunk_up_to(s, stripe_rails) {
          gain += on_target - relief(traffic, has_bit(before, k), has_bit(after, k))
        }
      }

      @wheels.retire(index)
      @rails.find_leaders()
    }
    :rail => {
      traffic = verdicts.rails.traffic[index]
      on_target = relief(traffic, verdicts.is_bad(wheel_target, index), stays_bad)
      (own, ideal) = (verdicts.bad[index / stripe_rails], verdicts.bad[rail_target / stripe_rails])
      (own_bit, ideal_bit) = (index % stripe_rails, rail_target % stripe_rails)
      edit gains = @wheels.gains[..own.size]
      for w, edit gain in gains {
        gain += on_target - relief(traffic, has_bit(own[w], own_bit), has_bit(ideal[w], ideal_bit))
      }

      @rails.retire(index)
      @wheels.find_leaders()
    }
  }
}

fn Standings.new(take gains: List<Int>, traffic: [u32]) -> Standings {
  weights = List.filled_by(gains.size, i => if gains[i] > 0 { traffic[i] } else { 0 })
  leaders = List.filled(gains.size.ceil_div(stripe_rails), Leader {})
  var standings = Standings { gains, weights, leaders }
  standings.find_leaders()
  standings
}

fn Standings.leader(self) -> Leader {
  var best = Leader {}
  for leader in @leaders {
    if leader.saving > best.saving { best = leader }
  }

  best
}

fn Standings.retire(edit self, index: Size) {
  @weights[index] = 0
  @find_leader(index / stripe_rails)
}

fn Standings.find_leaders(edit self) {
  for stripe in 0..@leaders.size { @find_leader(stripe) }
}

fn Standings.find_leader(edit self, stripe: Size) {
  (gains, weights) =
    (@gains.chunk_up_to(stripe, stripe_rails), @weights.chunk_up_to(stripe, stripe_rails))
  var best = Leader {}
  for k, weight in weights {
    if weight == 0 { continue }
    saving = i128(gains[k]) * weight
    if saving > best.saving { best = Leader { saving, index: stripe * stripe_rails + k } }
  }

  @leaders[stripe] = best
}
