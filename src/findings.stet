// Tries every wheel on every rail, and sums up what was found.
import cores
import ./fitter { Answers, Fitter }
import ./lists { Traffic }
import ./packed { Packed }
import ./pairing { Fault }
import ./rack { Rack }
import ./repairs { Side, Verdicts, run_size, stripe_rails }
import ./settings { Settings }
import ./survey { Group, Member, Survey }

pub data Pairing { wheel: Size, rail: Size, traffic: i128 }

// How many measured pairings are of some kind, their traffic, and the few that have the most.
pub data Tally { count: Int = 0, traffic: i128 = 0, busiest: List<Pairing> = [] }

// In the verdicts, a supplied target comes after the members of its group, with no traffic.
pub data Findings { bad: Tally, by_fault: List<Tally>, verdicts: Verdicts }

const busiest_shown = 5
const wheels_per_batch = 32

// What's found for a few wheels. `stripes` has their part of `Verdicts.bad`.
data Found { bad: Tally, by_fault: List<Tally>, stripes: List<List<u64>> }

fn Found.new(rails: Size) -> Found {
  stripes = List.filled(rails.ceil_div(stripe_rails), List<u64>())
  Found { bad: Tally {}, by_fault: Fault.all.map(_ => Tally {}), stripes }
}

pub fn Findings.new(survey: Survey, settings: Settings) -> Findings {
  (wheels, rails) = (survey.wheels.shapes(), survey.rails.shapes())
  (rack, rail_traffic) = (Rack(rails), traffic_of(survey.rails))
  var nothing_found = Found(rails.size)
  for edit stripe in nothing_found.stripes { stripe.reserve_exact(wheels.size) }
  var found = cores.fold(
    batches(wheels.size),
    :in_order,
    nothing_found,
    batch => judge_wheels(batch, wheels, survey.wheels.members, rack, rail_traffic, settings),
    (edit so_far, take part) => so_far.append(part),
  )

  verdicts = Verdicts {
    wheels: side(survey.wheels, () => repairs.met_by_wheels(found.stripes, rail_traffic)),
    rails: side(survey.rails, () => repairs.met_by_rails(found.stripes, traffic_of(survey.wheels))),
    bad: take found.stripes,
  }

  Findings { bad: found.bad, by_fault: found.by_fault, verdicts }
}

// The wheels from..to, which one core judges in one go.
data Batch { from: Size, to: Size }

fn batches(wheels: Size) -> List<Batch> {
  // One after another, they take in every wheel once.
  claim every b, batch in result {
    batch.from == (if b == 0 { 0 } else { result[b - 1].to }) and batch.from < batch.to
  }

  claim (result.last()?.to else 0) == wheels

  List.filled_by(wheels.ceil_div(wheels_per_batch), b => {
    Batch { from: b * wheels_per_batch, to: min((b + 1) * wheels_per_batch, wheels) }
  })
}

fn judge_wheels(
  batch: Batch,
  wheels: [Packed],
  members: [Member],
  rack: Rack,
  rail_traffic: [Traffic],
  settings: Settings,
) -> Found {
  // Each of the batch's wheels is judged on the whole rack, at the shifts that were asked for.
  claim every w in batch.from..batch.to {
    w < wheels.size and was_judged(wheels[w], rack, settings)
  }

  var fitter = Fitter(rack, settings.sweep()), answers = Answers(rack)
  var part = Found(rack.rails.size)
  for w in batch.from..batch.to {
    invariant every done in batch.from..w {
      done < wheels.size and was_judged(wheels[done], rack, settings)
    }

    fitter.judge(wheels[w].unpack(), rack, settings.limits(), edit answers)
    part.add_verdicts(answers.faults)
    if members.get(w) is some(wheel) {
      measured = answers.faults[..rail_traffic.size]
      part.add_row(Row { wheel: w, traffic: wheel.listing.traffic, rail_traffic, faults: measured })
    }
  }

  part
}

spec fn was_judged(wheel: Packed, rack: Rack, settings: Settings) -> Bool {
  any Fitter.judge(fitter, lowered, under, _, _) returned _ {
    lowered == wheel.cells and identical(under, rack) and fitter.sweep() == settings.sweep()
  }
}

pub fn every_pairing(survey: Survey) -> Tally {
  (wheels, rails) = (traffic_of(survey.wheels), traffic_of(survey.rails))
  Tally {
    count: wheels.size * rails.size,
    traffic: wheels.sum(wheel => i128(wheel)) * rails.sum(rail => i128(rail)),
  }
}

fn traffic_of(group: Group) -> List<Traffic> { group.members.map(member => member.listing.traffic) }

// One measured wheel, and the bits of its faults on each measured rail.
data Row { wheel: Size, traffic: Traffic, rail_traffic: [Traffic], faults: [u8] }
  where rail_traffic.size == faults.size

simd fn Found.add_verdicts(edit self, faults: [u8]) {
  // Each stripe gets one more word, in which a rail's own bit says whether it has a fault.
  claim @stripes.size == old @stripes.size
  claim every s, stripe in @stripes { has_new_word(stripe, (old @stripes)[s], faults, s) }

  for s, edit stripe in @stripes { stripe.push(bad_bits(faults.chunk_up_to(s, stripe_rails))) }
}

spec fn has_new_word(stripe: [u64], before: [u64], faults: [u8], s: Int) -> Bool {
  stripe.size == before.size + 1
    and stripe[..before.size] == before
    and every k in 0..stripe_rails {
      has_bit(stripe[before.size], k) == ((faults.get(s * stripe_rails + k) else 0) != 0)
    }
}

inline fn bad_bits(faults: [u8]) -> u64 {
  require faults.size <= stripe_rails
  claim every k in 0..stripe_rails { has_bit(result, k) == (k < faults.size and faults[k] != 0) }

  var word: u64 = 0
  for k, bits in faults {
    word |= if bits != 0 { u64(1) << k } else { 0 }
  }

  word
}

fn Found.add_row(edit self, row: Row) {
  @bad.add_row(row, u8.max_value())
  for fault in Fault.all { @by_fault[Int(fault)].add_row(row, fault.bit()) }
}

fn Found.append(edit self, later: Found) {
  @bad.append(later.bad)
  for i, tally in later.by_fault { @by_fault[i].append(tally) }
  for s, stripe in later.stripes { @stripes[s].extend(stripe) }
}

// Adds the pairings that have any of the faults in `mask`.
simd fn Tally.add_row(edit self, row: Row, mask: u8) {
  var heaviest: u32 = 0
  for start in 0..row.faults.size by run_size {
    var count: u32 = 0, traffic = 0
    for r in start..min(start + run_size, row.faults.size) {
      counts = (row.faults[r] & mask) != 0
      weight = if counts { row.rail_traffic[r] } else { 0 }
      count += if counts { 1 } else { 0 }
      traffic += weight
      heaviest = max(heaviest, weight)
    }

    @count += count
    @traffic += i128(traffic) * row.traffic
  }

  if not @has_room_for(i128(heaviest) * row.traffic) { return }
  for rail, bits in row.faults {
    traffic = i128(row.traffic) * row.rail_traffic[rail]
    if @has_room_for(traffic) and (bits & mask) != 0 {
      @rank(Pairing { wheel: row.wheel, rail, traffic })
    }
  }
}

fn Tally.append(edit self, later: Tally) {
  @count += later.count
  @traffic += later.traffic
  for pairing in later.busiest { @rank(pairing) }
}

fn Tally.has_room_for(self, traffic: i128) -> Bool {
  @busiest.size < busiest_shown or traffic > @busiest[busiest_shown - 1].traffic
}

// Among pairings that have the same traffic, the earlier ones stay ahead.
fn Tally.rank(edit self, pairing: Pairing) {
  @busiest.insert(@busiest.count(other => other.traffic >= pairing.traffic), pairing)
  @busiest.truncate(busiest_shown)
}

// If no target was supplied, the member that meets the least bad traffic stands in for it.
fn side(group: Group, bad_traffic_met: fn() -> List<Int>) -> Side {
  traffic = traffic_of(group)
  if group.target is not none { return Side { traffic: traffic + [0], target: traffic.size } }

  target = bad_traffic_met()[..traffic.size].find_min_by(amount => amount)
  Side { traffic, target: target else panic("a group has members") }
}
