// Follows what each job would save as others are done, to propose the best value next.
part of repairs

// A job that hasn't been taken, and its position. With no mate, it's its own, with no traffic.
data Offer { at: Size, index: Size, mate: Size, traffic: u32, mate_traffic: u32, cost: Cost }

type Saving = i128 where it >= 0

// What the job at a position would save now.
data Bid { at: Size, saving: Saving, cost: Cost }

const no_bid = Bid { at: 0, saving: 0, cost: 1 }

// For the wheels, or for the rails, in stripes. `tops` has each stripe's best bid.
data Offers { stripes: List<List<Offer>>, tops: List<Bid> }

data Market { running: Running, wheels: Offers, rails: Offers }

// Offers `jobs`, with what each would save after those that are `done`.
fn Market.new(verdicts: Verdicts, jobs: [Job], done: [Job]) -> Market {
  var running = Running(verdicts)
  for repair in done.flat_map(repairs_in) { running.carry_out(verdicts, repair) }
  wheels = Offers(jobs, :wheel, verdicts.wheels.traffic, running.wheels)
  rails = Offers(jobs, :rail, verdicts.rails.traffic, running.rails)
  Market { running, wheels, rails }
}

// Returns the position of the job that saves the most for its cost, and never proposes it again.
fn Market.take_best(edit self) -> Size? {
  (wheel, rail) = (@wheels.best(), @rails.best())
  if rail.beats(wheel) { return @rails.withdraw(rail, @running.rails) }
  if wheel.saving > 0 { @wheels.withdraw(wheel, @running.wheels) } else { none }
}

// A job changes the savings on the opposite side, and none on its own.
fn Market.carry_out(edit self, verdicts: Verdicts, job: Job) {
  for repair in repairs_in(job) { @running.carry_out(verdicts, repair) }
  match job.part {
    :wheel => @rails.update(@running.rails)
    :rail => @wheels.update(@running.wheels)
  }
}

fn Offers.new(jobs: [Job], part: Part, traffic: [u32], standings: Standings) -> Offers {
  var offers = List<Offer>()
  for at, job in jobs {
    if job.part != part { continue }
    offers.push(Offer {
      at,
      index: job.index,
      mate: job.mate else job.index,
      traffic: traffic[job.index],
      mate_traffic: if job.mate is some(mate) { traffic[mate] } else { 0 },
      cost: job.cost,
    })
  }

  stripes: List<List<Offer>> = offers.chunks(stripe_rails).map(chunk => chunk.list())
  Offers { tops: stripes.map(stripe => best_bid(stripe, standings)), stripes }
}

fn Offers.update(edit self, standings: Standings) {
  for s, stripe in @stripes { @tops[s] = best_bid(stripe, standings) }
}

fn Offers.withdraw(edit self, top: Bid, standings: Standings) -> Size {
  s = @tops.find(top) else panic("the best bid is a stripe's top")
  @stripes[s].retain(offer => offer.at != top.at)
  @tops[s] = best_bid(@stripes[s], standings)
  top.at
}

fn Offers.best(self) -> Bid {
  var best = no_bid
  for bid in @tops {
    if bid.saving > 0 and bid.beats(best) { best = bid }
  }

  best
}

inline fn best_bid(offers: [Offer], standings: Standings) -> Bid {
  var best = no_bid
  for offer in offers {
    saving = i128(standings.gain(offer.index)) * offer.traffic
      + i128(standings.gain(offer.mate)) * offer.mate_traffic
    if saving <= 0 { continue }
    bid = Bid { at: offer.at, saving, cost: offer.cost }
    if bid.beats(best) { best = bid }
  }

  best
}

inline fn Standings.gain(self, index: Size) -> Int {
  @gains[index / stripe_rails][index % stripe_rails]
}

// Whether it saves more for each unit of cost.
inline fn Bid.beats(self, other: Bid) -> Bool {
  claim result == (@saving * other.cost > other.saving * @cost)

  if @cost == other.cost { return @saving > other.saving }
  if max(@saving, other.saving) <= Int.max_value() {
    return i128(Int(@saving)) * other.cost > i128(Int(other.saving)) * @cost
  }

  long_product(@saving, other.cost) > long_product(other.saving, @cost)
}

// A saving times a cost can overflow an i128, so this returns its high part and its low 64 bits.
inline fn long_product(saving: Saving, cost: Cost) -> (i128, u64) {
  claim result.0 * (1 << 64) + result.1 == saving * cost

  low = i128(u64.wrap(saving)) * u64(cost)
  (i128(Int(saving >> 64)) * cost + (low >> 64), u64.wrap(low))
}
