// Keeps every job's saving up to date as jobs are done, to propose the best value next.
part of repairs

type Saving = i128 where it >= 0

// What the job at some position would save now. It's 0 if that's nothing or less, or it's been
// taken.
data Bid { at: Size, saving: Saving, cost: Cost }

const no_bid = Bid { at: 0, saving: 0, cost: 1 }

// A job that has no mate is its own, with no traffic. One that's been taken has no traffic at all.
data Offer { bid: Bid, index: Size, mate: Size, traffic: u32, mate_traffic: u32 }

// For the wheels, or for the rails. `tops` has the best bid in each stripe of offers.
data Offers { all: List<Offer>, tops: List<Bid> }

data Market { running: Running, wheels: Offers, rails: Offers }

fn Market.new(verdicts: Verdicts, jobs: [Job]) -> Market {
  running = Running(verdicts)
  wheels = Offers(jobs, :wheel, verdicts.wheels.traffic, running.wheels)
  rails = Offers(jobs, :rail, verdicts.rails.traffic, running.rails)
  Market { running, wheels, rails }
}

// Returns the position of the job that saves the most for its cost, and never proposes it again.
fn Market.take_best(edit self) -> Size? {
  (wheel, rail) = (@wheels.best(), @rails.best())
  if rail.beats(wheel) { return @rails.withdraw(rail) }
  if wheel.saving > 0 { @wheels.withdraw(wheel) } else { none }
}

// A job changes the savings on the opposite side, and none on its own.
fn Market.carry_out(edit self, verdicts: Verdicts, job: Job) {
  @running.carry_out(verdicts, Repair { part: job.part, index: job.index })
  if job.mate is some(index) {
    @running.carry_out(verdicts, Repair { part: job.part, index })
  }

  match job.part {
    :wheel => @rails.update(@running.rails)
    :rail => @wheels.update(@running.wheels)
  }
}

fn Offers.new(jobs: [Job], part: Part, traffic: [u32], standings: Standings) -> Offers {
  var all = List<Offer>()
  for at, job in jobs {
    if job.part != part { continue }
    all.push(Offer {
      bid: Bid { at, saving: 0, cost: job.cost },
      index: job.index,
      mate: job.mate else job.index,
      traffic: traffic[job.index],
      mate_traffic: if job.mate is some(mate) { traffic[mate] } else { 0 },
    })
  }

  var offers = Offers { tops: List.filled(all.size.ceil_div(stripe_rails), no_bid), all }
  offers.update(standings)
  offers
}

fn Offers.update(edit self, standings: Standings) {
  for edit offer in @all {
    saving = i128(standings.gain(offer.index)) * offer.traffic
      + i128(standings.gain(offer.mate)) * offer.mate_traffic
    offer.bid.saving = max(saving, 0)
  }

  for s in 0..@tops.size { @find_top(s) }
}

inline fn Standings.gain(self, index: Size) -> Int {
  @gains[index / stripe_rails][index % stripe_rails]
}

fn Offers.best(self) -> Bid {
  var best = no_bid
  for bid in @tops {
    if bid.beats(best) { best = bid }
  }

  best
}

fn Offers.withdraw(edit self, bid: Bid) -> Size {
  i = @all.partition_point(offer => offer.bid.at < bid.at)
  @all[i] = Offer { ..@all[i], bid: Bid { ..bid, saving: 0 }, traffic: 0, mate_traffic: 0 }
  @find_top(i / stripe_rails)
  bid.at
}

inline fn Offers.find_top(edit self, s: Size) {
  var top = no_bid
  for offer in @all.chunk_up_to(s, stripe_rails) {
    if offer.bid.beats(top) { top = offer.bid }
  }

  @tops[s] = top
}

// Whether it saves more for each unit of cost.
inline fn Bid.beats(self, other: Bid) -> Bool {
  claim result == (@saving * other.cost > other.saving * @cost)

  if @cost == other.cost { return @saving > other.saving }
  long_product(@saving, other.cost) > long_product(other.saving, @cost)
}

const word_range: i128 = 1 << 64

// A saving times a cost can overflow an i128, so this returns its high part and its low 64 bits.
inline fn long_product(saving: Saving, cost: Cost) -> (i128, i128) {
  claim result.0 * word_range + result.1 == saving * cost, 0 <= result.1 < word_range

  low = saving % word_range * cost
  (saving / word_range * cost + low / word_range, low % word_range)
}
