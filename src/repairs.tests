import random

// Each row is a wheel, with an x for each rail that it fits badly. The targets come last.
fn verdicts_of(wheels: List<u32>, rails: List<u32>, rows: [Str]) -> Verdicts {
  verdicts_from(
    Side { traffic: wheels, target: wheels.size - 1 },
    Side { traffic: rails, target: rails.size - 1 },
    rows.map(row => row.bytes.map(mark => mark == 'x')),
  )
}

fn verdicts_from(take wheels: Side, take rails: Side, rows: [List<Bool>]) -> Verdicts {
  var bad = List.filled(rails.traffic.size.ceil_div(64), List.filled(rows.size, u64(0)))
  for w, row in rows {
    for r, is_bad in row {
      if is_bad { bad[r / 64][w] |= u64(1) << (r % 64) }
    }
  }

  Verdicts { wheels, rails, bad }
}

fn step(part: Part, index: Size, saving: i128) -> Step {
  Step { repair: Repair { part, index }, saving }
}

test "a pairing that one repair cures isn't counted again for another" {
  verdicts = verdicts_of([10, 3, 0], [5, 2, 0], ["xx.", ".x.", "..."])
  expect rank(verdicts) == [step(:wheel, 0, 70), step(:wheel, 1, 6)]
}

test "traffic decides, and not the number of bad pairings" {
  verdicts = verdicts_of([1, 50, 0], [1, 1, 1, 0], ["xxxx", "x..x", "...."])
  expect rank(verdicts) == [step(:wheel, 1, 50), step(:wheel, 0, 3)]
}

test "a repair that only moves the trouble, or has no traffic, isn't recommended" {
  expect rank(verdicts_of([4, 0], [5, 5, 0], ["x.x", ".xx"])) == []
  expect rank(verdicts_of([0, 0], [5, 0], ["x.", ".."])) == []
}

test "a repair that would do no good by itself isn't recommended" {
  // Once the rail is ground, reshaping the second wheel would help too, but not before.
  expect rank(verdicts_of([9, 1, 0], [1, 0], ["x.", "xx", "x."])) == [step(:rail, 0, 9)]
}

test "the heaviest traffic doesn't overflow" {
  most = u32.max_value()
  expect rank(verdicts_of([most, 0], [most, most, 0], ["xx.", "..."]))
    == [step(:wheel, 0, 2 * i128(most) * most)]
}

fn recount(verdicts: Verdicts, repairs: [Repair]) -> i128 {
  var total: i128 = 0
  for w, wheel_traffic in verdicts.wheels.traffic {
    for r, rail_traffic in verdicts.rails.traffic {
      row = if repairs.has(Repair { part: :wheel, index: w }) { verdicts.wheels.target } else { w }
      column = if repairs.has(Repair { part: :rail, index: r }) { verdicts.rails.target } else { r }
      if verdicts.is_bad(row, column) { total += i128(wheel_traffic) * rail_traffic }
    }
  }

  total
}

// Tries every repair at every step, and counts everything again each time.
fn plain_rank(verdicts: Verdicts) -> List<Step> {
  helpful = (
    List.filled_by(verdicts.wheels.traffic.size, index => Repair { part: :wheel, index })
      + List.filled_by(verdicts.rails.traffic.size, index => Repair { part: :rail, index })
  ).filter(repair => recount(verdicts, [repair]) < recount(verdicts, []))
  var steps = List<Step>()
  loop {
    done = steps.map(each => each.repair)
    best = helpful.min_by(repair => recount(verdicts, done + [repair])) else return steps
    saving = recount(verdicts, done) - recount(verdicts, done + [best])
    if saving <= 0 { return steps }
    steps.push(Step { repair: best, saving })
  }
}

fn random_side(edit rng: random.Rng) -> Side {
  (size, unit) = (1 + rng.below(7), [1, 1, 1_000_000_000][rng.below(3)])
  Side { traffic: List.filled_by(size, _ => u32(rng.below(5) * unit)), target: rng.below(size) }
}

test "the ranking is the one that recounting everything gives" (seed: u32) {
  var rng = random.new(seed)
  (wheels, rails) = (random_side(edit rng), random_side(edit rng))
  bad = wheels.traffic.map(_ => rails.traffic.map(_ => rng.chance(0.4)))
  verdicts = verdicts_from(wheels, rails, bad)
  expect rank(verdicts) == plain_rank(verdicts)
}

// Only a few have any traffic, which keeps the plain ranking short.
fn long_side(edit rng: random.Rng, size: Size) -> Side {
  var traffic = List.filled(size, u32(0))
  for _ in 0..5 { traffic[rng.below(size)] = u32(1 + rng.below(3)) }
  traffic[size - 1] = 2
  Side { traffic, target: rng.below(size) }
}

test "so is a ranking of more than one stripe" (seed: u32, has_many_rails: Bool) {
  var rng = random.new(seed)
  (many, few) = (long_side(edit rng, 64 + rng.below(70)), random_side(edit rng))
  (wheels, rails) = if has_many_rails { (few, many) } else { (many, few) }
  bad = wheels.traffic.map(_ => rails.traffic.map(_ => rng.chance(0.4)))
  verdicts = verdicts_from(wheels, rails, bad)
  expect rank(verdicts) == plain_rank(verdicts)
}

fn job_for(part: Part, index: Size, cost: Cost = 1, mate: Size? = none) -> Job {
  Job { part, index, mate, cut: 0, cost, is_too_worn: false, is_due: false }
}

fn pick(job: Job, saving: i128) -> Pick { Pick { job, saving } }

test "a plan takes the best value first, and passes over what it can't afford" {
  verdicts = verdicts_of([10, 12, 1, 0], [1, 0], ["x.", "x.", "x.", ".."])
  (cheap, dear, small) = (job_for(:wheel, 0, 2), job_for(:wheel, 1, 3), job_for(:wheel, 2, 2))
  jobs = [small, dear, cheap]
  expect plan(verdicts, jobs, 5).ranked == [pick(cheap, 10), pick(dear, 12)]
  expect plan(verdicts, jobs, 4).ranked == [pick(cheap, 10), pick(small, 1)]
  expect plan(verdicts, jobs, 0).ranked == []
}

test "the harm to a mate counts against a job" {
  mates = job_for(:wheel, 0, mate: 1)
  harm = each(u32(4), 5, 6)
  verdicts = verdicts_of([5, harm, 0], [1, 1, 0], ["xx.", "...", "x.."])
  expect plan(verdicts, [mates], none).ranked == if harm == 4 { [pick(mates, 1)] } else { [] }
}

test "a job that's too worn is listed with what it would save alone, whatever the budget" {
  verdicts = verdicts_of([3, 4, 0], [5, 0], ["x.", "..", ".."])
  jobs = [0, 1].map(index => Job { ..job_for(:wheel, index, 9), is_too_worn: true })
  expect plan(verdicts, jobs + [job_for(:rail, 0)], each(u32(0), 99)).too_worn
    == [pick(jobs[0], 15)]
}

test "values are compared exactly, even where a saving times a cost overflows" {
  most = u32.max_value()
  wheels = Side { traffic: List.filled(600, most) + [0], target: 600 }
  rails = Side { traffic: [most - 1, most, 0], target: 2 }
  verdicts = verdicts_from(wheels, rails, List.filled(601, [true, true, false].list()))

  // With no discount they tie. With one, they differ by about one part in 10^16.
  discount = each(0, 1)
  first = job_for(:rail, 0, 4_000_000 * Int(most - 1))
  second = job_for(:rail, 1, 4_000_000 * Int(most) - discount)
  expect plan(verdicts, [first, second], none).ranked.map(each => each.job)
    == if discount == 0 { [first, second] } else { [second, first] }
}

fn due(job: Job) -> Job { Job { ..job, is_due: true } }

fn miss(job: Job, obstacle: Obstacle) -> Miss { Miss { job, obstacle } }

test "due jobs come first in the order given, and the rest get the money that's left" {
  verdicts = verdicts_of([10, 1, 2, 5, 0], [1, 0], ["x.", "x.", "x.", "x.", ".."])
  (best, good) = (job_for(:wheel, 0, 2), job_for(:wheel, 3))
  (worst, poor) = (due(job_for(:wheel, 1, 3)), due(job_for(:wheel, 2)))
  jobs = [best, worst, poor, good]
  expect plan(verdicts, jobs, none).ranked
    == [pick(worst, 1), pick(poor, 2), pick(best, 10), pick(good, 5)]
  expect plan(verdicts, jobs, 5).ranked == [pick(worst, 1), pick(poor, 2), pick(good, 5)]

  // One that doesn't fit holds up none of the others.
  expect plan(verdicts, jobs, 2).ranked == [pick(poor, 2), pick(good, 5)]
  expect plan(verdicts, jobs, 0).ranked == []
}

test "a due job is over the budget by the money left at its own turn" {
  verdicts = verdicts_of([1, 0, 1, 0, 1, 0], [1, 0], ["x.", "x.", "x.", "x.", "x.", ".."])
  jobs = [0, 1, 2, 3].map(index => due(job_for(:wheel, index, 2)))
  worn = Job { ..due(job_for(:wheel, 4, 9)), is_too_worn: true }
  expect plan(verdicts, jobs + [worn], 4).missed
    == [miss(jobs[1], :no_help), miss(jobs[3], :over_budget), miss(worn, :too_worn)]
}

test "a due job isn't ranked if it would do harm, or no good" {
  mates = due(job_for(:wheel, 0, mate: 1))
  verdicts = verdicts_of([5, each(u32(5), 6), 0], [1, 1, 0], ["xx.", "...", "x.."])
  expect plan(verdicts, [mates], none)
    == Plan { ranked: [], too_worn: [], missed: [miss(mates, :no_help)] }
}

test "nor if it only helps once another is done" {
  verdicts = verdicts_of([1, 0], [9, 1, 0], ["xxx", ".x."])
  (wheel, rail) = (due(job_for(:wheel, 0)), due(job_for(:rail, 1)))
  expect plan(verdicts, [wheel, rail], none).ranked == [pick(wheel, 9)]
}

test "a due job that saves nothing in its turn isn't ranked later, when it would" {
  // Grinding the first rail helps the first wheel until that's turned, and harms the second until
  // that is. It always helps the third.
  verdicts = verdicts_of([2, 1, 1, 0], [1, 5, 0], ["xx.", ".xx", "x..", "..."])
  (first, second, rail) = (due(job_for(:wheel, 0)), job_for(:wheel, 1), job_for(:rail, 0))
  expect plan(verdicts, [first, second, rail], none).ranked
    == [pick(first, 12), pick(second, 5), pick(rail, 1)]
  expect plan(verdicts, [first, second, due(rail)], none).ranked
    == [pick(first, 12), pick(second, 5)]
}

// Counts everything again, with these jobs done.
fn bad_after(verdicts: Verdicts, jobs: [Job]) -> i128 {
  var repairs = List<Repair>()
  for job in jobs {
    repairs.push(Repair { part: job.part, index: job.index })
    if job.mate is some(index) { repairs.push(Repair { part: job.part, index }) }
  }

  recount(verdicts, repairs)
}

// Tries every job at every step.
fn plain_plan(verdicts: Verdicts, jobs: [Job], budget: u32?) -> Plan {
  at_first = bad_after(verdicts, [])
  helpful = jobs
    .map(job => pick(job, at_first - bad_after(verdicts, [job])))
    .filter(each => each.saving > 0)
  too_worn = helpful.filter(each => each.job.is_too_worn)
  var ranked = List<Pick>(), missed = List<Miss>()
  for job in jobs.filter(each => each.is_due) {
    done = ranked.map(each => each.job)
    saving = bad_after(verdicts, done) - bad_after(verdicts, done + [job])
    if job.is_too_worn {
      missed.push(miss(job, :too_worn))
    } else if budget is some(limit) and (done + [job]).sum(each => Int(each.cost)) > limit {
      missed.push(miss(job, :over_budget))
    } else if saving > 0 and helpful.any(each => each.job == job) {
      ranked.push(pick(job, saving))
    } else {
      missed.push(miss(job, :no_help))
    }
  }

  loop {
    done = ranked.map(each => each.job)
    (before, spent) = (bad_after(verdicts, done), done.sum(job => Int(job.cost)))
    var best: Pick? = none
    for job in helpful.map(each => each.job).filter(each => not each.is_due) {
      if job.is_too_worn or (budget is some(limit) and spent + job.cost > limit) { continue }
      saving = before - bad_after(verdicts, done + [job])
      if saving * (best?.job.cost else 1) > (best?.saving else 0) * job.cost {
        best = pick(job, saving)
      }
    }

    next = best else return Plan { ranked, too_worn, missed }
    ranked.push(next)
  }
}

fn random_jobs(edit rng: random.Rng, verdicts: Verdicts) -> List<Job> {
  var jobs = List<Job>(), wheels = List.filled_by(verdicts.wheels.traffic.size, index => index)
  while not wheels.is_empty() {
    index = wheels.remove(0)
    has_mate = not wheels.is_empty() and rng.chance(0.5)
    mate: Size? = if has_mate { wheels.remove(rng.below(wheels.size)) } else { none }
    jobs.push(job_for(:wheel, index, 1 + rng.below(3), mate))
  }

  for index in 0..verdicts.rails.traffic.size { jobs.push(job_for(:rail, index, 1 + rng.below(3))) }
  jobs.map(job => Job { ..job, is_too_worn: rng.chance(0.15) })
}

test "the plan is the one that recounting everything gives" (seed: u32) {
  var rng = random.new(seed)
  for _ in 0..10 {
    (wheels, rails) = (random_side(edit rng), random_side(edit rng))
    bad = wheels.traffic.map(_ => rails.traffic.map(_ => rng.chance(0.4)))
    verdicts = verdicts_from(wheels, rails, bad)
    jobs = random_jobs(edit rng, verdicts)
    budget: u32? = if rng.chance(0.5) { u32(rng.below(9)) } else { none }
    expect plan(verdicts, jobs, budget) == plain_plan(verdicts, jobs, budget)

    share = [0.2, 0.6, 1.0][rng.below(3)]
    marked = jobs.map(job => Job { ..job, is_due: rng.chance(share) })
    expect plan(verdicts, marked, budget) == plain_plan(verdicts, marked, budget)
  }
}

test "jobs are ranked across stripes, with ties in the order given" {
  (part, count) = (each(Part.all), 150)
  many = Side { traffic: List.filled_by(count, i => u32(1 + i * 7 % 10)) + [0], target: count }
  one = Side { traffic: [1, 0], target: 1 }
  (wheels, rails) = if part is :wheel { (many, one) } else { (one, many) }
  bad = wheels.traffic.map(wheel => rails.traffic.map(rail => wheel > 0 and rail > 0))
  jobs = List.filled_by(count, index => job_for(part, index, 1 + index % 3))
  expect plan(verdicts_from(wheels, rails, bad), jobs, none).ranked.map(each => each.job)
    == jobs.sorted_by(job => -6 * Int(many.traffic[job.index]) / job.cost)
}
