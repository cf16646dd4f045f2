// What the claims on `plan` mean, and why they hold. None of this is in the built program.
part of repairs

// The jobs fit the budget, no two of them cut the same profile, and each lowers the bad traffic by
// just its saving, after those above it.
spec fn is_sound(verdicts: Verdicts, ranked: [Pick], budget: u32?) -> Bool {
  (if budget is some(limit) { ranked.sum(pick => pick.job.cost) <= limit } else { true })
    and (every i in 0..ranked.size {
      every j in 0..i { not overlap(ranked[j].job, ranked[i].job) }
    })
    and every i in 0..ranked.size {
      ranked[i].saving > 0
        and bad_traffic(verdicts, steps_in(ranked[..i + 1]))
          == bad_traffic(verdicts, steps_in(ranked[..i])) - ranked[i].saving
    }
}

// Whether the due jobs that are ranked are just these, and come first.
spec fn opens_with(ranked: [Pick], due: [Pick]) -> Bool {
  due.size <= ranked.size
    and ranked[..due.size] == due
    and every i in 0..ranked.size { ranked[i].job.is_due == (i < due.size) }
}

// Goes through the jobs in order, and takes each that has nothing in its way.
spec fn taken_in_turn(verdicts: Verdicts, jobs: [Job], budget: u32?) -> [Pick] {
  job = jobs.last() else return []
  after_turn(verdicts, job, taken_in_turn(verdicts, jobs[..jobs.size - 1], budget), budget)
}

spec fn after_turn(verdicts: Verdicts, job: Job, above: [Pick], budget: u32?) -> [Pick] {
  if obstacle_to(verdicts, job, above, budget) is none
      and i128.of(saved_after(verdicts, above, job)) is some(saving) {
    above + [Pick { job, saving }]
  } else {
    above
  }
}

// The rest of those jobs, each with what was in its way.
spec fn missed_in_turn(verdicts: Verdicts, jobs: [Job], budget: u32?) -> [Miss] {
  job = jobs.last() else return []
  earlier = jobs[..jobs.size - 1]
  missed = missed_in_turn(verdicts, earlier, budget)
  above = taken_in_turn(verdicts, earlier, budget)
  obstacle = obstacle_to(verdicts, job, above, budget) else return missed
  missed + [Miss { job, obstacle }]
}

// The first reason, if there is one, that a job can't be ranked just after those `above`.
spec fn obstacle_to(verdicts: Verdicts, job: Job, above: [Pick], budget: u32?) -> Obstacle? {
  if job.is_too_worn { return :too_worn }
  if budget is some(limit) and job.cost > limit - above.sum(pick => pick.job.cost) {
    return :over_budget
  }

  if saved_alone(verdicts, job) > 0 and saved_after(verdicts, above, job) > 0 { return none }
  :no_help
}

spec fn is_mentioned(job: Job, ranked: [Pick], missed: [Miss]) -> Bool {
  (any pick in ranked { pick.job == job }) or (any miss in missed { miss.job == job })
}

// Whether the draft's jobs are sound, and it has kept count of what they cut and cost.
spec fn Draft.is_consistent(self, verdicts: Verdicts) -> Bool {
  is_sound(verdicts, @ranked, @budget)
    and records(verdicts, @done, steps_in(@ranked))
    and @spent == @ranked.sum(pick => pick.job.cost)
}

spec fn have_true_savings(verdicts: Verdicts, candidates: [Candidate]) -> Bool {
  every each in candidates { each.saving_alone == saved_alone(verdicts, each.job) }
}

spec fn jobs_of(candidates: [Candidate]) -> [Job] { candidates.map(each => each.job) }

// Whether the job is one of the candidates, isn't too worn, and would help by itself.
spec fn is_fair_pick(verdicts: Verdicts, candidates: [Candidate], pick: Pick) -> Bool {
  (any each in candidates { each.job == pick.job })
    and not pick.job.is_too_worn
    and saved_alone(verdicts, pick.job) > 0
}

// Whether `after` is `before`, and then only fair picks from the candidates.
spec fn is_extended(verdicts: Verdicts, before: [Pick], after: [Pick], from: [Candidate]) -> Bool {
  before.size <= after.size
    and after[..before.size] == before
    and every i in before.size..after.size { is_fair_pick(verdicts, from, after[i]) }
}

spec fn saved_after(verdicts: Verdicts, above: [Pick], job: Job) -> Int {
  steps = steps_in(above)
  bad_traffic(verdicts, steps) - bad_traffic(verdicts, steps + steps_of(job))
}

spec fn overlap(a: Job, b: Job) -> Bool {
  a.part == b.part and (a.has(b.index) or a.has(b.mate else b.index))
}

spec fn saved_alone(verdicts: Verdicts, job: Job) -> Int {
  bad_traffic(verdicts, []) - bad_traffic(verdicts, steps_of(job))
}

// The repairs that the jobs amount to. `bad_traffic` doesn't look at a step's saving.
spec fn steps_in(ranked: [Pick]) -> [Step] {
  last = ranked.last() else return []
  steps_in(ranked[..ranked.size - 1]) + steps_of(last.job)
}

spec fn steps_of(job: Job) -> [Step] {
  own = step_for(job.part, job.index)
  if job.mate is some(mate) { [own, step_for(job.part, mate)] } else { [own] }
}

spec fn step_for(part: Part, index: Size) -> Step {
  Step { repair: Repair { part, index }, saving: 0 }
}

spec fn is_uncut(done: Each<Bool>, job: Job) -> Bool {
  done.of(job.part).get(job.index) == false
    and done.of(job.part).get(job.mate else job.index) == false
}

spec fn saved_by_job(verdicts: Verdicts, done: Each<Bool>, job: Job) -> Int {
  (part, count) = (job.part, done.of(opposite(job.part)).size)
  saved(verdicts, done, Repair { part, index: job.index }, count)
    + if job.mate is some(index) { saved(verdicts, done, Repair { part, index }, count) } else { 0 }
}

// A job is one repair, or two in a row, of which the first doesn't change what the second saves.
proof fn job_saving_is_exact(verdicts: Verdicts, done: Each<Bool>, steps: [Step], job: Job) {
  require records(verdicts, done, steps), is_uncut(done, job)
  claim bad_traffic(verdicts, steps) - bad_traffic(verdicts, steps + steps_of(job))
    == saved_by_job(verdicts, done, job)

  first = step_for(job.part, job.index)
  saving_is_exact(verdicts, done, steps, first)
  if job.mate is some(mate) {
    second = step_for(job.part, mate)
    halfway = with_done(done, first.repair)
    saving_is_exact(verdicts, halfway, steps + [first], second)
    own_side_doesnt_matter(verdicts, done, halfway, second.repair, done.of(opposite(job.part)).size)
  }
}

proof fn uncut_overlaps_none(verdicts: Verdicts, done: Each<Bool>, ranked: [Pick], job: Job) {
  require records(verdicts, done, steps_in(ranked)), is_uncut(done, job)
  claim every pick in ranked { not overlap(pick.job, job) }

  steps_cover(ranked, job.part, job.index)
  steps_cover(ranked, job.part, job.mate else job.index)
}

proof fn steps_cover(ranked: [Pick], part: Part, index: Int) {
  claim every pick in ranked {
    if pick.job.part == part and pick.job.has(index) { is_repaired(steps_in(ranked), part, index) }
  }

  if ranked.size > 0 { steps_cover(ranked[..ranked.size - 1], part, index) }
}

fn with_done(take done: Each<Bool>, repair: Repair) -> Each<Bool> {
  done.set(repair, true)
  done
}

proof fn own_side_doesnt_matter(
  verdicts: Verdicts,
  a: Each<Bool>,
  b: Each<Bool>,
  repair: Repair,
  count: Int,
) {
  require a.of(opposite(repair.part)) == b.of(opposite(repair.part))
  claim saved(verdicts, a, repair, count) == saved(verdicts, b, repair, count)

  if count > 0 { own_side_doesnt_matter(verdicts, a, b, repair, count - 1) }
}
