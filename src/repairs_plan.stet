// Ranks whole jobs by what they save for their cost, within a budget.
part of repairs

pub data Pick { job: Job, saving: i128 }

// A ranked job's saving is after those above it. One that's too worn has what it would save alone.
pub data Plan { ranked: List<Pick>, too_worn: List<Pick> }

// Among jobs that save the same for their cost, wheels come before rails, and then it's the order
// of `jobs`.
pub fn plan(verdicts: Verdicts, jobs: [Job], budget: u32?) -> Plan {
  nothing_done = verdicts.nothing_done()
  var possible = List<Job>(), too_worn = List<Pick>()
  for job in jobs {
    saving = verdicts.job_saving(nothing_done, job)
    if saving <= 0 { continue }
    if job.is_too_worn { too_worn.push(Pick { job, saving }) } else { possible.push(job) }
  }

  Plan { ranked: rank_jobs(verdicts, possible, budget), too_worn }
}

fn rank_jobs(verdicts: Verdicts, jobs: [Job], budget: u32?) -> List<Pick> {
  var done = verdicts.nothing_done(), ranked = List<Pick>(), spent: i128 = 0
  var market = Market(verdicts, jobs)
  while market.take_best() is some(at) {
    // The money left only falls, so a job that doesn't fit now never will.
    job = jobs[at]
    if budget is some(limit) and spent + job.cost > limit { continue }

    // The market only chooses the job. What's recommended is worked out afresh.
    saving = verdicts.job_saving(done, job)
    if saving <= 0 { panic("the running savings are wrong") }

    ranked.push(Pick { job, saving })
    spent += job.cost
    market.carry_out(verdicts, job)
    done.set(Repair { part: job.part, index: job.index }, true)
    if job.mate is some(index) { done.set(Repair { part: job.part, index }, true) }
  }

  ranked
}

// A wheel's pairings are all with rails, so what turning it saves doesn't depend on its mate.
fn Verdicts.job_saving(self, done: Each<Bool>, job: Job) -> i128 {
  is_cut = done.of(job.part)
  if is_cut[job.index] or is_cut[job.mate else job.index] { panic("a profile is in just one job") }

  own = @saving(done, Repair { part: job.part, index: job.index })
  if job.mate is some(index) { own + @saving(done, Repair { part: job.part, index }) } else { own }
}
