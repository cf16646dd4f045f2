// Ranks whole jobs within a budget: the due ones first, then the rest by their saving for the cost.
part of repairs

pub data Pick { job: Job, saving: i128 }

// Why a job can't be ranked. The first that applies is the one that's given.
pub table Obstacle | description: Str {
  too_worn         | "too worn"
  over_budget      | "over the budget"
  no_help          | "doesn't help"
}

// A due job that got no rank.
pub data Miss { job: Job, obstacle: Obstacle }

// A ranked job's saving is after those above it. One that's too worn has what it would save alone.
pub data Plan { ranked: List<Pick>, too_worn: List<Pick>, missed: List<Miss> }

// The due jobs go in the order of `jobs`. Among others that save the same for their cost, wheels
// come before rails, and then it's that order.
pub fn plan(verdicts: Verdicts, jobs: [Job], budget: u32?) -> Plan {
  claim is_sound(verdicts, result.ranked, budget)

  // Each ranked job is one of those given, whole. It isn't too worn, and would help by itself.
  claim every pick in result.ranked {
    jobs.has(pick.job) and not pick.job.is_too_worn and saved_alone(verdicts, pick.job) > 0
  }

  // No job that isn't due is ranked above one that is.
  claim every i in 0..result.ranked.size {
    every j in 0..i {
      result.ranked[j].job.is_due or not result.ranked[i].job.is_due
    }
  }

  // Each due job has its turn, in the order given. It's ranked unless something is in its way, and
  // then it's missed, for that reason.
  claim opens_with(result.ranked, taken_in_turn(verdicts, jobs.filter(job => job.is_due), budget))
  claim result.missed == missed_in_turn(verdicts, jobs.filter(job => job.is_due), budget)

  // No booked work goes unmentioned.
  claim every job in jobs {
    not job.is_due or is_mentioned(job, result.ranked, result.missed)
  }

  // The others that are listed are just the too-worn ones that would help, in the order given.
  claim result.too_worn.map(pick => pick.job)
    == jobs.filter(job => job.is_too_worn and saved_alone(verdicts, job) > 0)
  claim every pick in result.too_worn { pick.saving == saved_alone(verdicts, pick.job) }

  nothing_done = verdicts.nothing_done()
  var others = List<Job>(), too_worn = List<Pick>()
  for job in jobs {
    saving = verdicts.job_saving(nothing_done, job)
    proof job_saving_is_exact(verdicts, nothing_done, [], job)
    if saving <= 0 { continue }
    if job.is_too_worn {
      too_worn.push(Pick { job, saving })
    } else if not job.is_due {
      others.push(job)
    }
  }

  (ranked, missed) = rank_jobs(verdicts, jobs.filter(job => job.is_due), others, budget)
  Plan { ranked, too_worn, missed }
}

// Each of the `others` would help by itself, and isn't too worn.
fn rank_jobs(
  verdicts: Verdicts,
  due: [Job],
  others: [Job],
  budget: u32?,
) -> (List<Pick>, List<Miss>) {
  proved require every job in due { job.is_due }
  proved require every job in others { not job.is_due and could_help(verdicts, job) }
  claim is_sound(verdicts, result.0, budget)
  claim every pick in result.0 {
    (due.has(pick.job) or others.has(pick.job)) and could_help(verdicts, pick.job)
  }

  claim opens_with(result.0, taken_in_turn(verdicts, due, budget))
  claim result.1 == missed_in_turn(verdicts, due, budget)
  claim every job in due { is_mentioned(job, result.0, result.1) }

  nothing_done = verdicts.nothing_done()
  var done = copy nothing_done, ranked = List<Pick>(), missed = List<Miss>(), spent: i128 = 0
  var market = Market(verdicts, others)

  // Each job gets one turn at most.
  for turn in 0..due.size + others.size {
    invariant records(verdicts, done, steps_in(ranked))
    invariant spent == ranked.sum(pick => pick.job.cost)
    invariant is_sound(verdicts, ranked, budget)
    invariant if turn <= due.size { ranked == taken_in_turn(verdicts, due[..turn], budget) }
    invariant missed == missed_in_turn(verdicts, due[..min(turn, due.size)], budget)
    invariant every job in due[..min(turn, due.size)] { is_mentioned(job, ranked, missed) }

    invariant if turn >= due.size { opens_with(ranked, taken_in_turn(verdicts, due, budget)) }
    invariant if turn <= due.size {
      every pick in ranked { pick.job.is_due }
    }

    job = if turn < due.size { due[turn] } else { others[market.take_best() else break] }
    if job.is_too_worn {
      missed.push(Miss { job, obstacle: :too_worn })
      continue
    }

    // The money left only falls, so a job that doesn't fit now never will.
    if budget is some(limit) and spent + job.cost > limit {
      if job.is_due { missed.push(Miss { job, obstacle: :over_budget }) }
      continue
    }

    // The market only chooses the job. What's recommended is worked out afresh.
    saving = verdicts.job_saving(done, job)
    proof job_saving_is_exact(verdicts, done, steps_in(ranked), job)
    proof job_saving_is_exact(verdicts, nothing_done, [], job)
    if job.is_due and (saving <= 0 or verdicts.job_saving(nothing_done, job) <= 0) {
      missed.push(Miss { job, obstacle: :no_help })
      continue
    }

    if saving <= 0 { panic("the running savings are wrong") }

    proof uncut_overlaps_none(verdicts, done, ranked, job)
    ranked.push(Pick { job, saving })
    spent += job.cost
    market.carry_out(verdicts, job)
    done.set(Repair { part: job.part, index: job.index }, true)
    if job.mate is some(index) { done.set(Repair { part: job.part, index }, true) }
  }

  (ranked, missed)
}

// A wheel's pairings are all with rails, so what turning it saves doesn't depend on its mate.
fn Verdicts.job_saving(self, done: Each<Bool>, job: Job) -> i128 {
  require done.wheels.size == @wheels.traffic.size, done.rails.size == @rails.traffic.size
  claim is_uncut(done, job), result == saved_by_job(self, done, job)

  is_cut = done.of(job.part)
  if is_cut[job.index] or is_cut[job.mate else job.index] { panic("a profile is in just one job") }

  own = @saving(done, Repair { part: job.part, index: job.index })
  if job.mate is some(index) { own + @saving(done, Repair { part: job.part, index }) } else { own }
}
