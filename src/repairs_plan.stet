// Ranks whole jobs within a budget: the due ones first, then the rest by their saving for the cost.
part of repairs

pub data Pick { job: Job, saving: i128 }

// Why a job can't be ranked. The first that applies is the one that's given.
pub table Obstacle | description: Str {
  too_worn         | "too worn"
  over_budget      | "over the budget"
  no_help          | "doesn't help"
}

// A due job that got no rank.
pub data Miss { job: Job, obstacle: Obstacle }

// A ranked job's saving is after those above it. One that's too worn has what it would save alone.
pub data Plan { ranked: List<Pick>, too_worn: List<Pick>, missed: List<Miss> }

// The due jobs go in the order of `jobs`. Among others that save the same for their cost, wheels
// come before rails, and then it's that order.
pub fn plan(verdicts: Verdicts, jobs: [Job], budget: u32?) -> Plan {
  claim is_sound(verdicts, result.ranked, budget)

  // Each ranked job is one of those given, whole. It isn't too worn, and would help by itself.
  claim every pick in result.ranked {
    jobs.has(pick.job) and not pick.job.is_too_worn and saved_alone(verdicts, pick.job) > 0
  }

  // No job that isn't due is ranked above one that is.
  claim every i in 0..result.ranked.size {
    every j in 0..i {
      result.ranked[j].job.is_due or not result.ranked[i].job.is_due
    }
  }

  // Each due job has its turn, in the order given. It's ranked unless something is in its way, and
  // then it's missed, for that reason.
  claim opens_with(result.ranked, taken_in_turn(verdicts, jobs.filter(job => job.is_due), budget))
  claim result.missed == missed_in_turn(verdicts, jobs.filter(job => job.is_due), budget)

  // No booked work goes unmentioned.
  claim every job in jobs {
    not job.is_due or is_mentioned(job, result.ranked, result.missed)
  }

  // The others that are listed are just the too-worn ones that would help, in the order given.
  claim result.too_worn.map(pick => pick.job)
    == jobs.filter(job => job.is_too_worn and saved_alone(verdicts, job) > 0)
  claim every pick in result.too_worn { pick.saving == saved_alone(verdicts, pick.job) }

  var draft = Draft(verdicts, budget)
  var due = List<Candidate>(), others = List<Candidate>(), too_worn = List<Pick>()
  for at, job in jobs {
    invariant jobs_of(due) == jobs[..at].filter(each => each.is_due)
    invariant every each in due { each.job.is_due and jobs.has(each.job) }
    invariant every each in others { not each.job.is_due and jobs.has(each.job) }
    invariant every listed in jobs[..at] {
      not listed.is_due or any each in due { each.job == listed }
    }

    saving = verdicts.job_saving(draft.done, job)
    proof job_saving_is_exact(verdicts, draft.done, [], job)
    candidate = Candidate { job, saving_alone: saving }
    if job.is_due { due.push(candidate) } else { others.push(candidate) }
    if job.is_too_worn and saving > 0 { too_worn.push(Pick { job, saving }) }
  }

  missed = draft.rank_due(verdicts, due)
  draft.rank_by_value(verdicts, others)
  Plan { ranked: draft.ranked, too_worn, missed }
}

// A job, and what it would save if it were the only one done.
data Candidate { job: Job, saving_alone: i128 }

// A plan in the making. `done` marks the profiles that the ranked jobs cut.
data Draft { budget: u32?, ranked: List<Pick>, spent: i128, done: Each<Bool> }

fn Draft.new(verdicts: Verdicts, budget: u32?) -> Draft {
  Draft { budget, ranked: [], spent: 0, done: verdicts.nothing_done() }
}

// Gives each due job one turn, in order, and returns those that got no rank.
fn Draft.rank_due(edit self, verdicts: Verdicts, due: [Candidate]) -> List<Miss> {
  proved require @is_consistent(verdicts), @ranked.is_empty(), have_true_savings(verdicts, due)
  claim @is_consistent(verdicts), @budget == old @budget
  claim @ranked == taken_in_turn(verdicts, jobs_of(due), @budget)
  claim result == missed_in_turn(verdicts, jobs_of(due), @budget)
  claim every pick in @ranked { is_fair_pick(verdicts, due, pick) }
  claim every each in due { is_mentioned(each.job, @ranked, result) }

  var missed = List<Miss>()
  for candidate in due {
    if @try_to_rank(verdicts, candidate) is some(obstacle) {
      missed.push(Miss { job: candidate.job, obstacle })
    }
  }

  missed
}

// Ranks the job that saves the most for its cost, again and again.
fn Draft.rank_by_value(edit self, verdicts: Verdicts, others: [Candidate]) {
  proved require @is_consistent(verdicts), have_true_savings(verdicts, others)
  claim @is_consistent(verdicts), @budget == old @budget
  claim is_extended(verdicts, old @ranked, @ranked, others)

  // The money left only falls, so what's in a job's way now always will be.
  open = others.filter(each => @lasting_obstacle(each) is none)
  var market = Market(verdicts, open.map(each => each.job), @ranked.map(pick => pick.job))
  while market.take_best() is some(at) {
    invariant @is_consistent(verdicts), @budget == old @budget
    invariant is_extended(verdicts, old @ranked, @ranked, others)

    // The market only chooses the job. What's recommended is worked out afresh.
    match @try_to_rank(verdicts, open[at]) {
      none => market.carry_out(verdicts, open[at].job)
      some(:over_budget) => {}
      some(:too_worn | :no_help) => panic("the running savings are wrong")
    }
  }
}

// Gives the job the next rank, or else returns the first thing that's in its way.
fn Draft.try_to_rank(edit self, verdicts: Verdicts, candidate: Candidate) -> Obstacle? {
  proved require @is_consistent(verdicts),
    candidate.saving_alone == saved_alone(verdicts, candidate.job)
  claim @is_consistent(verdicts), @budget == old @budget
  claim result == obstacle_to(verdicts, candidate.job, old @ranked, @budget)
  claim @ranked == after_turn(verdicts, candidate.job, old @ranked, @budget)

  if @lasting_obstacle(candidate) is some(obstacle) { return obstacle }

  job = candidate.job
  saving = verdicts.job_saving(@done, job)
  proof job_saving_is_exact(verdicts, @done, steps_in(@ranked), job)
  if saving <= 0 { return :no_help }

  proof uncut_overlaps_none(verdicts, @done, @ranked, job)
  @ranked.push(Pick { job, saving })
  @spent += job.cost
  for repair in repairs_in(job) { @done.set(repair, true) }
  none
}

// Returns the first thing in a job's way that ranking other jobs can't remove.
fn Draft.lasting_obstacle(self, candidate: Candidate) -> Obstacle? {
  if candidate.job.is_too_worn { return :too_worn }
  if @budget is some(limit) and @spent + candidate.job.cost > limit { return :over_budget }
  if candidate.saving_alone <= 0 { :no_help } else { none }
}

// A job repairs its own wheel or rail, and then any mate.
fn repairs_in(job: Job) -> List<Repair> {
  own = Repair { part: job.part, index: job.index }
  if job.mate is some(index) { [own, Repair { part: job.part, index }] } else { [own] }
}

// A wheel's pairings are all with rails, so what turning it saves doesn't depend on its mate.
fn Verdicts.job_saving(self, done: Each<Bool>, job: Job) -> i128 {
  require done.wheels.size == @wheels.traffic.size, done.rails.size == @rails.traffic.size
  claim is_uncut(done, job), result == saved_by_job(self, done, job)

  var total: i128 = 0
  for repair in repairs_in(job) {
    if done.of(repair.part)[repair.index] { panic("a profile is in just one job") }
    total += @saving(done, repair)
  }

  total
}
