// The jobs that a plan chooses from. A job grinds one rail, or turns one wheel and any mate.
import parallel
import ./cuts
import ./outline { Part }
import ./profile { Profile }
import ./settings { Costs }
import ./survey { Member }
import ./zone { Zone }

pub type Cost = Int where it > 0

// `index` and `mate` are positions among the members of `part`, and `cut` is in micrometers.
pub data Job {
  part: Part,
  index: Size,
  mate: Size?,
  cut: Size,
  cost: Cost,
  is_too_worn: Bool,
  is_due: Bool,
} where if mate is some(later) { index < later } else { true }

pub spec fn Job.has(self, member: Int) -> Bool { @index == member or @mate == member }

// Returns the jobs for all the wheels or all the rails, in the order of the list.
pub fn list(zone: Zone, members: [Member], target: Profile, costs: Costs) -> List<Job> {
  // Every member is in a job, and no job comes twice.
  claim every i in 0..members.size {
    any job in result { job.has(i) }
  }

  claim every j in 1..result.size { result[j - 1].index < result[j].index }

  claim every job in result {
    job.part == zone.part
      and keeps_mates_together(job, members)
      and has_deepest_cut(job, zone, members, target)
      and is_priced(job, costs)
      and job.is_too_worn == exceeds_spare(job, members)
      and job.is_due == has_due_member(job, members)
  }

  depths = parallel.map(members, member => cuts.depth(zone, member.profile.unpack(), target))
  var jobs = List<Job>()
  for index, mate in find_mates(members) {
    invariant every i in 0..members.size {
      if i < index or (any j in 0..index { are_mates(members, i, j) }) {
        any job in jobs { job.has(i) }
      }
    }

    if mate is some(earlier) and earlier < index { continue }
    other = mate else index
    cut = max(depths[index], depths[other])
    jobs.push(Job {
      part: zone.part,
      index,
      mate,
      cut,
      cost: cost_of(zone.part, cut, costs),
      is_too_worn: not can_spare(members[index], cut) or not can_spare(members[other], cut),
      is_due: members[index].listing.is_due or members[other].listing.is_due,
    })
  }

  jobs
}

// Returns where each member's mate is. One that was set aside isn't a member, and so isn't found.
fn find_mates(members: [Member]) -> List<Size?> {
  claim result.size == members.size
  claim every i in 0..members.size {
    every j: Int { (result[i] == j) == are_mates(members, i, j) }
  }

  var mates = List<Size?>(), first_on = Map<Text, Size>()
  for i, member in members {
    invariant mates.size == i
    invariant every a in 0..i {
      every b: Int { (mates[a] == b) == (b < i and are_mates(members, a, b)) }
    }

    invariant every axle, first in first_on { first < i and members[first].listing.axle == axle }
    invariant every a in 0..i {
      if members[a].listing.axle is some(axle) { first_on.has(axle) }
    }

    mates.push(none)
    axle = member.listing.axle else continue
    first = first_on.get_or_insert(axle, i)
    if first == i { continue }
    if mates[first] is not none { panic("a list with three wheels on an axle is refused") }
    (mates[first], mates[i]) = (i, first)
  }

  mates
}

fn cost_of(part: Part, cut: Size, costs: Costs) -> Cost {
  match part {
    :wheel => costs.turn_cost
    :rail => costs.pass_cost * max(cut.ceil_div(costs.pass_depth.units), 1)
  }
}

fn can_spare(member: Member, cut: Size) -> Bool {
  if member.listing.spare is some(spare) { cut <= spare } else { true }
}

spec fn are_mates(members: [Member], a: Int, b: Int) -> Bool {
  0 <= a < members.size
    and 0 <= b < members.size
    and a != b
    and members[a].listing.axle is not none
    and members[a].listing.axle == members[b].listing.axle
}

// Whether the job has one member, and with it just those that are on the same axle.
spec fn keeps_mates_together(job: Job, members: [Member]) -> Bool {
  job.index < members.size
    and every other: Int { (job.mate == other) == are_mates(members, job.index, other) }
}

// Whether the job's cut is one of its members' own, and no less than the other's.
spec fn has_deepest_cut(job: Job, zone: Zone, members: [Member], target: Profile) -> Bool {
  other = job.mate else job.index
  other < members.size and any a: Int {
    cuts.is_cut(zone, members[job.index].profile.cells, target, a) and any b: Int {
      cuts.is_cut(zone, members[other].profile.cells, target, b) and job.cut == max(a, b)
    }
  }
}

// Grinding is paid for by whole passes: the fewest that reach the cut, and at least one.
spec fn is_priced(job: Job, costs: Costs) -> Bool {
  if job.part is :wheel { return job.cost == costs.turn_cost }
  (passes, depth) = (job.cost / costs.pass_cost, costs.pass_depth.units)
  job.cost == passes * costs.pass_cost
    and passes * depth >= job.cut
    and (passes == 1 or (passes - 1) * depth < job.cut)
}

spec fn exceeds_spare(job: Job, members: [Member]) -> Bool {
  any i in 0..members.size {
    job.has(i) and members[i].listing.spare is some(spare) and job.cut > spare
  }
}

spec fn has_due_member(job: Job, members: [Member]) -> Bool {
  any i in 0..members.size { job.has(i) and members[i].listing.is_due }
}
