// The plan for turning and grinding, as CSV, and the warnings that go with it.
import ./findings { Findings }
import ./intake { SetAside }
import ./jobs { Job }
import ./lengths { in_millimeters }
import ./outline { Part }
import ./repairs { Miss, Pick, Plan, Side }
import ./rows { csv_row }
import ./settings { Costs, Settings }
import ./survey { Group, Member, Survey }
import ./zone { Zone }

const header = "rank,job,name,mate,cut_mm,cost,saves,bad_traffic_left\n"

// Each warning is one line.
pub data Printout { csv: Text, warnings: List<Text> }

pub fn printout(
  survey: Survey,
  set_aside: [SetAside],
  settings: Settings,
  costs: Costs,
) -> Printout {
  found = Findings(survey, settings)
  turns = jobs_for(survey.wheels, found.verdicts.wheels, settings.zone(:wheel), costs)
  grinds = jobs_for(survey.rails, found.verdicts.rails, settings.zone(:rail), costs)
  plan = repairs.plan(found.verdicts, turns + grinds, costs.budget)
  warnings = stand_in_warnings(:wheel, survey.wheels, found.verdicts.wheels)
    + stand_in_warnings(:rail, survey.rails, found.verdicts.rails)
    + mate_warnings(plan.ranked, survey.wheels.members, set_aside)
    + plan.missed.map(miss => due_warning(survey, miss))
  Printout { csv: as_csv(survey, plan, found.bad.traffic), warnings }
}

fn as_csv(survey: Survey, plan: Plan, bad_traffic: i128) -> Text {
  var out: Text = header, left = bad_traffic
  for i, pick in plan.ranked {
    left -= pick.saving
    (job, saves) = (pick.job, "{pick.saving}")
    out.add(
      csv_row(["{i + 1}", verb(job.part)] + work(survey, job) + ["{job.cost}", saves, "{left}"])
    )
  }

  for pick in plan.too_worn {
    (job, saves) = (pick.job, "{pick.saving}")
    out.add(csv_row(["", "too worn to {verb(job.part)}"] + work(survey, job) + ["", saves, ""]))
  }

  out
}

fn jobs_for(group: Group, side: Side, zone: Zone, costs: Costs) -> List<Job> {
  target = if group.target is some(given) { given } else { group.members[side.target].profile }
  jobs.list(zone, group.members, target.unpack(), costs)
}

table verb(part: Part) -> Str {
  :wheel => "turn"
  :rail  => "grind"
}

// The cells for a job's name, mate and cut.
fn work(survey: Survey, job: Job) -> List<Text> {
  mate = if job.mate is some(index) { name_of(survey, job.part, index) } else { "" }
  [name_of(survey, job.part, job.index), mate, in_millimeters(job.cut)]
}

fn name_of(survey: Survey, part: Part, index: Size) -> Text {
  if part is :wheel { survey.wheels.name_of(index) } else { survey.rails.name_of(index) }
}

fn stand_in_warnings(part: Part, group: Group, side: Side) -> List<Text> {
  if group.target is not none { return [] }
  ["no target for {part.name}s: cuts are to the shape of {group.name_of(side.target)}"]
}

// The lathe cuts both wheels of an axle, even if one of them couldn't be surveyed.
fn mate_warnings(ranked: [Pick], wheels: [Member], set_aside: [SetAside]) -> List<Text> {
  var set_aside_on = Map<Text, Text>()
  for each in set_aside {
    if each.listing is some(listing) and listing.axle is some(axle) {
      set_aside_on[axle] = listing.name
    }
  }

  ranked.filter_map(pick => {
    if pick.job.part is :rail { return none }
    wheel = wheels[pick.job.index].listing
    mate = try set_aside_on.get(try wheel.axle)
    "unchecked mate: turning {wheel.name} also cuts {mate}, which is set aside"
  })
}

fn due_warning(survey: Survey, miss: Miss) -> Text {
  job = miss.job
  var names = name_of(survey, job.part, job.index)
  if job.mate is some(index) { names.add(" and {name_of(survey, job.part, index)}") }
  "due but not ranked: {verb(job.part)} {names}: {miss.obstacle.description}"
}
