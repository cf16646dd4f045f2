// The plan for turning and grinding, as CSV.
import ./findings { Findings }
import ./jobs { Job }
import ./lengths { in_millimeters }
import ./outline { Part }
import ./repairs { Side }
import ./rows { csv_row }
import ./settings { Costs, Settings }
import ./survey { Group, Survey }
import ./zone { Zone }

const header = "rank,job,name,mate,cut_mm,cost,saves,bad_traffic_left\n"

pub fn text(survey: Survey, settings: Settings, costs: Costs) -> Text {
  found = Findings(survey, settings)
  turns = jobs_for(survey.wheels, found.verdicts.wheels, settings.zone(:wheel), costs)
  grinds = jobs_for(survey.rails, found.verdicts.rails, settings.zone(:rail), costs)
  plan = repairs.plan(found.verdicts, turns + grinds, costs.budget)

  var out: Text = header, left = found.bad.traffic
  for i, pick in plan.ranked {
    left -= pick.saving
    (job, saves) = (pick.job, "{pick.saving}")
    out.add(
      csv_row(["{i + 1}", verb(job.part)] + work(survey, job) + ["{job.cost}", saves, "{left}"])
    )
  }

  for pick in plan.too_worn {
    (job, saves) = (pick.job, "{pick.saving}")
    out.add(csv_row(["", "too worn to {verb(job.part)}"] + work(survey, job) + ["", saves, ""]))
  }

  out
}

fn jobs_for(group: Group, side: Side, zone: Zone, costs: Costs) -> List<Job> {
  target = if group.target is some(given) { given } else { group.members[side.target].profile }
  jobs.list(zone, group.members, target.unpack(), costs)
}

table verb(part: Part) -> Str {
  :wheel => "turn"
  :rail  => "grind"
}

// The cells for a job's name, mate and cut.
fn work(survey: Survey, job: Job) -> List<Text> {
  members = if job.part is :wheel { survey.wheels.members } else { survey.rails.members }
  mate = if job.mate is some(index) { members[index].name } else { "" }
  [members[job.index].name, mate, in_millimeters(job.cut)]
}
