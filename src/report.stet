// The survey's report, as text for a terminal.
import printf
import unicode
import ./findings { Findings, Tally }
import ./intake { SetAside }
import ./lengths { in_millimeters }
import ./pairing { Fault, Fit }
import ./repairs { Side, Verdicts }
import ./settings { Settings }
import ./survey { Group, Survey }

pub fn text(survey: Survey, set_aside: [SetAside], settings: Settings) -> Text {
  found = Findings(survey, settings)
  (every_pairing, bad) = (findings.every_pairing(survey), found.bad)
  var sections: List<Text> = [summary(survey, settings, bad, every_pairing)]
  if not set_aside.is_empty() { sections.push(set_aside_section(set_aside)) }
  for fault in Fault.all {
    tally = found.by_fault[Int(fault)]
    sections.push(fault_section(survey, settings, fault, tally, every_pairing.traffic))
  }

  sections.push(repair_section(survey, found.verdicts, bad.traffic))
  sections.join("\n")
}

fn summary(survey: Survey, settings: Settings, bad: Tally, every_pairing: Tally) -> Text {
  wheels = survey.wheels.members.size.with_noun("wheel", "wheels")
  rails = survey.rails.members.size.with_noun("rail", "rails")
  shifts = (2 * settings.sweep().steps + 1).with_noun("shift", "shifts")
  count = "{bad.count.with_commas()} of {every_pairing.count.with_commas()}"
  """
    Tried {wheels} on {rails}, at {shifts} each.
    Bad pairings: {count}, with traffic {share(bad.traffic, every_pairing.traffic)}.

    """
}

fn set_aside_section(set_aside: [SetAside]) -> Text {
  rows: List<List<Text>> = set_aside.map(each => [each.file, each.reason.description()])
  "Set aside\n{indented(rows, [])}"
}

fn fault_section(
  survey: Survey,
  settings: Settings,
  fault: Fault,
  tally: Tally,
  whole: i128,
) -> Text {
  if tally.count == 0 { return "{fault.heading}: none\n" }

  var rows: List<List<Text>> = [["wheel", "rail", "traffic", "size"]]
  for pairing in tally.busiest {
    (wheel, rail) = (survey.wheels.members[pairing.wheel], survey.rails.members[pairing.rail])
    fit = settings.sweep().measure(wheel.profile.unpack(), rail.profile.unpack())
    rows.push([
      wheel.listing.name,
      rail.listing.name,
      grouped(pairing.traffic),
      size_of(fault, fit),
    ])
  }

  more = if tally.count > tally.busiest.size { " The busiest:" } else { "" }
  count = tally.count.with_noun("pairing", "pairings")
  "{fault.heading}: {count}, with traffic {share(tally.traffic, whole)}.{more}\n"
    + indented(rows, [:left, :left, :right])
}

fn size_of(fault: Fault, fit: Fit) -> Text {
  match fault {
    :narrow_band if fit.rail_band <= fit.wheel_band =>
      "{in_millimeters(fit.rail_band)} mm on the rail"
    :narrow_band => "{in_millimeters(fit.wheel_band)} mm on the wheel"
    :jump => "{in_millimeters(fit.jump)} mm"
    :double_contact => "{in_millimeters(fit.split)} mm apart"
  }
}

fn repair_section(survey: Survey, verdicts: Verdicts, bad_traffic: i128) -> Text {
  if bad_traffic == 0 { return "Repairs: none needed\n" }

  targets = """
      Wheels would be reshaped to {target_name(survey.wheels, verdicts.wheels, "wheel")}.
      Rails would be ground to {target_name(survey.rails, verdicts.rails, "rail")}.

    """
  steps = repairs.rank(verdicts)
  if steps.is_empty() {
    return "Repairs: none would reduce the bad traffic\n{targets}"
  }

  var rows: List<List<Text>> = [["rank", "repair", "saves", "bad traffic left"]], left = bad_traffic
  for i, step in steps {
    left -= step.saving
    action = match step.repair.part {
      :wheel => "reshape wheel {survey.wheels.name_of(step.repair.index)}"
      :rail => "grind rail {survey.rails.name_of(step.repair.index)}"
    }

    rows.push(["{i + 1}", action, grouped(step.saving), grouped(left)])
  }

  "Repairs, best first\n{targets}{indented(rows, [:right, :left, :right, :right])}"
}

fn target_name(group: Group, side: Side, part: Str) -> Text {
  if group.target is not none { return "target-{part}.csv" }
  name = printf.replace_control_chars(group.name_of(side.target))
  "the shape of {name}, the best one measured"
}

fn indented(rows: [List<Text>], alignments: [unicode.Align]) -> Text {
  unicode.format_table(rows, alignments).lines().map(line => "  {line}\n").join("")
}

fn share(traffic: i128, whole: i128) -> Text {
  if whole == 0 { return "0" }
  "{grouped(traffic)} ({(100.0 * F64(traffic) / F64(whole)).to_fixed(1)}%)"
}

fn grouped(number: i128) -> Text { "{number}".with_commas() }
