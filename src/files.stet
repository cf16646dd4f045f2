// Reads a survey's files. A damaged file stops the run, so that no report rests on part of one.
import cores
import error
import io
import system
import ./lengths { max_coordinate }
import ./outline { BadLine }
import ./packed { Packed, Span }
import ./profile { cell_at }
import ./settings { Settings }
import ./survey { Group, Member, SetAside, Survey }
import ./zone { Stretch, Zone }

pub type Reading = complete(Packed) | incomplete(Stretch)

const every_cell = Span { from: cell_at(-max_coordinate), to: cell_at(max_coordinate) + 1 }

// Every complete profile has this one.
const center_cell = Span { from: 0, to: 1 }

pub fn read_survey(folder: Path, settings: Settings) -> Survey {
  // The rails say how much of each wheel to keep. But a mistake in the wheels is reported first.
  rails = read_group(folder, settings.zone(:rail), every_cell) catch e {
    _ = read_group(folder, settings.zone(:wheel), center_cell)
    fail e
  }

  Survey { wheels: read_group(folder, settings.zone(:wheel), over_rails(rails, settings)), rails }
}

// The cells of a wheel that some shift puts over some rail.
fn over_rails(rails: Group, settings: Settings) -> Span {
  var span = center_cell
  reach = settings.sweep().reach()
  for rail in rails.shapes() {
    span = Span { from: min(span.from, rail.first - reach), to: max(span.to, rail.end() + reach) }
  }

  span
}

fn read_group(folder: Path, zone: Zone, span: Span) -> Group {
  kind = "{zone.part.name}s"
  list_path: Path = "{folder}/{kind}.csv"
  listings = survey.parse_list(io.read_text(list_path)) catch BadLine(bad) {
    fail mistake_in(list_path, bad)
  }

  readings =
    cores.map(listings, each => read_profile("{folder}/{kind}/{each.name}.csv", zone, span))

  var group = Group { members: [], target: none, set_aside: [] }
  for i, reading in take readings {
    (name, traffic) = (listings[i].name, listings[i].traffic)
    match take reading {
      :complete(profile) => group.members.push(Member { name, traffic, profile })
      :incomplete(stretch) => {
        group.set_aside.push(SetAside { file: "{kind}/{name}.csv", reason: :incomplete(stretch) })
      }
    }
  }

  // A profile with no traffic figure can't be weighed, but it mustn't go unnoticed.
  listed = Set.of(listings.map(each => "{each.name}.csv"))
  for name in io.list_names("{folder}/{kind}") {
    if name.ends_with(".csv") and not listed.has(name) {
      group.set_aside.push(SetAside { file: "{kind}/{name}", reason: :unlisted })
    }
  }

  target = "target-{zone.part.name}.csv"
  if io.exists("{folder}/{target}") {
    match read_profile("{folder}/{target}", zone, span) {
      :complete(profile) => group.target = profile
      :incomplete(stretch) => {
        group.set_aside.push(SetAside { file: target, reason: :incomplete(stretch) })
      }
    }
  }

  group
}

// Every profile comes in through here, and only a complete one is resampled.
pub fn read_profile(path: Path, zone: Zone, span: Span = every_cell) -> Reading {
  points = outline.parse(io.read_text(path)) catch BadLine(bad) { fail mistake_in(path, bad) }
  if zone.missing_stretch(points) is some(stretch) { return :incomplete(stretch) }
  :complete(packed.resample(zone.part, points, span))
}

fn mistake_in(path: Path, bad: BadLine) -> error.Error {
  error.other("{path}, line {bad.line}: {system.unquoted_line(bad.problem)}")
}
