// Reads a survey's files. A damaged file stops the run, so that no report rests on part of one.
import cores
import error
import io
import system
import ./outline { BadLine }
import ./profile { Profile }
import ./settings { Settings }
import ./survey { Group, Member, SetAside, Survey }
import ./zone { Stretch, Zone }

pub type Reading = complete(Profile) | incomplete(Stretch)

pub fn read_survey(folder: Path, settings: Settings) -> Survey {
  Survey {
    wheels: read_group(folder, settings.zone(:wheel)),
    rails: read_group(folder, settings.zone(:rail)),
  }
}

fn read_group(folder: Path, zone: Zone) -> Group {
  kind = "{zone.part.name}s"
  list_path: Path = "{folder}/{kind}.csv"
  listings = survey.parse_list(io.read_text(list_path)) catch BadLine(bad) {
    fail mistake_in(list_path, bad)
  }

  readings = cores.map(listings, each => read_profile("{folder}/{kind}/{each.name}.csv", zone))

  var group = Group { members: [], target: none, set_aside: [] }
  for i, reading in take readings {
    (name, traffic) = (listings[i].name, listings[i].traffic)
    match take reading {
      :complete(profile) => group.members.push(Member { name, traffic, profile })
      :incomplete(stretch) => {
        group.set_aside.push(SetAside { file: "{kind}/{name}.csv", reason: :incomplete(stretch) })
      }
    }
  }

  // A profile with no traffic figure can't be weighed, but it mustn't go unnoticed.
  listed = Set.of(listings.map(each => "{each.name}.csv"))
  for name in io.list_names("{folder}/{kind}") {
    if name.ends_with(".csv") and not listed.has(name) {
      group.set_aside.push(SetAside { file: "{kind}/{name}", reason: :unlisted })
    }
  }

  target = "target-{zone.part.name}.csv"
  if io.exists("{folder}/{target}") {
    match read_profile("{folder}/{target}", zone) {
      :complete(profile) => group.target = profile
      :incomplete(stretch) => {
        group.set_aside.push(SetAside { file: target, reason: :incomplete(stretch) })
      }
    }
  }

  group
}

// Every profile comes in through here, and only a complete one is resampled.
pub fn read_profile(path: Path, zone: Zone) -> Reading {
  points = outline.parse(io.read_text(path)) catch BadLine(bad) { fail mistake_in(path, bad) }
  if zone.missing_stretch(points) is some(stretch) { return :incomplete(stretch) }
  :complete(profile.resample(zone.part, points))
}

fn mistake_in(path: Path, bad: BadLine) -> error.Error {
  error.other("{path}, line {bad.line}: {system.unquoted_line(bad.problem)}")
}
