// Reads a survey's files. A damaged file stops the run, so that no report rests on part of one.
import error
import io
import system
import ./outline { BadLine }
import ./profile { Profile }
import ./zone { Stretch, Zone }

pub type Reading = complete(Profile) | incomplete(Stretch)

// Every profile comes in through here, and only a complete one is resampled.
pub fn read_profile(path: Path, zone: Zone) -> Reading {
  points = outline.parse(io.read_text(path)) catch BadLine(bad) { fail mistake_in(path, bad) }
  if zone.missing_stretch(points) is some(stretch) { return :incomplete(stretch) }
  :complete(profile.resample(zone.part, points))
}

fn mistake_in(path: Path, bad: BadLine) -> error.Error {
  error.other("{path}, line {bad.line}: {system.unquoted_line(bad.problem)}")
}
