// Reads a survey's files. A damaged file stops the run, so that no report rests on part of one.
import cores
import error
import io
import system
import ./csv_files { BadLine }
import ./intake { Entry, Reading, SetAside }
import ./lengths { max_coordinate }
import ./lists { Purpose }
import ./outline
import ./packed { Span }
import ./profile { cell_at }
import ./settings { Settings }
import ./survey { Group, Survey }
import ./zone { Zone }

const every_cell = Span { from: cell_at(-max_coordinate), to: cell_at(max_coordinate) + 1 }

claim every y in -max_coordinate..max_coordinate + 1 {
  every_cell.from <= cell_at(y) < every_cell.to
}

// Every complete profile has this one.
const center_cell = Span { from: 0, to: 1 }

pub fn read_survey(folder: Path, settings: Settings, purpose: Purpose) -> (Survey, List<SetAside>) {
  // The rails are read whole, and the wheels as far as any shift can put them over any rail.
  claim if succeeds {
    any read_group(_, zone, span, _) returned group {
      identical(group.0, result.0.rails) and zone == settings.zone(:rail) and span == every_cell
    }
  }

  // A plan's cuts need a wheel's whole zone too, however narrow the rails are.
  claim if succeeds {
    any read_group(_, zone, span, _) returned group {
      identical(group.0, result.0.wheels)
        and zone == settings.zone(:wheel)
        and takes_in(span, result.0.rails, settings.max_shift.units / profile.cell_width)
        and (purpose is :findings
          or (span.from * 100 <= -zone.reach and zone.reach < span.to * 100))
    }
  }

  // The rails say how much of each wheel to keep. But a mistake in the wheels is reported first.
  (rails, rails_aside) = read_group(folder, settings.zone(:rail), every_cell, purpose) catch e {
    _ = read_group(folder, settings.zone(:wheel), center_cell, purpose)
    fail e
  }

  wheel_zone = settings.zone(:wheel)
  var kept = over_rails(rails, settings.sweep().reach())
  if purpose is :plan {
    edge = wheel_zone.reach / profile.cell_width
    kept = Span { from: min(kept.from, -edge), to: max(kept.to, edge + 1) }
  }

  (wheels, wheels_aside) = read_group(folder, wheel_zone, kept, purpose)
  (Survey { wheels, rails }, wheels_aside + rails_aside)
}

// Whether the span has every cell within `reach` of each of the rails, and of their target.
spec fn takes_in(span: Span, rails: Group, reach: Int) -> Bool {
  (every rail in rails.members { span.surrounds(rail.profile.cells, reach) })
    and if rails.target is some(target) { span.surrounds(target.cells, reach) } else { true }
}

// The cells of a wheel that some shift puts over some rail.
fn over_rails(rails: Group, reach: Size) -> Span {
  claim takes_in(result, rails, reach)

  var span = center_cell
  shapes = rails.shapes()
  for rail in shapes {
    span = Span { from: min(span.from, rail.first - reach), to: max(span.to, rail.end() + reach) }
  }

  span
}

fn read_group(folder: Path, zone: Zone, span: Span, purpose: Purpose) -> (Group, List<SetAside>) {
  claim before intake.examine(_, used, kept) { used == zone and kept == span }

  kind = "{zone.part.name}s"
  list_path: Path = "{folder}/{kind}.csv"
  listings = lists.parse(io.read_text(list_path), zone.part, purpose) catch BadLine(bad) {
    fail mistake_in(list_path, bad)
  }

  entries = cores.map(listings, listing => {
    reading = read_profile("{folder}/{kind}/{listing.name}.csv", zone, span)
    Entry { listing, file: "{kind}/{listing.name}.csv", reading }
  })

  var set_aside = List<SetAside>()
  var group = Group { members: intake.sort_out(entries, edit set_aside), target: none }

  // A profile with no traffic figure can't be weighed, but it mustn't go unnoticed.
  listed = Set.of(listings.map(each => "{each.name}.csv"))
  for name in io.list_names("{folder}/{kind}") {
    if name.ends_with(".csv") and not listed.has(name) {
      set_aside.push(SetAside { file: "{kind}/{name}", reason: :unlisted })
    }
  }

  target = "target-{zone.part.name}.csv"
  if io.exists("{folder}/{target}") {
    match read_profile("{folder}/{target}", zone, span) {
      :complete(shape) => group.target = shape
      :refused(reason) => set_aside.push(SetAside { file: target, reason })
    }
  }

  (group, set_aside)
}

pub fn read_profile(path: Path, zone: Zone, span: Span = every_cell) -> Reading {
  points = outline.parse(io.read_text(path)) catch BadLine(bad) { fail mistake_in(path, bad) }
  intake.examine(points, zone, span)
}

fn mistake_in(path: Path, bad: BadLine) -> error.Error {
  error.other("{path}, line {bad.line}: {system.unquoted_line(bad.problem)}")
}
