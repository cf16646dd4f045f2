// Every pairing's measures as CSV, for a spreadsheet or another program.
import csv
import parallel
import ./lengths { in_millimeters }
import ./settings { Settings }
import ./survey { Member, Survey }

const header = "wheel,rail,traffic,rail_band_mm,wheel_band_mm,jump_mm,split_mm,faults\n"

// Rows are made for this many wheels at a time, so that the whole output is never in memory.
const wheels_per_batch = 64

pub fn write<E>(survey: Survey, settings: Settings, add: fn([u8]) fails E) {
  add(header)
  for batch in survey.wheels.members.chunks(wheels_per_batch) {
    for text in parallel.map(batch, wheel => rows(wheel, survey.rails.members, settings)) {
      add(text)
    }
  }
}

fn rows(wheel: Member, rails: [Member], settings: Settings) -> Text {
  var writer = csv.Writer.for_people(',', line_ending: :lf)
  for rail in rails {
    fit = settings.sweep().measure(wheel.profile, rail.profile)
    writer.write_row([
      wheel.name,
      rail.name,
      "{u64(wheel.traffic) * rail.traffic}",
      in_millimeters(fit.rail_band),
      in_millimeters(fit.wheel_band),
      in_millimeters(fit.jump),
      in_millimeters(fit.split),
      fit.faults(settings.limits()).names().join(" & "),
    ])
  }

  writer.take_text()
}
