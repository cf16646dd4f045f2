// Every pairing's measures as CSV, for a spreadsheet or another program.
import csv
import parallel
import ./fitter { Fitter, Widths }
import ./lengths { in_millimeters }
import ./rack { Rack }
import ./settings { Settings }
import ./survey { Member, Survey }

const header = "wheel,rail,traffic,rail_band_mm,wheel_band_mm,jump_mm,split_mm,faults\n"

// Rows are made for this many wheels at a time, so that the whole output is never in memory.
const wheels_per_batch = 64
const wheels_per_job = 8

pub fn write<E>(survey: Survey, settings: Settings, add: fn([u8]) fails E) {
  add(header)
  rails = survey.rails.members.map(member => member.profile)
  rack = Rack(rails)
  for batch in survey.wheels.members.chunks(wheels_per_batch) {
    texts = parallel.map(batch.chunks(wheels_per_job).list(), job => {
      var fitter = Fitter(rack, settings.sweep()), widths = List.filled(rails.size, Widths {})
      job.map(wheel => {
        fitter.measure(wheel.profile, rack, rails, edit widths)
        rows(wheel, survey.rails.members, widths, settings)
      })
    })

    for text in texts.flatten() { add(text) }
  }
}

fn rows(wheel: Member, rails: [Member], widths: [Widths], settings: Settings) -> Text {
  var writer = csv.Writer.for_people(',', line_ending: :lf)
  for r, rail in rails {
    fit = widths[r].fit()
    writer.write_row([
      wheel.name,
      rail.name,
      "{u64(wheel.traffic) * rail.traffic}",
      in_millimeters(fit.rail_band),
      in_millimeters(fit.wheel_band),
      in_millimeters(fit.jump),
      in_millimeters(fit.split),
      fit.faults(settings.limits()).names().join(" & "),
    ])
  }

  writer.take_text()
}
