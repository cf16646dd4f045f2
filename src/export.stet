// Every pairing's measures as CSV, for a spreadsheet or another program.
import cores
import io
import ./fitter { Answers, Fitter }
import ./pairing { Sweep }
import ./rack { Rack }
import ./rows { RowWriter }
import ./settings { Settings }
import ./survey { Member, Survey }

// Each core takes a batch of whole wheels, with about this many pairings in all, and their rows are
// printed while others are made.
const pairings_per_batch = 5000
const max_wheels_per_batch = 64

pub fn print(survey: Survey, settings: Settings) {
  rails = survey.rails.members
  (rack, sweep) = (Rack(rails.map(rail => rail.profile)), settings.sweep())
  widest_rail = rails.map(rail => rail.profile.size).max() else 0
  writer =
    RowWriter(rails.map(rail => rail.listing), settings.limits(), widest_rail + 2 * sweep.reach())

  wheels_per_batch = min(pairings_per_batch.ceil_div(rails.size), max_wheels_per_batch)
  io.with_stdout(add => add(rows.header))
  _ = cores.fold(
    survey.wheels.members.chunks(wheels_per_batch).list(),
    :in_order,
    0,
    batch => rows_of(batch, rack, sweep, writer),
    (edit _, take text) => io.with_stdout(add => add(text)),
  )
}

fn rows_of(wheels: [Member], rack: Rack, sweep: Sweep, writer: RowWriter) -> List<u8> {
  // Each of the wheels is measured on the whole rack, at the shifts that were asked for.
  claim every wheel in wheels { was_measured(wheel, rack, sweep) }

  var fitter = Fitter(rack, sweep), answers = Answers(rack)
  var text = List<u8>()
  text.reserve(wheels.size * rack.rails.size * rows.usual_row_size)
  for wheel in wheels {
    fitter.measure(wheel.profile.unpack(), rack, edit answers)
    writer.add_rows(wheel.listing.name, wheel.listing.traffic, answers.widths, edit text)
  }

  text
}

spec fn was_measured(wheel: Member, rack: Rack, sweep: Sweep) -> Bool {
  any Fitter.measure(fitter, lowered, under, _) returned _ {
    lowered == wheel.profile.cells and identical(under, rack) and fitter.sweep() == sweep
  }
}
