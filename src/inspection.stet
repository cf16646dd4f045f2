// The close look at one pairing: each shift's gap and contact, and a map of where they touch.
import unicode
import ./cells { Cells }
import ./contact { Contact }
import ./lengths { in_millimeters }
import ./profile { Profile, cell_width }
import ./settings { Settings }

// The map has a character for every 1.5 mm of the rail's width.
const cells_per_mark = 15

pub fn text(wheel: Profile, rail: Profile, settings: Settings) -> Text {
  var rows: List<List<Text>> = [["shift mm", "gap um", "rail mm", "wheel mm", "flange side"]]
  settings.sweep().each_contact(wheel, rail, (shift, settled, touching) => {
    rows.push([
      in_millimeters(shift * cell_width),
      "{settled.gap}",
      in_millimeters(settled.cell * cell_width),
      in_millimeters((settled.cell - shift) * cell_width),
      contact_map(rail, settled, touching),
    ])
  })

  fit = settings.sweep().measure(wheel, rail)
  faults = fit.faults(settings.limits())
  (on_rail, on_wheel) = (in_millimeters(fit.rail_band), in_millimeters(fit.wheel_band))
  """
    {unicode.format_table(rows, [:right, :right, :right, :right])}
    Wear band: {on_rail} mm on the rail, {on_wheel} mm on the wheel
    Longest jump: {in_millimeters(fit.jump)} mm
    Widest split: {in_millimeters(fit.split)} mm
    Verdict: {if faults.is_bad() { faults.names().join(", ") } else { "good" }}

    """
}

// Draws the rail from above, with O at the smallest gap and = wherever else the wheel touches.
fn contact_map(rail: Profile, settled: Contact, touching: Cells) -> Text {
  var marks = ""
  for from in rail.first..rail.end() by cells_per_mark {
    var mark = "."
    for cell in from..from + cells_per_mark {
      if touching.has(cell) { mark = "=" }
    }

    marks.add(if from <= settled.cell < from + cells_per_mark { "O" } else { mark })
  }

  marks
}
