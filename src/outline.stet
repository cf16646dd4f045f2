// An outline is a cross-section as it was measured: points in the order that the gauge traced
// them, joined by straight lines. It may run either way, and double back under a rail's head.
part outline_simple

import ./csv_files { BadLine }
import ./lengths { Coordinate }

// y runs sideways, away from the flange, and z runs up.
pub data Point { y: Coordinate, z: Coordinate }

pub type Part = wheel | rail

// Reads CSV with the columns y_mm and z_mm, leaving out the points that the gauge dropped.
pub fn parse(text: Str) -> List<Point> { parse_simple(text) else parse_any(text) }

fn parse_any(text: Str) -> List<Point> {
  var points = List<Point>()
  csv_files.each_row(
    text,
    "y_mm",
    "z_mm",
    _ => {},
    (row, y, z) => {
      if not is_dropout(y) and not is_dropout(z) {
        points.push(Point { y: coordinate(row.line, y), z: coordinate(row.line, z) })
      }
    },
  )

  points
}

fn is_dropout(cell: Str) -> Bool { cell.is_empty() or cell.equals_no_case_ascii("nan") }

fn coordinate(line: Int, cell: Str) -> Coordinate {
  lengths.parse_coordinate(cell)
    else fail BadLine { line, problem: "\"{cell}\" isn't a length from -1000 to 1000 mm" }
}
