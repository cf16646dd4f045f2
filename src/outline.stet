// An outline is a cross-section as it was measured: points in the order that the gauge traced
// them, joined by straight lines. It may run either way, and double back under a rail's head.
part outline_simple

import csv
import ./lengths { Coordinate }

// y runs sideways, away from the flange, and z runs up.
pub data Point { y: Coordinate, z: Coordinate }

pub type Part = wheel | rail

// A mistake in one of the survey's CSV files.
pub data BadLine { line: Int, problem: Text }

// Reads CSV with the columns y_mm and z_mm, leaving out the points that the gauge dropped.
pub fn parse(text: Str) -> List<Point> { parse_simple(text) else parse_any(text) }

fn parse_any(text: Str) -> List<Point> {
  var points = List<Point>()
  each_row(text, "y_mm", "z_mm", [], (row, y, z) => {
    if not is_dropout(y) and not is_dropout(z) {
      points.push(Point { y: coordinate(row.line, y), z: coordinate(row.line, z) })
    }
  })

  points
}

// Passes the reader at each row, and its trimmed cells in the two named columns, to `handle`.
// `optional` has the other columns that `handle` looks for.
pub fn each_row(
  text: Str,
  first: Str,
  second: Str,
  optional: [Str],
  handle: fn(csv.Reader, Str, Str) fails BadLine,
) {
  {
    var reader = csv.named_reader(text, ',')
    (some(first_at), some(second_at)) = (column(reader, first), column(reader, second))
      else fail BadLine { line: 1, problem: "expected the columns {first} and {second}" }
    refuse_capitals(reader, optional)
    while reader.next() {
      handle(reader, reader.row[first_at].trim(), reader.row[second_at].trim())
    }
  } catch csv.ParseError(e) {
    fail BadLine { line: e.line, problem: "{e.kind.message()}" }
  }
}

// Such a column would otherwise be taken to be absent.
fn refuse_capitals(reader: csv.Reader, optional: [Str]) {
  for written in reader.names {
    heading = written.trim()
    if optional.any(name => heading != name and heading.equals_no_case_ascii(name)) {
      fail BadLine { line: reader.line, problem: "the heading {heading} has to be in lower case" }
    }
  }
}

// Returns the row's trimmed cell in a column, or none if it's blank or there's no such column.
pub fn optional_cell(row: csv.Reader, name: Str) -> Str? {
  cell = row.row[try column(row, name)].trim()
  if cell.is_empty() { none } else { cell }
}

fn column(reader: csv.Reader, name: Str) -> Int? {
  reader.names.find_where(heading => heading.trim() == name)
}

fn is_dropout(cell: Str) -> Bool { cell.is_empty() or cell.equals_no_case_ascii("nan") }

fn coordinate(line: Int, cell: Str) -> Coordinate {
  lengths.parse_coordinate(cell)
    else fail BadLine { line, problem: "\"{cell}\" isn't a length from -1000 to 1000 mm" }
}
