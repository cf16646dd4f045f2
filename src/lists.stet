// The lists wheels.csv and rails.csv, which name the profiles and give their traffic.
import csv
import ./csv_files { BadLine }
import ./lengths { max_coordinate }
import ./outline { Part }

// Any whole number that's in proportion to use, such as trips in a year.
pub type Traffic = u32

// The metal that's left to cut, in micrometers.
pub type Spare = Int where 0 <= it <= max_coordinate

// What a survey is read for. Only a plan needs the lists' other columns, which are otherwise
// ignored.
pub type Purpose = findings | plan

// With no `spare`, there's no limit to a cut. Two wheels with the same `axle` are *mates*.
// Work that's *due* is booked already.
pub data Listing {
  name: Text,
  traffic: Traffic,
  spare: Spare? = none,
  axle: Text? = none,
  is_due: Bool = false,
}

// The optional columns, which only a plan reads. A row's mistakes are looked for in this order.
table Column | heading: Str | is_for_rails: Bool {
  spare      | "spare_mm"   | true
  due        | "due"        | true
  axle       | "axle"       | false
}

// Reads CSV with the columns name and traffic, and for a plan any of the optional ones.
pub fn parse(text: Str, part: Part, purpose: Purpose) -> List<Listing> {
  columns = Column.all.filter(each => purpose is :plan and (part is :wheel or each.is_for_rails))
  var listings = List<Listing>(), names = Set<Text>(), wheels_on = Map<Text, Int>()
  csv_files.each_row(
    text,
    "name",
    "traffic",
    reader => refuse_capitals(reader, columns),
    (row, name, figure) => {
      line = row.line
      if name.is_empty() or name.contains("/") {
        fail BadLine { line, problem: "a name can't be empty or contain a slash" }
      }

      if names.has(name) { fail BadLine { line, problem: "{name} is listed twice" } }
      var listing = Listing { name, traffic: read_traffic(line, figure) }
      for column in columns {
        cell = optional_cell(row, column) else continue
        match column {
          :spare => listing.spare = read_spare(line, cell)
          :due => listing.is_due = read_due(line, cell)
          :axle => listing.axle = read_axle(line, cell, edit wheels_on)
        }
      }

      names.add(name)
      listings.push(listing)
    },
  )

  listings
}

// A column whose heading has capitals would otherwise be taken to be absent.
fn refuse_capitals(reader: csv.Reader, columns: [Column]) {
  for written in reader.names {
    heading = written.trim()
    if columns.any(each => heading != each.heading and heading.equals_no_case_ascii(each.heading)) {
      fail BadLine { line: reader.line, problem: "the heading {heading} has to be in lower case" }
    }
  }
}

// Returns the row's trimmed cell in a column, or none if it's blank or there's no such column.
fn optional_cell(row: csv.Reader, column: Column) -> Str? {
  cell = row.row[try csv_files.find_column(row, column.heading)].trim()
  if cell.is_empty() { none } else { cell }
}

fn read_traffic(line: Int, cell: Str) -> Traffic {
  parse_traffic(cell) else fail BadLine {
    line,
    problem: "\"{cell}\" isn't a whole number from 0 to {Traffic.max_value()}",
  }
}

fn parse_traffic(text: Str) -> Traffic? { Traffic.of(try text.to_int()) }

fn read_spare(line: Int, cell: Str) -> Spare {
  parse_spare(cell)
    else fail BadLine { line, problem: "\"{cell}\" isn't a length from 0 to 1000 mm" }
}

fn parse_spare(text: Str) -> Spare? { Spare.of(try lengths.parse_coordinate(text)) }

fn read_due(line: Int, cell: Str) -> Bool {
  match cell {
    "yes" => true
    "no" => false
    else => fail BadLine { line, problem: "due can be yes, no or blank, not \"{cell}\"" }
  }
}

// `wheels_on` counts the wheels that have been listed on each axle.
fn read_axle(line: Int, axle: Str, edit wheels_on: Map<Text, Int>) -> Text {
  if wheels_on.get(axle) == 2 {
    fail BadLine { line, problem: "axle {axle} already has two wheels" }
  }

  wheels_on.increment(axle)
  axle
}
