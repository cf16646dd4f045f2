// A survey's measured wheels and rails, and the list files that give their traffic.
import csv
import ./lengths { max_coordinate }
import ./outline { BadLine, Part }
import ./packed { Packed }

// Any whole number that's in proportion to use, such as trips in a year.
pub type Traffic = u32

// The metal that's left to cut, in micrometers.
pub type Spare = Int where 0 <= it <= max_coordinate

// What a survey is read for. Only a plan needs the lists' other columns, which are otherwise
// ignored.
pub type Purpose = findings | plan

// With no `spare`, there's no limit to a cut. Two wheels with the same `axle` are *mates*.
// Work that's *due* is booked already.
pub data Listing {
  name: Text,
  traffic: Traffic,
  spare: Spare? = none,
  axle: Text? = none,
  is_due: Bool = false,
}

// A wheel or a rail that's surveyed.
pub data Member { listing: Listing, profile: Packed }

// All the wheels, or all the rails. `target` is the shape that a repair would give them.
pub data Group { members: List<Member>, target: Packed? }

// This is all that the findings and repairs are worked out from. It holds nothing about the
// profiles that were set aside, so those can't affect them.
pub data Survey { wheels: Group, rails: Group }

pub fn Group.name_of(self, index: Size) -> Str { @members[index].listing.name }

// The members' profiles, and then the target's if there is one.
pub fn Group.shapes(self) -> List<Packed> {
  var shapes = @members.map(member => member.profile)
  if @target is some(target) { shapes.push(target) }
  shapes
}

// Reads CSV with the columns name and traffic. For a plan, it may have spare_mm and due, and for
// wheels axle.
pub fn parse_list(text: Str, part: Part, purpose: Purpose) -> List<Listing> {
  var listings = List<Listing>(), names = Set<Text>(), wheels_on = Map<Text, Int>()
  optional = optional_columns(part, purpose)
  outline.each_row(text, "name", "traffic", optional, (row, name, figure) => {
    line = row.line
    if name.is_empty() or name.contains("/") {
      fail BadLine { line, problem: "a name can't be empty or contain a slash" }
    }

    if names.has(name) { fail BadLine { line, problem: "{name} is listed twice" } }
    traffic = parse_traffic(figure) else fail BadLine {
      line,
      problem: "\"{figure}\" isn't a whole number from 0 to {Traffic.max_value()}",
    }

    var listing = Listing { name, traffic }
    if purpose is :plan {
      listing.spare = read_spare(row)
      listing.is_due = read_due(row)
      if part is :wheel { listing.axle = read_axle(row, edit wheels_on) }
    }

    names.add(name)
    listings.push(listing)
  })

  listings
}

fn optional_columns(part: Part, purpose: Purpose) -> List<Str> {
  if purpose is :findings { return [] }
  if part is :wheel { ["spare_mm", "due", "axle"] } else { ["spare_mm", "due"] }
}

fn parse_traffic(text: Str) -> Traffic? { Traffic.of(try text.to_int()) }

fn read_spare(row: csv.Reader) -> Spare? {
  cell = try outline.optional_cell(row, "spare_mm")
  parse_spare(cell)
    else fail BadLine { line: row.line, problem: "\"{cell}\" isn't a length from 0 to 1000 mm" }
}

fn parse_spare(text: Str) -> Spare? { Spare.of(try lengths.parse_coordinate(text)) }

fn read_due(row: csv.Reader) -> Bool {
  cell = outline.optional_cell(row, "due") else return false
  match cell {
    "yes" => true
    "no" => false
    else => fail BadLine { line: row.line, problem: "due can be yes, no or blank, not \"{cell}\"" }
  }
}

// `wheels_on` counts the wheels that have been listed on each axle.
fn read_axle(row: csv.Reader, edit wheels_on: Map<Text, Int>) -> Text? {
  axle = try outline.optional_cell(row, "axle")
  if wheels_on.get(axle) == 2 {
    fail BadLine { line: row.line, problem: "axle {axle} already has two wheels" }
  }

  wheels_on.increment(axle)
  axle
}

test "a list gives each name its traffic" {
  expect parse_list("traffic,name\n0, a b\n4294967295,c\n", :wheel, :findings)
    == [Listing { name: "a b", traffic: 0 }, Listing { name: "c", traffic: 4_294_967_295 }]
}

test "a bad name or figure is refused" {
  row = each("a,2", ",2", "../b,2", "b,-1", "b,1.5", "b,4294967296", "b,")
  expect parse_list("name,traffic\na,1\n{row}\n", :wheel, each(Purpose.all)) fails BadLine {
    line: 3,
    ..,
  }
}

test "a plan's list gives the spare metal and the axles, where they aren't blank" {
  text = "name, axle ,traffic,spare_mm\na,7,1,0\nb, ,1, \nc, 7 ,1,1.0006\nd,07,1,1e3\ne,,1,-0.0004\nf,,1,"
  expect parse_list(text, :wheel, :plan).map(each => (each.axle, each.spare))
    == [("7", 0), (none, none), ("7", 1001), ("07", 1_000_000), (none, 0), (none, none)]
}

test "a bad spare_mm is refused, but only for a plan" {
  (spare, part) = (each("-0.001", "1000.001", "x", "NaN", "inf", "1 mm"), each(Part.all))
  text = "name,traffic,spare_mm\na,1,5\nb,1,{spare}\n"
  expect parse_list(text, part, :plan) fails BadLine { line: 3, .. }
  expect parse_list(text, part, :findings).all(each => each.spare is none)
}

test "so is a third wheel on an axle, which means nothing for rails" {
  text = "name,traffic,axle\na,1,A\nb,1,B\nc,1,A\n\nd,1,A\n"
  expect parse_list(text, :wheel, :plan) fails BadLine { line: 6, .. }
  expect parse_list(text, :wheel, :findings).all(each => each.axle is none)
  expect parse_list(text, :rail, :plan).all(each => each.axle is none)
}

test "whatever capitals a heading has, a column that would have been read is never just ignored" (
  capitals: u8,
  is_first: Bool,
) {
  (column, cell) = each(("spare_mm", "1"), ("axle", "A"), ("due", "yes"), ("dues", "yes"))
  (part, purpose, space) = (each(Part.all), each(Purpose.all), each("", " "))
  var heading = ""
  for i in 0..column.size {
    letter = column[i..i + 1]
    heading += if ((capitals >> i) & 1) == 1 { letter.upper_ascii() } else { "{letter}" }
  }

  plain = parse_list("name,traffic\na,1\n", part, purpose)
  in_lower_case = parse_list("name,traffic,{column}\na,1,{cell}\n", part, purpose)
  text = if is_first {
    "{space}{heading}{space},name,traffic\n{cell},a,1\n"
  } else {
    "name,traffic,{space}{heading}{space}\na,1,{cell}\n"
  }

  if heading == column or in_lower_case == plain {
    expect parse_list(text, part, purpose) == in_lower_case
  } else {
    expect parse_list(text, part, purpose) fails BadLine { line: 1, .. }
  }
}

test "such a heading is refused even with no rows, or beside the one in lower case" {
  text = each("name,traffic,Due", "name,traffic,due,Due\na,1,no,yes")
  expect parse_list(text, each(Part.all), :plan) fails BadLine { line: 1, .. }
}

test "a plan's list says what's due, and a blank or no column means that it isn't" {
  part = each(Part.all)
  text = "name, due ,traffic\na,yes,1\nb,no,1\nc,,1\nd, yes ,1\ne, no ,1\nf, ,1\n"
  expect parse_list(text, part, :plan).map(each => each.is_due)
    == [true, false, false, true, false, false]
  expect not parse_list("name,traffic\na,1\n", part, :plan)[0].is_due
}

test "anything else under due is refused, but only for a plan" {
  (due, part) = (each("soon", "Yes", "NO", "y", "1", "true", "yes no", "NaN"), each(Part.all))
  text = "name,traffic,due\na,1,yes\nb,1,{due}\n"
  expect parse_list(text, part, :plan) fails BadLine { line: 3, .. }
  expect parse_list(text, part, :findings).all(each => not each.is_due)
}
