test "a list gives each name its traffic" {
  expect parse("traffic,name\n0, a b\n4294967295,c\n", :wheel, :findings)
    == [Listing { name: "a b", traffic: 0 }, Listing { name: "c", traffic: 4_294_967_295 }]
}

test "a bad name or figure is refused" {
  row = each("a,2", ",2", "../b,2", "b,-1", "b,1.5", "b,4294967296", "b,")
  expect parse("name,traffic\na,1\n{row}\n", :wheel, each(Purpose.all)) fails BadLine {
    line: 3,
    ..,
  }
}

test "a plan's list gives the spare metal and the axles, where they aren't blank" {
  text = "name, axle ,traffic,spare_mm\na,7,1,0\nb, ,1, \nc, 7 ,1,1.0006\nd,07,1,1e3\ne,,1,-0.0004\nf,,1,"
  expect parse(text, :wheel, :plan).map(each => (each.axle, each.spare))
    == [("7", 0), (none, none), ("7", 1001), ("07", 1_000_000), (none, 0), (none, none)]
}

test "a bad spare_mm is refused, but only for a plan" {
  (spare, part) = (each("-0.001", "1000.001", "x", "NaN", "inf", "1 mm"), each(Part.all))
  text = "name,traffic,spare_mm\na,1,5\nb,1,{spare}\n"
  expect parse(text, part, :plan) fails BadLine { line: 3, .. }
  expect parse(text, part, :findings).all(each => each.spare is none)
}

test "so is a third wheel on an axle, which means nothing for rails" {
  text = "name,traffic,axle\na,1,A\nb,1,B\nc,1,A\n\nd,1,A\n"
  expect parse(text, :wheel, :plan) fails BadLine { line: 6, .. }
  expect parse(text, :wheel, :findings).all(each => each.axle is none)
  expect parse(text, :rail, :plan).all(each => each.axle is none)
}

test "whatever capitals a heading has, a column that would have been read is never just ignored" (
  capitals: u8,
  is_first: Bool,
) {
  (column, cell) = each(("spare_mm", "1"), ("axle", "A"), ("due", "yes"), ("dues", "yes"))
  (part, purpose, space) = (each(Part.all), each(Purpose.all), each("", " "))
  var heading = ""
  for i in 0..column.size {
    letter = column[i..i + 1]
    heading += if ((capitals >> i) & 1) == 1 { letter.upper_ascii() } else { "{letter}" }
  }

  plain = parse("name,traffic\na,1\n", part, purpose)
  in_lower_case = parse("name,traffic,{column}\na,1,{cell}\n", part, purpose)
  text = if is_first {
    "{space}{heading}{space},name,traffic\n{cell},a,1\n"
  } else {
    "name,traffic,{space}{heading}{space}\na,1,{cell}\n"
  }

  if heading == column or in_lower_case == plain {
    expect parse(text, part, purpose) == in_lower_case
  } else {
    expect parse(text, part, purpose) fails BadLine { line: 1, .. }
  }
}

test "such a heading is refused even with no rows, or beside the one in lower case" {
  text = each("name,traffic,Due", "name,traffic,due,Due\na,1,no,yes")
  expect parse(text, each(Part.all), :plan) fails BadLine { line: 1, .. }
}

test "a plan's list says what's due, and a blank or no column means that it isn't" {
  part = each(Part.all)
  text = "name, due ,traffic\na,yes,1\nb,no,1\nc,,1\nd, yes ,1\ne, no ,1\nf, ,1\n"
  expect parse(text, part, :plan).map(each => each.is_due)
    == [true, false, false, true, false, false]
  expect not parse("name,traffic\na,1\n", part, :plan)[0].is_due
}

test "anything else under due is refused, but only for a plan" {
  (due, part) = (each("soon", "Yes", "NO", "y", "1", "true", "yes no", "NaN"), each(Part.all))
  text = "name,traffic,due\na,1,yes\nb,1,{due}\n"
  expect parse(text, part, :plan) fails BadLine { line: 3, .. }
  expect parse(text, part, :findings).all(each => not each.is_due)
}
