// Made-up surveys, as the folders that the commands read.
import ./drawings {
  flat_wheel, holed_wheel, hollow_wheel, ridged_rail, round_rail, worn_rail, worn_wheel,
}

// A row of a list, which starts with a name, and the profile that has that name.
pub type Row = (Text, Text)

// A survey in the folder s.
pub data Layout {
  wheel_columns: Text = "name,traffic",
  wheels: List<Row>,
  rails: List<Row>,
  target_wheel: Text? = none,
  target_rail: Text? = none,
}

// Returns each file's path and text.
pub fn Layout.files(self) -> List<(Text, Text)> {
  var files = group("wheels", @wheel_columns, @wheels) + group("rails", "name,traffic", @rails)
  if @target_wheel is some(text) { files.push(("s/target-wheel.csv", text)) }
  if @target_rail is some(text) { files.push(("s/target-rail.csv", text)) }
  files
}

fn group(kind: Str, columns: Str, rows: [Row]) -> List<(Text, Text)> {
  var files = List<(Text, Text)>(), list = "{columns}\n"
  for (row, profile) in rows {
    list.add("{row}\n")
    files.push(("s/{kind}/{row.cut(',').0}.csv", profile))
  }

  files.push(("s/{kind}.csv", list))
  files
}

// It has each kind of fault, a wheel that's set aside, and no targets.
pub const small_survey = Layout {
  wheels: [("flat,10", flat_wheel), ("holed,1000", holed_wheel), ("hollow,3", hollow_wheel)],
  rails: [("round,5", round_rail), ("ridged,2", ridged_rail)],
}

// Two axles and a lone wheel, on three rails. W2, R1 and the targets are as new.
pub const worn_fleet = Layout {
  wheel_columns: "name,traffic,axle",
  wheels: [
    ("W1,10,A", worn_wheel(thinner: 1, hollow: 1.5)),
    ("W2,10,A", worn_wheel()),
    ("W3,4,B", worn_wheel(hollow: 1.5, lift: 460)),
    ("W4,6,B", worn_wheel(thinner: 0.8)),
    ("W5,3,", worn_wheel(thinner: 1.6, hollow: 1.5)),
  ],
  rails: [
    ("R1,40", worn_rail()),
    ("R2,30", worn_rail(ridge: 0.4, lift: 172)),
    ("R3,50", worn_rail(ridge: 1.001)),
  ],
  target_wheel: worn_wheel(),
  target_rail: worn_rail(),
}
