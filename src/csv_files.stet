// What a survey's CSV files have in common: two columns that are found by their headings.
import csv

// A mistake in one of those files.
pub data BadLine { line: Int, problem: Text }

// Passes the reader to `check_headings`. Then passes it to `handle` at each row, along with the
// row's trimmed cells in the two named columns.
pub fn each_row(
  text: Str,
  first: Str,
  second: Str,
  check_headings: fn(csv.Reader) fails BadLine,
  handle: fn(csv.Reader, Str, Str) fails BadLine,
) {
  {
    var reader = csv.named_reader(text, ',')
    (some(first_at), some(second_at)) = (find_column(reader, first), find_column(reader, second))
      else fail BadLine { line: 1, problem: "expected the columns {first} and {second}" }
    check_headings(reader)
    while reader.next() {
      handle(reader, reader.row[first_at].trim(), reader.row[second_at].trim())
    }
  } catch csv.ParseError(e) {
    fail BadLine { line: e.line, problem: "{e.kind.message()}" }
  }
}

pub fn find_column(reader: csv.Reader, name: Str) -> Int? {
  reader.names.find_where(heading => heading.trim() == name)
}
