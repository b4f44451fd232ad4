// Writes CSV for the tests. The program has its own code for that, which this helps to check.
import csv { LineEnding }

pub fn as_csv(rows: [List<Text>], line_ending: LineEnding = :crlf) -> Text {
  var text = ""
  for row in rows { csv.add_exact_row(edit text, row, ',', line_ending) }
  text
}
