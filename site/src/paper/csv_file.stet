// A paper's rows as a CSV file, for the stores to open in a spreadsheet.
import csv

// `kinds` says how to write each column.
pub fn csv_file(heading: List<Text>, kinds: List<csv.ColumnFormat>, rows: [List<Text>]) -> Text {
  var writer = csv.Writer.for_people(',', kinds)
  writer.write_row(heading)
  for row in rows { writer.write_row(row) }

  // Excel needs this mark to read the file as UTF-8.
  "\u{feff}{writer.take_text()}"
}
