// What the counts and the merges have in common: CSV whose columns are found by their headings.
import csv

pub data BadSheet { message: Text }

pub fn bad_line(line: Size, reason: Str) -> BadSheet {
  BadSheet { message: "line {line}: {reason}" }
}

// The headings may be in any case, and have spaces around them.
pub fn reader(text: Str) -> csv.Reader {
  var rows = csv.named_reader(text, ',')
  rows.rename_columns(name => name.trim().lower_ascii())
  rows
}

pub fn column(rows: csv.Reader, name: Str) -> Size {
  rows.names.find_where(heading => heading == name)
    else fail BadSheet { message: "the header has no column {name}" }
}
