// Reads the people at each grid point, from CSV with the columns x, y and count.
import csv
import ./numerals { Numeral, Places, Position }
import ./sheets { BadSheet, bad_line, column }

pub data Count { line: Size, position: Position, people: Size }

pub fn read_counts(text: Str) -> List<Count> {
  var rows = sheets.reader(text)
  x = column(rows, "x")
  y = column(rows, "y")
  count = column(rows, "count")

  var counts = List<Count>(), total: Size = 0
  while rows.next() {
    position = Position { x: numeral(rows, x), y: numeral(rows, y) }
    number = numeral(rows, count)
    if number.places > 0 or number.units < 0 {
      fail bad_cell(rows, count, "must be a whole number, 0 or more")
    }

    total =
      Size.of(total + number.units) else fail bad_cell(rows, count, "makes the total too large")
    counts.push(Count { line: rows.line, position, people: Size(number.units) })
  }

  // An export that came out empty would otherwise pass every check.
  if counts.is_empty() { fail BadSheet { message: "there are no points" } }
  counts
}

// The decimal places that a scale needs for all of these points.
pub fn most_places(counts: [Count]) -> Places {
  counts.map(count => count.position.places()).max() else 0
}

fn numeral(rows: csv.Reader, at: Size) -> Numeral {
  Numeral.parse(rows.row[at].trim()) catch e { fail bad_cell(rows, at, e.message) }
}

fn bad_cell(rows: csv.Reader, at: Size, reason: Str) -> BadSheet {
  bad_line(rows.line, "{rows.names[at]} {reason}")
}
