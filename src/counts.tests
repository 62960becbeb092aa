test "columns are found by name, whatever else the file has" {
  position = Position { x: Numeral { units: 15, places: 1 }, y: Numeral { units: -2, places: 0 } }
  expect read_counts("\u{feff}Count, note ,Y,X\r\n\r\n 3.0 ,\"a, b\",-2,1.5\r\n")
    == [Count { line: 3, position, people: 3 }]
}

table Mistake | text: Str                       | message: Str {
  no_column   | "x,y,people\n1,1,1"             | "the header has no column count"
  no_points   | "x,y,count\n"                   | "there are no points"
  blank       | "x,y,count\n1,,1"               | "line 2: y isn't a number"
  negative    | "x,y,count\n1,1,-1"             | "line 2: count must be a whole number, 0 or more"
  fraction    | "x,y,count\n1,1,0.5"            | "line 2: count must be a whole number, 0 or more"
  overflow    | "x,y,count\n1,1,7e16\n2,2,7e16" | "line 3: count makes the total too large"
}

test "a mistake is refused, and says where it is" {
  mistake = each(Mistake.all)
  _ = read_counts(mistake.text) catch BadSheet(bad) {
    expect bad.message == mistake.message
    return
  }

  panic("it was accepted")
}

expect read_counts("x,y,count\n1,1") fails csv.ParseError { line: 2, kind: :wrong_cell_count }
