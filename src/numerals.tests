expect Numeral.parse("-122.41941550000001") == Numeral { units: -12241941550000001, places: 14 }
expect Numeral.parse("+0012.500") == Numeral { units: 125, places: 1 }
expect Numeral.parse("1200") == Numeral { units: 1200, places: 0 }
expect Numeral.parse("1.25E-3") == Numeral { units: 125, places: 5 }
expect Numeral.parse("1.25e+3") == Numeral { units: 1250, places: 0 }
expect Numeral.parse("-0.0e999") == Numeral { units: 0, places: 0 }

test "what isn't a number, or is too long for one, is refused" {
  expect Numeral.parse(
    each("", "-", ".", "1e", "e1", "1.2.3", "-+1", "1,5", "NaN", "1e1E1")
  ) fails :not_a_number
}

test "a number is never rounded to make it fit" {
  expect Numeral.parse(
    each("1e37", "1e-38", "1e-9223372036854775808", "1.0000000000000000000000000000000000001")
  ) fails :too_long
  expect Scale { places: 35 }.coordinate(Numeral.parse("100.5")) fails TooWide {
    number: "100.5",
    ..,
  }
}

test "a coordinate reads back as it's shown" (coordinate: Coordinate, scale: Scale) {
  expect scale.coordinate(Numeral.parse(scale.show(coordinate))) == coordinate
}

test "any text is read or refused" (text: Text) {
  _ = Numeral.parse(text) catch _ { return }
}

fn rounded(text: Str, places: Places) -> Text {
  number = Numeral.parse(text)
  nearest = Scale { places: number.places }.rounded(number.units, places)
  Scale { places: nearest.places }.show(nearest.units)
}

test "a number goes to the nearest, and an exact half away from zero" {
  expect rounded("10.005", 2) == "10.01"
  expect rounded("-10.5", 0) == "-11"
  expect rounded("2.5", 0) == "3"
  expect rounded("10.00499999999999999999999", 2) == "10"
  expect rounded("-122.41941550000001", 6) == "-122.419416"
  expect rounded("99.996", 2) == "100"
  expect rounded("-0.4", 0) == "0"
  expect rounded("1.25", each(2, 15)) == "1.25"
}

test "the longest numbers can be rounded" {
  expect rounded("-0." + "9".repeat(37), each(0, 15)) == "-1"
  expect rounded("9".repeat(36) + ".5", 0) == "1" + "0".repeat(36)
  expect rounded("9".repeat(37), 15) == "9".repeat(37)
}
