// Coordinates as they're written, which are read as exact decimals and never as floats.
import ./plane { Coordinate, Point, Spot, max_digits }

pub type Places = Int where 0 <= it <= max_digits

// The number `units` / 10^`places`.
pub data Numeral { units: Coordinate, places: Places }

pub table Misread | message: Literal {
  not_a_number    | "isn't a number"
  too_long        | "needs more than 37 digits"
}

fn times_power_of_ten(units: Coordinate, exponent: Size) -> Coordinate? {
  claim if result is some(scaled) { scaled == units * 10.power(exponent) }

  var product = units
  for done in 0..exponent {
    invariant product == units * 10.power(done)

    product = try Coordinate.of(product * 10)
  }

  product
}

// Reads a decimal such as -12.5 or 1.25e-3, and gives it as few places as it can have.
pub fn Numeral.parse(text: Str) -> Numeral {
  (mantissa, exponent_text) = text.cut(if text.has('E') { 'E' } else { 'e' })
  exponent = (exponent_text else "0").to_int() else fail Misread.not_a_number
  unsigned = mantissa.strip_prefix("-") else mantissa.trim_prefix("+")
  (whole, fraction) = unsigned.cut('.')
  digits = concat([whole, fraction else ""])
  if digits.is_empty() or not digits.all(digit => digit.is_digit()) { fail Misread.not_a_number }

  last = digits.find_last_where(digit => digit != '0') else return Numeral { units: 0, places: 0 }
  var units: Coordinate = 0
  for digit in digits[..last + 1] {
    units = Coordinate.of(units * 10 + (digit - '0')) else fail Misread.too_long
  }

  if mantissa.starts_with("-") { units = -units }
  places = i128(last + 1 - whole.size) - exponent
  if places.abs() > max_digits { fail Misread.too_long }
  if places >= 0 { return Numeral { units, places: Int(places) } }
  Numeral { units: times_power_of_ten(units, Int(-places)) else fail Misread.too_long, places: 0 }
}

pub data Position { x: Numeral, y: Numeral }

pub fn Position.places(self) -> Places { max(@x.places, @y.places) }

// Turns every number of a run into a whole one, by moving the decimal point the same distance.
pub data Scale { places: Places }

pub data TooWide { number: Text, places: Places }

pub fn TooWide.message(self) -> Text {
  "{@number} needs more than {max_digits} digits beside another coordinate's {@places} decimal places"
}

// Whether a coordinate is exactly this number, with nothing rounded off.
pub spec fn Scale.is_exactly(self, coordinate: Coordinate, number: Numeral) -> Bool {
  number.places <= @places and coordinate == number.units * 10.power(@places - number.places)
}

pub spec fn Scale.is_at(self, point: Point, position: Position) -> Bool {
  opaque
  @is_exactly(point.x, position.x) and @is_exactly(point.y, position.y)
}

pub fn Scale.coordinate(self, number: Numeral) -> Coordinate {
  require number.places <= @places
  claim if succeeds { @is_exactly(result, number) }

  times_power_of_ten(number.units, @places - number.places) else fail TooWide {
    number: Scale { places: number.places }.show(number.units),
    places: @places,
  }
}

pub fn Scale.point(self, position: Position) -> Point {
  claim if succeeds { @is_at(result, position) }

  Point { x: @coordinate(position.x), y: @coordinate(position.y) }
}

pub fn Scale.position(self, point: Point) -> Position {
  Position {
    x: Numeral { units: point.x, places: @places },
    y: Numeral { units: point.y, places: @places },
  }
}

// The scale that this one's coordinates are on, once they're rounded to this many places.
pub fn Scale.cut_to(self, places: Places) -> Scale { Scale { places: min(@places, places) } }

// Whether a number is the nearest to a coordinate, of those that have at most this many places. An
// exact half goes away from zero.
pub spec fn Scale.rounds_to(self, coordinate: Coordinate, places: Places, number: Numeral) -> Bool {
  step = 10.power(@places - number.places)
  error = number.units * step - coordinate
  number.places == min(places, @places)
    and if coordinate >= 0 { -step < 2 * error <= step } else { -step <= 2 * error < step }
}

pub fn Scale.rounded(self, coordinate: Coordinate, places: Places) -> Numeral {
  claim @rounds_to(coordinate, places, result)

  if places >= @places { return Numeral { units: coordinate, places: @places } }

  // A step of 10^37 isn't a Coordinate, but half of it is.
  half_step = times_power_of_ten(5, @places - places - 1) else panic("a scale has too many places")
  steps = (coordinate.abs() + half_step) / (2 * half_step)
  Numeral { units: if coordinate < 0 { -steps } else { steps }, places }
}

pub fn Scale.show(self, coordinate: i128) -> Text {
  sign = if coordinate < 0 { "-" } else { "" }
  digits = coordinate.abs().text().pad_start(@places + 1, '0')
  point = digits.size - @places
  last = digits.bytes[point..].find_last_where(digit => digit != '0')
    else return "{sign}{digits[..point]}"
  "{sign}{digits[..point]}.{digits[point..point + last + 1]}"
}

pub fn Scale.show_point(self, point: Point) -> Text { "({@show(point.x)}, {@show(point.y)})" }

// It's given to the scale's own places, or to `finest` if that's more.
pub fn Scale.show_spot(self, spot: Spot, finest: Places = 0) -> Text {
  fine = Scale { places: max(@places, finest) }
  (x, y) = spot.rounded(fine.places - @places)
  "({fine.show(x)}, {fine.show(y)})"
}
