// Exact geometry on whole-number coordinates. Nothing here has a tolerance, and only the place that
// a message gives is rounded.
import big { Integer }

pub const max_digits = 37
pub const max_coordinate: i128 = 9_999_999_999_999_999_999_999_999_999_999_999_999

pub type Coordinate = i128 where -max_coordinate <= it <= max_coordinate
type Offset = i128 where -2 * max_coordinate <= it <= 2 * max_coordinate

// Points are ordered from west to east, and then from south to north.
pub data Point { x: Coordinate, y: Coordinate }
pub Point is Ordered

pub data Vector { x: Offset, y: Offset }

pub const east = Vector { x: 1, y: 0 }

pub fn Point.toward(self, other: Point) -> Vector { Vector { x: other.x - @x, y: other.y - @y } }

pub type Turn = left | straight | right

fn fits_in_63_bits(n: i128) -> Bool { -(1 << 62) <= n <= 1 << 62 }

fn product(a: i128, b: i128) -> Integer { Integer.from_i128(a).mul(Integer.from_i128(b)) }

// Which way one turns from this direction to face the other.
pub fn Vector.turn_to(self, other: Vector) -> Turn {
  claim (result is :left) == (@x * other.y > @y * other.x)
  claim (result is :right) == (@x * other.y < @y * other.x)

  is_small = fits_in_63_bits(@x)
    and fits_in_63_bits(@y)
    and fits_in_63_bits(other.x)
    and fits_in_63_bits(other.y)
  cross = if is_small {
    @x * other.y - @y * other.x
  } else {
    i128(product(@x, other.y).compare(product(@y, other.x)))
  }

  if cross > 0 { :left } else if cross < 0 { :right } else { :straight }
}

fn Vector.is_in_first_half_turn(self) -> Bool { @y > 0 or (@y == 0 and @x > 0) }

// Orders directions counterclockwise, starting with due east.
pub fn Vector.is_before(self, other: Vector) -> Bool {
  if @is_in_first_half_turn() != other.is_in_first_half_turn() { return @is_in_first_half_turn() }
  @turn_to(other) is :left
}

pub data Segment { from: Point, to: Point }

pub fn Segment.direction(self) -> Vector { @from.toward(@to) }

// Twice the area of a triangle, which is negative if its corners run clockwise.
pub spec fn signed_area(a: Point, b: Point, c: Point) -> Int {
  a.x * (b.y - c.y) + b.x * (c.y - a.y) + c.x * (a.y - b.y)
}

pub fn Segment.side_of(self, point: Point) -> Turn {
  claim (result is :left) == (signed_area(@from, @to, point) > 0)
  claim (result is :right) == (signed_area(@from, @to, point) < 0)

  @direction().turn_to(@from.toward(point))
}

fn Segment.separates(self, a: Point, b: Point) -> Bool {
  (@side_of(a), @side_of(b)) is (:left, :right) | (:right, :left)
}

// Whether the two pass through each other. Touching, or running along each other, isn't crossing.
pub fn Segment.crosses(self, other: Segment) -> Bool {
  @separates(other.from, other.to) and other.separates(@from, @to)
}

// A place whose coordinates needn't be whole.
pub type Spot = corner(Point) | crossing(Segment, Segment)

fn Vector.cross(self, other: Vector) -> Integer { product(@x, other.y).sub(product(@y, other.x)) }

// The nearest whole x and y, once the decimal point has been moved this many places to the right.
pub fn Spot.rounded(self, places: Size) -> (i128, i128) {
  (start, way, part, whole) = match self {
    :corner(point) => (point, east, Integer.from_int(0), Integer.from_int(1))
    :crossing(a, b) => (
      a.from,
      a.direction(),
      a.from.toward(b.from).cross(b.direction()),
      a.direction().cross(b.direction()),
    )
  }

  nearest = [(start.x, way.x), (start.y, way.y)].map(((from, offset)) => {
    exact = Integer.from_i128(from).mul(whole).add(Integer.from_i128(offset).mul(part))
    exact.mul(Integer.from_int(10).pow(places)).div_rounded(whole, :half_up)?.to_i128()
      else panic("the lines don't cross on the map")
  })

  (nearest[0], nearest[1])
}

// The last corner joins the first, and the ring may run either way.
pub data Ring { corners: List<Point>, is_hole: Bool = false }

// Which way a closed ring runs, by the sign of its area: left is counterclockwise.
pub fn winding_of(ring: [Point]) -> Turn {
  var twice_area = Integer.from_int(0)
  for at, corner in ring {
    next = ring[(at + 1) % ring.size]
    twice_area = twice_area.add(product(corner.x - next.x, corner.y + next.y))
  }

  if twice_area.is_zero() { :straight } else if twice_area.negative { :right } else { :left }
}
