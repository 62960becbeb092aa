// Lays one set over the other, to learn which zones overlap and where each point belongs.
import ./crossings
import ./plane { Coordinate, Point }
import ./scanner { Scanner }
import ./subdivision { Subdivision, Zone }

// The land that two zones share. If one is none, it's land that only the other set covers.
pub data Piece { first: Zone?, second: Zone? }

// Has to be asked about points in their order.
pub type Locator { first: Scanner, second: Scanner }

pub fn Locator.new(first: Subdivision, second: Subdivision) -> Locator {
  Locator { first: Scanner.new(first), second: Scanner.new(second) }
}

// The pieces that reach a point, counterclockwise from due east.
fn Locator.pieces_around(edit self, point: Point) -> List<Piece> {
  first = @first.look_around(point)
  second = @second.look_around(point)
  var directions = first.directions() + second.directions()
  directions.push(plane.east)
  directions.sort_with((a, b) => a.is_before(b))
  directions.map(way => Piece { first: first.zone_left_of(way), second: second.zone_left_of(way) })
}

// The one zone of each set that a point counts in. A point on a border takes both zones from the
// same piece. If each set chose for itself, the point could count in a zone, and not in the zone
// that holds it.
pub fn Locator.home_of(edit self, point: Point) -> Piece {
  pieces = @pieces_around(point)
  if pieces.first_where(piece => piece.first is not none and piece.second is not none)
      is some(piece) {
    return piece
  }

  // Each zone here sticks out of the other set, so none is inside another, and any will do.
  Piece {
    first: pieces.filter_map(piece => piece.first).first(),
    second: pieces.filter_map(piece => piece.second).first(),
  }
}

// Whether one of the sets has no zone, from the point that was last asked about due north to `y`.
// It may be false even so, near a corner.
pub fn Locator.is_gap_up_to(self, y: Coordinate) -> Bool {
  @first.is_bare_up_to(y) or @second.is_bare_up_to(y)
}

// Every piece that has any area, however little. A piece has corners, and each is a corner of one
// of the sets or a crossing of two borders. So it's enough to look around those, and the
// coordinates of a crossing, which needn't be whole, are never worked out.
pub fn pieces_of(first: Subdivision, second: Subdivision) -> List<Piece> {
  var corners = (first.corners + second.corners).sorted()
  corners.dedup()

  var pieces = Set<Piece>(), locator = Locator.new(first, second)
  for corner in corners { pieces.extend(locator.pieces_around(corner)) }
  crossings.each_crossing(first.borders, second.borders, (a, b) => {
    for in_first in [a.below, a.above] {
      for in_second in [b.below, b.above] {
        pieces.add(Piece { first: in_first, second: in_second })
      }
    }
  })

  pieces.keys().filter(piece => piece.first is not none or piece.second is not none)
}
