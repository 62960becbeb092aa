// Finds where a ring crosses itself, for the message that refuses it.
import ./layers
import ./plane { Point, Ring, Spot }

// The divides that end at a corner, and the depths of the ring on both sides of them. A sound ring
// has two divides at each corner, with a depth of 1 inside and 0 outside.
data Junction { divides: Size = 0, depths: Set<Int> = Set() }

// Whether the ring meets itself here, beside a loop that's inside out or is covered twice.
fn Junction.is_suspect(self) -> Bool { @divides > 2 and @depths.any(depth => depth is not 0..=1) }

// It's none if the ring is sound by itself, and its zone's fault is between rings.
pub fn knot_in(ring: Ring) -> Spot? {
  // Sides that cross between their corners stop the sweep, at the very place.
  divides = layers.layers_of([[Ring { corners: ring.corners }]]) catch snag {
    :crossing(_, _, at) = snag else panic("a ring was swept before, but is flat now")
    return at
  }

  // Otherwise the ring can cross itself only at one of its corners.
  var junctions = Map<Point, Junction>()
  for divide in divides {
    depths = [divide.below, divide.above].map(side => side.sum(layer => layer.depth))
    for end in [divide.line.from, divide.line.to] {
      edit junction = junctions.get_or_insert(end, Junction {})
      junction.divides += 1
      junction.depths.extend(depths)
    }
  }

  // The root of a spike on the bad loop is suspect too, but has only two depths around it: the
  // loop's and that of what's beside the loop. A crossing has three, such as 1, 0, -1 and 0 again
  // around the middle of a bow tie. So the corner with the most wins, or the first found of those.
  suspects = junctions.filter((_, junction) => junction.is_suspect())
  suspects.keys().max_by(corner => suspects[corner].depths.size).map(corner => Spot.corner(corner))
}
