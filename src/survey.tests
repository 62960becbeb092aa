import random
import ./drawings { drawing }

// These are small whole numbers, which floats hold exactly.
type Place = (F64, F64)

fn collection_of(rings: [List<Place>]) -> Collection {
  zones =
    List.filled_by(rings.size, at => { "{at}: {rings[at].map(((x, y)) => "[{x},{y}]").join(",")}" })

  geojson.read_collection(drawing(zones), none)
}

// The place that these zones are refused at, if they're refused at any.
fn place_of_fault(rings: [List<Place>]) -> Place? {
  zones = collection_of(rings)
  _ = Maps.new(zones, zones, 0) catch refusal {
    place = try refusal.message.cut_text("near (").1
    (x, y) = place.trim_suffix(")").cut_text(", ")
    return (x.to_float() else panic("no x"), (y else "").to_float() else panic("no y"))
  }

  none
}

// Different corners on a coarse lattice, so that they often lie on each other's sides.
fn random_ring(edit rng: random.Rng, size: Size) -> List<Place> {
  var corners = List<Place>()
  while corners.size < size {
    corners.push_unique((F64(199 * rng.below(6) - 300), F64(23 * rng.below(6) - 40)))
  }

  corners
}

fn sides_of(ring: [Place]) -> List<(Place, Place)> {
  List.filled_by(ring.size, at => (ring[at], ring[(at + 1) % ring.size]))
}

fn leftness(a: Place, b: Place, place: Place) -> F64 {
  (b.0 - a.0) * (place.1 - a.1) - (b.1 - a.1) * (place.0 - a.0)
}

// The part of a convex shape that's on or to the left of each line, give or take a float's error.
fn clipped(take shape: List<Place>, lines: [(Place, Place)]) -> List<Place> {
  for (a, b) in lines {
    var kept = List<Place>()
    for (p, q) in sides_of(shape) {
      (from, to) = (leftness(a, b, p) + 1e-6, leftness(a, b, q) + 1e-6)
      if from >= 0.0 { kept.push(p) }
      if from * to < 0.0 {
        part = from / (from - to)
        kept.push((p.0 + part * (q.0 - p.0), p.1 + part * (q.1 - p.1)))
      }
    }

    shape = kept
  }

  shape
}

fn within_one_of(place: Place) -> List<Place> {
  [(-1.0, -1.0), (1.0, -1.0), (1.0, 1.0), (-1.0, 1.0)].map(((x, y)) => (place.0 + x, place.1 + y))
}

test "an overlap's place is within a unit of land that both zones have" (seed: u64) {
  var rng = random.new(seed)
  triangles = List.filled_by(2, _ => random_ring(edit rng, 3))
  place = place_of_fault(triangles) else return
  sides = triangles.flat_map(ring => {
    sides_of(if leftness(ring[0], ring[1], ring[2]) > 0.0 { copy ring } else { ring.reversed() })
  })

  expect not clipped(within_one_of(place), sides).is_empty()
}

// The lines that have just this side to their left: both ways along it, and across each end.
fn lines_around(a: Place, b: Place) -> List<(Place, Place)> {
  (x, y) = (b.1 - a.1, a.0 - b.0)
  [(a, b), (b, a), (a, (a.0 + x, a.1 + y)), (b, (b.0 - x, b.1 - y))]
}

test "a tangled ring's place is within a unit of where the ring meets itself" (seed: u64) {
  var rng = random.new(seed)
  for size in 4..=7 {
    ring = random_ring(edit rng, size)
    place = place_of_fault([ring]) else continue
    sides = sides_of(ring).map(((a, b)) => lines_around(a, b))
    var is_near = false
    for one in 0..size {
      for other in one + 2..min(size, size + one - 1) {
        is_near = is_near or not clipped(within_one_of(place), sides[one] + sides[other]).is_empty()
      }
    }

    expect is_near
  }
}
