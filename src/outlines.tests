import graph { UnionFind }
import random
import ./plane { Ring }
import ./shapes { box, hole, ring }
import ./tilings { Tiling }

// A ring may start at any corner, so this starts it at its first.
fn in_order(corners: [Point]) -> List<Point> {
  start = corners.find_min_by(corner => corner) else panic("a ring has no corners")
  corners[start..] + corners[..start]
}

// The polygons of one zone, each as its shell and then its holes.
fn traced(rings: [Ring]) -> List<List<List<Point>>> {
  polygons_of(Subdivision.of([rings]))[0]
    .map(polygon => [in_order(polygon.shell)] + polygon.holes.map(in_order).sorted())
}

// The same form, from rings that are all given counterclockwise.
fn drawn(polygons: [List<Ring>]) -> List<List<List<Point>>> {
  polygons.map(rings => rings.map(given => {
    in_order(if given.is_hole { given.corners.reversed() } else { given.corners })
  }))
}

test "a seam and a spike are left out" {
  spiked = ring([(1, 0), (2, 0), (3, 0), (2, 0), (2, 1), (1, 1)])
  expect traced([box(0, 0, 1, 1), spiked])
    == drawn([[ring([(0, 0), (1, 0), (2, 0), (2, 1), (1, 1), (0, 1)])]])
}

test "land that meets only at corners is separate, even if it surrounds a gap" {
  squares = [box(0, 1, 1, 2), box(1, 0, 2, 1), box(1, 2, 2, 3), box(2, 1, 3, 2)]
  expect traced(squares) == drawn(squares.map(square => [square]))
}

test "a hole that touches the shell or another hole has a ring of its own" {
  touching: List<Ring> = [
    ring([(0, 0), (9, 0), (9, 9), (0, 9), (0, 4)]),
    hole(ring([(0, 4), (2, 3), (2, 5)])),
    hole(box(3, 3, 4, 4)),
    hole(box(4, 4, 5, 5)),
  ]
  expect traced(touching) == drawn([touching])
}

test "each hole goes with the land around it, even on an island in a hole" {
  mainland: List<Ring> = [box(0, 0, 20, 20), hole(box(1, 1, 12, 12)), hole(box(5, 14, 6, 15))]
  island: List<Ring> = [box(2, 2, 9, 9), hole(box(3, 3, 4, 4)), hole(box(3, 5, 4, 6))]
  expect traced(island + mainland) == drawn([mainland, island])
}

fn sides_of(corners: [Point]) -> List<(Point, Point)> {
  List.filled_by(corners.size, at => (corners[at], corners[(at + 1) % corners.size]))
}

// The outline of each stretch of land, as the sides of its triangles that no other of them shares.
fn plain_stretches(triangles: [Ring]) -> List<List<(Point, Point)>> {
  var owner = Map<(Point, Point), Size>(), joined = UnionFind.new()
  for at, triangle in triangles {
    for side in sides_of(triangle.corners) { owner[side] = at }
  }

  for (from, to), at in owner {
    if owner.get((to, from)) is some(other) { _ = joined.union(at, other) }
  }

  stretch_of = joined.labels(triangles.size)
  rim = owner.keys().filter(((from, to)) => not owner.has((to, from))).sorted()
  rim.group_by(side => stretch_of[owner[side]]).values().sorted()
}

test "each polygon is the outline of one stretch of its zone's triangles" (seed: u64) {
  var rng = random.new(seed)
  var tiling = Tiling.new(edit rng, cells: 3 + rng.below(8))

  // Holes are common only where one zone has most of the land.
  share = rng.below(8)
  for edit owner in tiling.owners {
    if rng.below(8) < share { owner = 0 }
  }

  zones = tiling.triangles().filter(triangles => not triangles.is_empty())
  for zone, polygons in polygons_of(Subdivision.of(zones)) {
    var outlines = List<List<(Point, Point)>>()
    for polygon in polygons {
      rings: List<List<Point>> = [polygon.shell] + polygon.holes
      for at, corners in rings {
        expect Set.of(corners).size == corners.size
        expect plane.winding_of(corners) == if at == 0 { :left } else { :right }
      }

      outlines.push(rings.flat_map(sides_of).sorted())
    }

    expect outlines.sorted() == plain_stretches(zones[zone])
  }
}
