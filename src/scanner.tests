import ./shapes { box, hole, point }

// The zones to the north-east, north-west, south-west and south-east of a point.
fn quadrants(edit scanner: Scanner, x: Int, y: Int) -> List<Zone?> {
  around = scanner.look_around(point(x, y))
  axes = [point(1, 0), point(0, 1), point(-1, 0), point(0, -1)]
  axes.map(axis => around.zone_left_of(point(0, 0).toward(axis)))
}

// The zone of the unit square whose south-west corner is given, in the map below.
fn zone_of_square(x: Int, y: Int) -> Zone? {
  if not (0 <= x < 8 and 0 <= y < 6) { return none }
  if x >= 6 {
    return if y < 3 { 1 } else { 2 }
  }

  if 1 <= x < 5 and 1 <= y < 5 {
    return if x < 3 and 2 <= y < 4 { 3 } else { none }
  }

  0
}

test "every point sees the right zones, among holes, enclaves and T-junctions" {
  set = Subdivision.of([
    [box(0, 0, 6, 6), hole(box(1, 1, 5, 5))],
    [box(6, 0, 8, 3)],
    [box(6, 3, 8, 6)],
    [box(1, 2, 3, 4)],
  ])
  step = each(1, 2, 3)
  var scanner = Scanner.new(set)
  for x in -1..10 by step {
    for y in -1..8 by step {
      expect quadrants(edit scanner, x, y) == [
        zone_of_square(x, y),
        zone_of_square(x - 1, y),
        zone_of_square(x - 1, y - 1),
        zone_of_square(x, y - 1),
      ]
    }
  }
}
