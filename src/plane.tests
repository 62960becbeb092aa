fn segment(x1: Coordinate, y1: Coordinate, x2: Coordinate, y2: Coordinate) -> Segment {
  Segment { from: Point { x: x1, y: y1 }, to: Point { x: x2, y: y2 } }
}

test "a point one unit off the longest line is off it" {
  diagonal = segment(-max_coordinate, -max_coordinate, max_coordinate, max_coordinate)
  expect diagonal.side_of(Point { x: 7, y: 8 }) == :left
  expect diagonal.side_of(Point { x: 7, y: 7 }) == :straight
  expect diagonal.side_of(Point { x: 7, y: 6 }) == :right
}

test "segments cross only if they pass through each other" {
  base = segment(0, 0, 4, 0)
  expect base.crosses(segment(2, -1, 2, 1))
  expect not base.crosses(segment(2, 0, 2, 1))
  expect not base.crosses(segment(4, -1, 4, 1))
  expect not base.crosses(segment(5, -1, 5, 1))
  expect not base.crosses(segment(2, 0, 6, 0))
}

test "a crossing is placed to the nearest unit, even on the longest lines" {
  most = max_coordinate
  expect Spot.crossing(segment(-most, -most, most, most), segment(-most, 7, most, 7)).rounded(0)
    == (7, 7)
  thirds = Spot.crossing(segment(-1, 0, 0, 1), segment(-1, 1, 0, -1))
  expect thirds.rounded(0) == (-1, 0) and thirds.rounded(2) == (-67, 33)
}

test "directions are ordered counterclockwise from east" {
  compass: List<(Offset, Offset)> = [
    (1, 0),
    (1, 1),
    (0, 1),
    (-1, 1),
    (-1, 0),
    (-1, -1),
    (0, -1),
    (1, -1),
  ]
  for i, (ax, ay) in compass {
    for j, (bx, by) in compass {
      expect Vector { x: ax, y: ay }.is_before(Vector { x: bx, y: by }) == (i < j)
    }
  }
}

test "a triangle winds the way that its corners turn" (a: Point, b: Point, c: Point) {
  expect winding_of([a, b, c]) == Segment { from: a, to: b }.side_of(c)
}
