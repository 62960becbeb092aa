import ./shapes { box, point, ring }

test "a sound ring has no knot, even with a spike" {
  expect knot_in(box(0, 0, 4, 4)) is none
  expect knot_in(ring([(0, 0), (4, 0), (6, 0), (4, 0), (4, 4), (0, 4)])) is none
}

test "a bow tie's knot is its middle, and not the root of a spike on its inside-out loop" {
  spiked = ring([(0, 0), (1, 1), (4, 4), (4, -2), (1, 1), (0, 2), (-3, 2), (0, 2)])
  expect knot_in(spiked) == :corner(point(1, 1))
}
