import random
import ./plane { Ring }
import ./shapes { box, hole, point, ring }
import ./tilings { Tiling }

fn piece(first: Zone?, second: Zone?) -> Piece { Piece { first, second } }

fn overlay(first: [List<Ring>], second: [List<Ring>]) -> Set<Piece> {
  Set.of(pieces_of(Subdivision.of(first), Subdivision.of(second)))
}

test "zones overlap where they cross, though neither has a corner in the other" {
  expect overlay([[box(0, 4, 9, 5)]], [[box(4, 0, 5, 9)]])
    == Set.of([piece(0, 0), piece(0, none), piece(none, 0)])
}

test "a zone that covers a hole sticks out, though all of its border is inside" {
  expect overlay([[box(0, 0, 9, 9), hole(box(4, 4, 5, 5))]], [[box(2, 2, 7, 7)]])
    == Set.of([piece(0, 0), piece(0, none), piece(none, 0)])
}

test "the thinnest sliver counts, and a corner that's on the line doesn't" {
  far = 1_000_000_000_000_000_000
  outer = ring([(0, 0), (3 * far, 0), (3 * far, far)])
  lift = each(-1, 0, 1)
  inner = ring([(0, 0), (3 * far - 3, 0), (3 * far - 3, far - 1 + lift)])
  expect overlay([[outer]], [[inner]]).has(piece(none, 0)) == (lift > 0)
}

test "a point where the sets only touch still counts in both" {
  first = Subdivision.of([[box(0, 0, 2, 2)]])
  second = Subdivision.of([[box(2, 0, 4, 2)]])
  var locator = Locator.new(first, second)
  expect locator.home_of(point(1, 1)) == piece(0, none)
  expect locator.home_of(point(2, 1)) == piece(0, 0)
  expect locator.home_of(point(5, 1)) == piece(none, none)
}

test "a gap holds no point that's in both sets" (seed: u64) {
  var rng = random.new(seed)
  first = Tiling.new(edit rng).subdivision()
  second = Tiling.new(edit rng).subdivision()
  var locator = Locator.new(first, second)
  for x in -2..=30 by 2 {
    var gap_end = -3
    for y in -2..=30 {
      home = locator.home_of(point(x, y))
      for end in y..=30 {
        if locator.is_gap_up_to(end) { gap_end = max(gap_end, end) }
      }

      if y <= gap_end { expect home.first is none or home.second is none }
    }
  }
}

test "pieces and homes are those found by probing all around each point" (seed: u64) {
  var rng = random.new(seed)
  first = Tiling.new(edit rng)
  second = Tiling.new(edit rng)
  first_set = first.subdivision()
  second_set = second.subdivision()
  probes = [(2, 1), (1, 2), (-1, 2), (-2, 1), (-2, -1), (-1, -2), (1, -2), (2, -1)]

  var locator = Locator.new(first_set, second_set), expected = Set<Piece>()
  for x in -2..=30 by 2 {
    for y in -2..=30 by 2 {
      near = probes.map(((dx, dy)) => {
        piece(first.zone_at(10 * x + dx, 10 * y + dy), second.zone_at(10 * x + dx, 10 * y + dy))
      })

      expected.extend(near.filter(each_piece => each_piece != piece(none, none)))

      home = locator.home_of(point(x, y))
      expect (home.first is none) == near.all(probe => probe.first is none)
      expect (home.second is none) == near.all(probe => probe.second is none)
      expect near.any(probe => probe.first == home.first)
      expect near.any(probe => probe.second == home.second)
      if near.first_where(probe => probe.first is not none and probe.second is not none)
          is some(shared_land) {
        expect home == shared_land
      }
    }
  }

  expect Set.of(pieces_of(first_set, second_set)) == expected
}
