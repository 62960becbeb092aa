import random
import ./shapes { box, hole, point, ring }
import ./subdivision { Ring }

fn piece(first: Zone?, second: Zone?) -> Piece { Piece { first, second } }

fn overlay(first: [List<Ring>], second: [List<Ring>]) -> Set<Piece> {
  Set.of(pieces_of(Subdivision.of(first), Subdivision.of(second)))
}

test "zones overlap where they cross, though neither has a corner in the other" {
  expect overlay([[box(0, 4, 9, 5)]], [[box(4, 0, 5, 9)]])
    == Set.of([piece(0, 0), piece(0, none), piece(none, 0)])
}

test "a zone that covers a hole sticks out, though all of its border is inside" {
  expect overlay([[box(0, 0, 9, 9), hole(box(4, 4, 5, 5))]], [[box(2, 2, 7, 7)]])
    == Set.of([piece(0, 0), piece(0, none), piece(none, 0)])
}

test "the thinnest sliver counts, and a corner that's on the line doesn't" {
  far = 1_000_000_000_000_000_000
  outer = ring([(0, 0), (3 * far, 0), (3 * far, far)])
  lift = each(-1, 0, 1)
  inner = ring([(0, 0), (3 * far - 3, 0), (3 * far - 3, far - 1 + lift)])
  expect overlay([[outer]], [[inner]]).has(piece(none, 0)) == (lift > 0)
}

test "a point where the sets only touch still counts in both" {
  first = Subdivision.of([[box(0, 0, 2, 2)]])
  second = Subdivision.of([[box(2, 0, 4, 2)]])
  var locator = Locator.new(first, second)
  expect locator.home_of(point(1, 1)) == piece(0, none)
  expect locator.home_of(point(2, 1)) == piece(0, 0)
  expect locator.home_of(point(5, 1)) == piece(none, none)
}

const cells = 3
const cell_size = 8

// Square cells, each cut in two by a diagonal, with each half given to a zone or to none. The
// zone at any spot that's off the lines follows by arithmetic, with no geometry.
data Tiling { origin: (Int, Int), rises: List<Bool>, owners: List<Zone?> }

fn Tiling.new(edit rng: random.Rng) -> Tiling {
  origin = (rng.below(2) * cell_size / 2, rng.below(2) * cell_size / 2)
  rises = List.filled_by(cells * cells, _ => rng.below(2) == 0)
  zone_count = 1 + rng.below(6)
  var owners = List<Zone?>()
  for half in 0..2 * cells * cells {
    owners.push(
      if half < zone_count {
        half
      } else if rng.below(5) == 0 {
        none
      } else {
        rng.below(zone_count)
      }
    )
  }

  rng.shuffle(edit owners)
  Tiling { origin, rises, owners }
}

fn Tiling.subdivision(self) -> Subdivision {
  var zones = List<List<Ring>>()
  for half, owner in @owners {
    zone = owner else continue
    west = @origin.0 + half / 2 % cells * cell_size
    south = @origin.1 + half / 2 / cells * cell_size
    var outline = box(west, south, west + cell_size, south + cell_size)
    is_upper = half % 2 == 1
    outline.corners.remove(
      if @rises[half / 2] {
        if is_upper { 1 } else { 3 }
      } else if is_upper {
        0
      } else {
        2
      }
    )
    zones.grow_to(zone + 1, [])
    zones[zone].push(outline)
  }

  Subdivision.of(zones)
}

// The coordinates are in tenths.
fn Tiling.zone_at(self, tenths_x: Int, tenths_y: Int) -> Zone? {
  size = 10 * cell_size
  x = tenths_x - 10 * @origin.0
  y = tenths_y - 10 * @origin.1
  if not (0 <= x < cells * size and 0 <= y < cells * size) { return none }
  cell = y / size * cells + x / size
  is_upper = if @rises[cell] { y % size > x % size } else { x % size + y % size > size }
  @owners[2 * cell + if is_upper { 1 } else { 0 }]
}

test "a gap holds no point that's in both sets" (seed: u64) {
  var rng = random.new(seed)
  first = Tiling.new(edit rng).subdivision()
  second = Tiling.new(edit rng).subdivision()
  var locator = Locator.new(first, second)
  for x in -2..=30 by 2 {
    var gap_end = -3
    for y in -2..=30 {
      home = locator.home_of(point(x, y))
      for end in y..=30 {
        if locator.is_gap_up_to(end) { gap_end = max(gap_end, end) }
      }

      if y <= gap_end { expect home.first is none or home.second is none }
    }
  }
}

test "pieces and homes are those found by probing all around each point" (seed: u64) {
  var rng = random.new(seed)
  first = Tiling.new(edit rng)
  second = Tiling.new(edit rng)
  first_set = first.subdivision()
  second_set = second.subdivision()
  probes = [(2, 1), (1, 2), (-1, 2), (-2, 1), (-2, -1), (-1, -2), (1, -2), (2, -1)]

  var locator = Locator.new(first_set, second_set), expected = Set<Piece>()
  for x in -2..=30 by 2 {
    for y in -2..=30 by 2 {
      near = probes.map(((dx, dy)) => {
        piece(first.zone_at(10 * x + dx, 10 * y + dy), second.zone_at(10 * x + dx, 10 * y + dy))
      })

      expected.extend(near.filter(each_piece => each_piece != piece(none, none)))

      home = locator.home_of(point(x, y))
      expect (home.first is none) == near.all(probe => probe.first is none)
      expect (home.second is none) == near.all(probe => probe.second is none)
      expect near.any(probe => probe.first == home.first)
      expect near.any(probe => probe.second == home.second)
      if near.first_where(probe => probe.first is not none and probe.second is not none)
          is some(shared_land) {
        expect home == shared_land
      }
    }
  }

  expect Set.of(pieces_of(first_set, second_set)) == expected
}
