import random
import ./shapes { box, hole, point, ring }
import ./tilings { Tiling }

fn neighbors_of(zones: [List<Ring>]) -> List<(Zone, Zone)> { Subdivision.of(zones).neighbors() }

test "zones that meet only at a corner aren't neighbors" {
  squares: List<List<Ring>> = [
    [box(0, 0, 1, 1)],
    [box(1, 0, 2, 1)],
    [box(0, 1, 1, 2)],
    [box(1, 1, 2, 2)],
  ]
  expect neighbors_of(squares) == [(0, 1), (0, 2), (1, 3), (2, 3)]
  expect neighbors_of([[box(0, 0, 4, 4)], [ring([(4, 2), (6, 0), (6, 4)])]]) == []
}

test "neighbors needn't have any corner in common" {
  expect neighbors_of([[ring([(0, 0), (9, 3), (0, 3)])], [ring([(3, 1), (6, 0), (6, 2)])]])
    == [(0, 1)]
}

test "an enclave is a neighbor only if it reaches the rim of its hole" {
  around: List<Ring> = [box(0, 0, 9, 9), hole(box(2, 2, 7, 7))]
  expect neighbors_of([around, [box(2, 2, 7, 7)]]) == [(0, 1)]
  expect neighbors_of([around, [box(3, 3, 6, 6)]]) == []
}

test "a spike, a seam and a repeated corner make no border" {
  spiked = ring([(0, 0), (2, 0), (2, 0), (4, 0), (2, 0), (2, 2), (0, 2)])
  expect neighbors_of([[spiked], [box(3, 0, 5, 1)]]) == []
  expect Subdivision.of([[box(0, 0, 1, 1), box(1, 0, 2, 1)]]).borders.size == 6
}

test "a zone that makes no sense is refused" {
  bow_tie = ring([(0, 0), (6, 6), (6, 0), (0, 2)])
  pinched_bow_tie = ring([(0, 0), (1, 1), (4, 4), (4, -2), (1, 1), (0, 2)])
  expect Subdivision.of([[bow_tie]]) fails :tangled(0, _)
  expect Subdivision.of([[pinched_bow_tie]]) fails :tangled(0, _)
  expect Subdivision.of([[box(0, 0, 9, 9), box(1, 1, 2, 2)]]) fails :tangled(0, _)
  expect Subdivision.of([[box(0, 0, 1, 1), hole(box(3, 3, 4, 4))]]) fails :tangled(0, _)
  expect Subdivision.of([[ring([(0, 0), (1, 1), (2, 2)])]]) fails :flat_ring(0)
  expect Subdivision.of([[box(0, 0, 1, 1), hole(box(0, 0, 1, 1))]]) fails :no_area(0)
}

type Place = Int where 0 <= it <= 6
type Length = Int where 1 <= it <= 3
data Rectangle { x: Place, y: Place, width: Length, height: Length }

// How far two rectangles overlap along each axis. It's 0 where they touch.
fn Rectangle.shared_with(self, other: Rectangle) -> (Int, Int) {
  (
    min(@x + @width, other.x + other.width) - max(@x, other.x),
    min(@y + @height, other.y + other.height) - max(@y, other.y),
  )
}

test "rectangles are refused if they overlap, and are neighbors if their sides meet" (
  rectangles: List<Rectangle>,
  is_slanted: Bool,
) {
  var kept = List<Rectangle>(), zones = List<List<Ring>>(), expected = List<(Zone, Zone)>()
  for new in rectangles {
    var outline = box(new.x, new.y, new.x + new.width, new.y + new.height)
    if is_slanted {
      for edit corner in outline.corners {
        corner = Point { x: corner.x + 2 * corner.y, y: 3 * corner.x - corner.y }
      }
    }

    zones.push([outline])
    shared = kept.map(rectangle => rectangle.shared_with(new))
    if shared.any(((x, y)) => x > 0 and y > 0) {
      expect Subdivision.of(zones) fails :overlap(_, _, _)
      zones.pop()
      continue
    }

    for zone, (x, y) in shared {
      if min(x, y) == 0 and max(x, y) > 0 { expected.push((zone, kept.size)) }
    }

    kept.push(new)
  }

  expect neighbors_of(zones) == expected.sorted()
}

test "merging zones gives the set that drawing them as one would" (seed: u64) {
  var rng = random.new(seed)
  tiling = Tiling.new(edit rng)
  set = tiling.subdivision()
  count = 1 + rng.below(set.zone_count)
  group_of = List.filled_by(set.zone_count, zone => Zone(zone % count))
  owners = tiling.owners.map(owner => owner.map(zone => group_of[zone]))
  expect set.merged(group_of) == Tiling { ..tiling, owners }.subdivision()
}
