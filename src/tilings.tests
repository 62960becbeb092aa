// Generated maps for the tests of several modules.
import random
import ./plane { Ring }
import ./shapes { box }
import ./subdivision { Subdivision, Zone }

pub const cell_size = 8

// Square cells, each cut in two by a diagonal, with each half given to a zone or to none. The
// zone at any spot that's off the lines follows by arithmetic, with no geometry.
pub data Tiling { cells: Size, origin: (Int, Int), rises: List<Bool>, owners: List<Zone?> }

pub fn Tiling.new(edit rng: random.Rng, cells: Size = 3) -> Tiling {
  origin = (rng.below(2) * cell_size / 2, rng.below(2) * cell_size / 2)
  rises = List.filled_by(cells * cells, _ => rng.below(2) == 0)
  zone_count = 1 + rng.below(6)
  var owners = List<Zone?>()
  for half in 0..2 * cells * cells {
    owners.push(
      if half < zone_count {
        half
      } else if rng.below(5) == 0 {
        none
      } else {
        rng.below(zone_count)
      }
    )
  }

  rng.shuffle(edit owners)
  Tiling { cells, origin, rises, owners }
}

// Each zone's halves, counterclockwise.
pub fn Tiling.triangles(self) -> List<List<Ring>> {
  var zones = List<List<Ring>>()
  for half, owner in @owners {
    zone = owner else continue
    west = @origin.0 + half / 2 % @cells * cell_size
    south = @origin.1 + half / 2 / @cells * cell_size
    var outline = box(west, south, west + cell_size, south + cell_size)
    is_upper = half % 2 == 1
    outline.corners.remove(
      if @rises[half / 2] {
        if is_upper { 1 } else { 3 }
      } else if is_upper {
        0
      } else {
        2
      }
    )
    zones.grow_to(zone + 1, [])
    zones[zone].push(outline)
  }

  zones
}

pub fn Tiling.subdivision(self) -> Subdivision { Subdivision.of(@triangles()) }

// The coordinates are in tenths.
pub fn Tiling.zone_at(self, tenths_x: Int, tenths_y: Int) -> Zone? {
  size = 10 * cell_size
  x = tenths_x - 10 * @origin.0
  y = tenths_y - 10 * @origin.1
  if not (0 <= x < @cells * size and 0 <= y < @cells * size) { return none }
  cell = y / size * @cells + x / size
  is_upper = if @rises[cell] { y % size > x % size } else { x % size + y % size > size }
  @owners[2 * cell + if is_upper { 1 } else { 0 }]
}
