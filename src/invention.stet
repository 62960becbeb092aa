// Makes up counts on a grid, for trying out boundaries before there's any real data.
import io
import random
import ./crossings { Bounds }
import ./overlay { Locator }
import ./plane { Coordinate, Point }
import ./subdivision { Subdivision }
import ./survey { Maps }

pub type Spacing = Coordinate where it > 0

fn bounds_of(set: Subdivision) -> Bounds {
  var bounds = Bounds.around(set.corners[0])
  for corner in set.corners { bounds = bounds.joined(Bounds.around(corner)) }
  bounds
}

fn first_multiple_from(low: Coordinate, spacing: Spacing) -> i128 {
  low + (-low).floor_mod(spacing)
}

// How far it is to the next point that may be in both sets, from one that isn't. The strides
// double, so that a sea takes few of them.
fn stride_over_gap(locator: Locator, y: Coordinate, north: Coordinate, spacing: Spacing) -> i128 {
  var stride: i128 = spacing
  while y + 2 * stride <= north and locator.is_gap_up_to(y + 2 * stride) { stride *= 2 }
  stride
}

// Writes a row for each point that's in both sets, and whose coordinates are multiples of
// `spacing`. Each has from 0 to `most` people.
pub fn write_counts(
  maps: Maps,
  spacing: Spacing,
  most: Size,
  seed: u64,
  add: fn([u8]) fails io.Error,
) {
  first = bounds_of(maps.first.subdivision)
  second = bounds_of(maps.second.subdivision)
  north = min(first.north, second.north)
  var locator = Locator.new(maps.first.subdivision, maps.second.subdivision), rng = random.new(seed)
  add("x,y,count\n")

  var x = first_multiple_from(max(first.west, second.west), spacing)
  while x <= min(first.east, second.east) {
    var y = first_multiple_from(max(first.south, second.south), spacing)
    while y <= north {
      home = locator.home_of(Point { x, y })
      if home.first is not none and home.second is not none {
        add("{maps.scale.show(x)},{maps.scale.show(y)},{rng.below(most + 1)}\n")
        y += spacing
      } else {
        y += stride_over_gap(locator, y, north, spacing)
      }
    }

    x += spacing
  }
}
