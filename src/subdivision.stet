// Turns one set's polygons into borders that meet only at their ends, and refuses polygons that
// overlap.
import ./census { joins }
import ./grouping
import ./knots { knot_in }
import ./plane { Point, Ring, Spot }
import ./sweep { Divide, Edge, Snag }

// A zone's position in its set.
pub type Zone = Size

// None stands for land that no zone of the set covers.
pub type Border = Divide<Zone?>

pub type Subdivision {
  pub readonly zone_count: Size,
  pub readonly corners: List<Point>,   // In order, and each only once.
  pub readonly borders: List<Border>,  // By where they start, and then from the bottom up.
} where every border in borders { border.line.from < border.line.to }  // A corner isn't a border.

pub type Flaw =
  | overlap(Zone, Zone, near: Spot)
  | tangled(Zone, near: Spot)  // It crosses or covers itself, or has a hole outside itself.
  | flat_ring(Zone)
  | no_area(Zone)

pub fn Flaw.describe(self, names: [Text], show: fn(Spot) -> Text) -> Text {
  match self {
    :overlap(a, b, near) => "zones {names[a]} and {names[b]} overlap, near {show(near)}"
    :tangled(zone, near) =>
      "zone {names[zone]} crosses itself, covers itself or has a stray hole, near {show(near)}"
    :flat_ring(zone) => "zone {names[zone]} has a ring that crosses itself or has no area"
    :no_area(zone) => "zone {names[zone]} has no area"
  }
}

// The zone that's reached from `below` by going over edges that leave a corner along one line.
fn zone_above(below: Zone?, edges: [Edge], corner: Point) -> Zone? {
  near: Spot = :corner(corner)
  var depths = Map<Zone, Int>(), above: Zone? = none
  for edge in edges { depths.get_or_insert(edge.shape, 0) += edge.rise }
  if below is some(zone) { depths.increment(zone) }
  for zone, depth in depths {
    if depth == 0 { continue }
    if depth != 1 { fail Flaw.tangled(zone, near) }
    if above is some(other) and other != zone { fail overlap_of(zone, other, near) }
    above = zone
  }

  above
}

fn overlap_of(a: Zone, b: Zone, near: Spot) -> Flaw {
  if a == b { :tangled(a, near) } else { :overlap(min(a, b), max(a, b), near) }
}

pub fn Subdivision.of(zones: [List<Ring>]) -> Subdivision {
  corners = sweep.corners_of(zones)
  var borders: List<Border> = sweep.divides_of(zones, corners, none, zone_above) catch e {
    fail match e {
      Snag(:flat_ring(zone)) => Flaw.flat_ring(zone)
      Snag(:crossing(a, b, at)) => overlap_of(a, b, at)

      // The sweep may have come to the far end of a loop, a long way from where its ring crosses.
      Flaw(:tangled(zone, near)) =>
        Flaw.tangled(zone, zones[zone].filter_map(knot_in).first() else near)
      Flaw(other) => other
    }
  }

  // A spike, or a seam between two parts of one zone, has the same thing on both sides.
  borders.retain(border => border.below != border.above)

  with_area = Set.of(borders.filter_map(border => border.above))
  for zone in 0..zones.size {
    if not with_area.has(zone) { fail Flaw.no_area(zone) }
  }

  Subdivision { zone_count: zones.size, corners, borders }
}

// Whether a border has the same line as another, with the groups of that one's zones beside it.
pub spec fn is_from(border: Border, original: Border, group_of: [Zone]) -> Bool {
  border.line == original.line
    and joins(original.below, border.below, group_of)
    and joins(original.above, border.above, group_of)
}

// The same land, given the group of each zone. The borders within a group are gone.
pub fn Subdivision.merged(self, group_of: [Zone]) -> Subdivision {
  claim result.zone_count == grouping.group_count(group_of)
  claim every border: Border {
    result.borders.has(border)
      == (border.below != border.above
        and any original in @borders { is_from(border, original, group_of) })
  }

  borders = @borders
    .map(border => Border {
      line: border.line,
      below: border.below.map(zone => group_of[zone]),
      above: border.above.map(zone => group_of[zone]),
    })
    .filter(border => border.below != border.above)
  Subdivision { zone_count: grouping.group_count(group_of), corners: copy @corners, borders }
}

pub spec fn is_between(border: Border, pair: (Zone, Zone)) -> Bool {
  (border.below == pair.0 and border.above == pair.1)
    or (border.below == pair.1 and border.above == pair.0)
}

// Each pair of zones that share a length of border, in order, with the lower number first.
pub fn Subdivision.neighbors(self) -> List<(Zone, Zone)> {
  claim every pair: (Zone, Zone) {
    result.has(pair) == (pair.0 <= pair.1 and any border in @borders { is_between(border, pair) })
  }

  var pairs = Set<(Zone, Zone)>()
  for at, border in @borders {
    invariant every pair: (Zone, Zone) {
      pairs.has(pair)
        == (pair.0 <= pair.1 and any done in @borders[..at] { is_between(done, pair) })
    }

    if border.below is some(a) and border.above is some(b) { pairs.add((min(a, b), max(a, b))) }
  }

  pairs.keys().sorted()
}
