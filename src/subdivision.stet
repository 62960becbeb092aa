// Turns one set's polygons into borders that meet only at their ends, and refuses polygons that
// overlap. It sweeps the corners in Point's order, so a border that runs due north counts as
// leaning a little to the east, and "above" is always on the left of its line.
import ./census { joins }
import ./grouping
import ./plane { Point, Segment, Spot }

// A zone's position in its set.
pub type Zone = Size

// The last corner joins the first, and the ring may run either way.
pub data Ring { corners: List<Point>, is_hole: Bool = false }

// `line.from` comes before `line.to`. None stands for land that no zone of the set covers.
pub data Border { line: Segment, below: Zone?, above: Zone? }

pub type Subdivision {
  pub readonly zone_count: Size,
  pub readonly corners: List<Point>,   // In order, and each only once.
  pub readonly borders: List<Border>,  // By where they start, and then from the bottom up.
} where every border in borders { border.line.from < border.line.to }  // A corner isn't a border.

pub type Flaw =
  | overlap(Zone, Zone, near: Spot)
  | tangled(Zone, near: Spot)  // It crosses or covers itself, or has a hole outside itself.
  | flat_ring(Zone)
  | no_area(Zone)

// A side of a ring. `rise` is 1 if going over it upward enters the zone, and -1 if that leaves it.
data Edge { line: Segment, zone: Zone, rise: Int }

fn edges_of(zones: [List<Ring>]) -> List<Edge> {
  var edges = List<Edge>()
  for zone, rings in zones {
    for ring in rings {
      winding = plane.winding_of(ring.corners)
      if winding is :straight { fail Flaw.flat_ring(zone) }
      rise = if (winding is :left) != ring.is_hole { 1 } else { -1 }
      for at, from in ring.corners {
        to = ring.corners[(at + 1) % ring.corners.size]
        if from < to { edges.push(Edge { line: Segment { from, to }, zone, rise }) }
        if to < from {
          edges.push(Edge { line: Segment { from: to, to: from }, zone, rise: -rise })
        }
      }
    }
  }

  edges
}

// The zone that's reached from `below` by going over edges that leave a corner along one line.
fn zone_above(below: Zone?, edges: [Edge], corner: Point) -> Zone? {
  near: Spot = :corner(corner)
  var depths = Map<Zone, Int>(), above: Zone? = none
  for edge in edges { depths.get_or_insert(edge.zone, 0) += edge.rise }
  if below is some(zone) { depths.increment(zone) }
  for zone, depth in depths {
    if depth == 0 { continue }
    if depth != 1 { fail Flaw.tangled(zone, near) }
    if above is some(other) and other != zone { fail overlap_of(zone, other, near) }
    above = zone
  }

  above
}

fn overlap_of(a: Zone, b: Zone, near: Spot) -> Flaw {
  if a == b { :tangled(a, near) } else { :overlap(min(a, b), max(a, b), near) }
}

// A line that meets the others only at its ends, with what's on each side of it.
pub data Divide<T> { line: Segment, below: T, above: T }

// A divide that the sweep has started and not yet finished, with the edges that lie along it.
data OpenDivide { index: Size, edges: List<Edge> }

// `step_over` says what's reached by going over edges that leave a corner along one line.
type Sweep<T> {
  outside: T,
  step_over: fn(T, [Edge], Point) -> T fails Flaw,
  divides: List<Divide<T>> = [],
  open: List<OpenDivide> = [],
}

// Ends the divides that reach this corner, and starts those that leave it.
fn Sweep.visit<T: Copy + Owned>(edit self, corner: Point, starting: [Edge]) {
  low = @open.partition_point(open => @divides[open.index].line.side_of(corner) is :left)
  var high = low, leaving = copy starting
  while @open.get(high) is some(open) and @divides[open.index].line.side_of(corner) is :straight {
    @divides[open.index].line.to = corner
    leaving.append(open.edges.filter(edge => edge.line.to != corner))
    high += 1
  }

  below = if low == 0 { @outside } else { @divides[@open[low - 1].index].above }
  opened = @start_divides(corner, below, leaving)
  top = low + opened.size
  @open.replace_range(low, high, opened)

  // Two divides that cross are always next to each other at some time before they do.
  @refuse_crossing(low)
  @refuse_crossing(top)
}

fn Sweep.start_divides<T: Copy + Owned>(
  edit self,
  corner: Point,
  take lowest: T,
  take edges: List<Edge>,
) -> List<OpenDivide> {
  edges.sort_with((a, b) => a.line.side_of(b.line.to) is :left)
  var opened = List<OpenDivide>(), below = lowest, rest = edges[..]
  while rest.first() is some(first) {
    count = rest.find_where(edge => first.line.side_of(edge.line.to) is :left) else rest.size
    along = rest[..count]
    above = @step_over(below, along, corner)
    var to = first.line.to
    for edge in along {
      if edge.line.to < to { to = edge.line.to }
    }

    opened.push(OpenDivide { index: @divides.size, edges: along })
    @divides.push(Divide { line: Segment { from: corner, to }, below, above })
    below = above
    rest = rest[count..]
  }

  opened
}

// Compares the open divide at this position with the one below it.
fn Sweep.refuse_crossing(self, position: Size) {
  lower = @open.get(position - 1) else return
  upper = @open.get(position) else return
  (a, b) = (@divides[lower.index].line, @divides[upper.index].line)
  if a.crosses(b) {
    fail overlap_of(lower.edges[0].zone, upper.edges[0].zone, :crossing(a, b))
  }
}

fn Sweep.run<T: Copy + Owned>(take self, zones: [List<Ring>], corners: [Point]) -> List<Divide<T>> {
  edges = edges_of(zones).sorted_by(edge => edge.line.from)
  var rest = edges[..]
  for corner in corners {
    count = rest.find_where(edge => edge.line.from != corner) else rest.size
    @visit(corner, rest[..count])
    rest = rest[count..]
  }

  take @divides
}

fn corners_of(zones: [List<Ring>]) -> List<Point> {
  var corners = zones.flat_map(rings => rings.flat_map(ring => ring.corners)).sorted()
  corners.dedup()
  corners
}

// How many times a zone covers a place. It's below 0 in a stray hole, or a ring that's inside out.
pub data Layer { zone: Zone, depth: Int }

fn layers_above(below: List<Layer>, edges: [Edge], _corner: Point) -> List<Layer> {
  var depths = Map.of(below, layer => (layer.zone, layer.depth))
  for edge in edges { depths.get_or_insert(edge.zone, 0) += edge.rise }
  depths.filter_map((zone, depth) => if depth == 0 { none } else { Layer { zone, depth } })
}

// What covers each place, where zones may cover each other or themselves, but edges mustn't cross.
pub fn layers_of(zones: [List<Ring>]) -> List<Divide<List<Layer>>> {
  Sweep { outside: List<Layer>(), step_over: layers_above }.run(zones, corners_of(zones))
}

// Where a ring crosses itself. If that's at a corner, then more than two divides meet there, beside
// a loop that's inside out or covered twice. A spike can do that too, but with less change of
// depth.
fn knot_in(ring: Ring) -> Spot? {
  divides = layers_of([[Ring { corners: ring.corners }]]) catch Flaw.tangled(_, near) {
    return near
  }

  var depths_at = Map<Point, List<Int>>()
  for divide in divides {
    depths = [divide.below, divide.above].map(layers => layers.sum(layer => layer.depth))
    for end in [divide.line.from, divide.line.to] {
      depths_at.get_or_insert(end, []).extend(depths)
    }
  }

  knots =
    depths_at.filter((_, depths) => depths.size > 4 and depths.any(depth => depth is not 0..=1))
  knots.keys().max_by(corner => Set.of(knots[corner]).size).map(corner => Spot.corner(corner))
}

pub fn Subdivision.of(zones: [List<Ring>]) -> Subdivision {
  corners = corners_of(zones)
  divides = Sweep<Zone?> { outside: none, step_over: zone_above }.run(
    zones, corners,
  ) catch Flaw.tangled(zone, :corner(corner)) {
    // The sweep may have come to the far end of a loop, a long way from where its ring crosses.
    fail Flaw.tangled(zone, zones[zone].filter_map(knot_in).first() else :corner(corner))
  }

  // A spike, or a seam between two parts of one zone, has the same thing on both sides.
  var borders =
    divides.map(divide => Border { line: divide.line, below: divide.below, above: divide.above })
  borders.retain(border => border.below != border.above)

  with_area = Set.of(borders.filter_map(border => border.above))
  for zone in 0..zones.size {
    if not with_area.has(zone) { fail Flaw.no_area(zone) }
  }

  Subdivision { zone_count: zones.size, corners, borders }
}

// Whether a border has the same line as another, with the groups of that one's zones beside it.
pub spec fn Border.is_from(self, original: Border, group_of: [Zone]) -> Bool {
  @line == original.line
    and joins(original.below, @below, group_of)
    and joins(original.above, @above, group_of)
}

// The same land, given the group of each zone. The borders within a group are gone.
pub fn Subdivision.merged(self, group_of: [Zone]) -> Subdivision {
  claim result.zone_count == grouping.group_count(group_of)
  claim every border: Border {
    result.borders.has(border)
      == (border.below != border.above
        and any original in @borders { border.is_from(original, group_of) })
  }

  borders = @borders
    .map(border => Border {
      line: border.line,
      below: border.below.map(zone => group_of[zone]),
      above: border.above.map(zone => group_of[zone]),
    })
    .filter(border => border.below != border.above)
  Subdivision { zone_count: grouping.group_count(group_of), corners: copy @corners, borders }
}

pub spec fn Border.is_between(self, pair: (Zone, Zone)) -> Bool {
  (@below == pair.0 and @above == pair.1) or (@below == pair.1 and @above == pair.0)
}

// Each pair of zones that share a length of border, in order, with the lower number first.
pub fn Subdivision.neighbors(self) -> List<(Zone, Zone)> {
  claim every pair: (Zone, Zone) {
    result.has(pair) == (pair.0 <= pair.1 and any border in @borders { border.is_between(pair) })
  }

  var pairs = Set<(Zone, Zone)>()
  for at, border in @borders {
    invariant every pair: (Zone, Zone) {
      pairs.has(pair) == (pair.0 <= pair.1 and any done in @borders[..at] { done.is_between(pair) })
    }

    if border.below is some(a) and border.above is some(b) { pairs.add((min(a, b), max(a, b))) }
  }

  pairs.keys().sorted()
}
