// Cuts the rings of some shapes into lines that meet only at their ends, and says what's on each
// side of them. It sweeps the corners in Point's order, so a line that runs due north counts as
// leaning a little to the east, and "above" is always on its left.
import ./plane { Point, Ring, Segment, Spot }

// A shape's position among those that are swept.
pub type Shape = Size

// The sweep stops at a ring that has no area, and where two edges pass through each other.
pub type Snag = flat_ring(Shape) | crossing(Shape, Shape, at: Spot)

// A side of a ring. `rise` is 1 if going over it upward enters the shape, and -1 if that leaves it.
pub data Edge { line: Segment, shape: Shape, rise: Int }

fn edges_of(shapes: [List<Ring>]) -> List<Edge> {
  var edges = List<Edge>()
  for shape, rings in shapes {
    for ring in rings {
      winding = plane.winding_of(ring.corners)
      if winding is :straight { fail Snag.flat_ring(shape) }
      rise = if (winding is :left) != ring.is_hole { 1 } else { -1 }
      for at, from in ring.corners {
        to = ring.corners[(at + 1) % ring.corners.size]
        if from < to { edges.push(Edge { line: Segment { from, to }, shape, rise }) }
        if to < from {
          edges.push(Edge { line: Segment { from: to, to: from }, shape, rise: -rise })
        }
      }
    }
  }

  edges
}

pub fn corners_of(shapes: [List<Ring>]) -> List<Point> {
  var corners = shapes.flat_map(rings => rings.flat_map(ring => ring.corners)).sorted()
  corners.dedup()
  corners
}

// A line that meets the others only at its ends, with what's on each side of it. `line.from`
// comes before `line.to`.
pub data Divide<T> { line: Segment, below: T, above: T }

// A divide that the sweep has started and not yet finished, with the edges that lie along it.
data OpenDivide { index: Size, edges: List<Edge> }

type Sweep<T> { outside: T, divides: List<Divide<T>> = [], open: List<OpenDivide> = [] }

// Ends the divides that reach this corner, and starts those that leave it.
fn Sweep.visit<T: Copy + Owned, E>(
  edit self,
  corner: Point,
  starting: [Edge],
  step_over: fn(T, [Edge], Point) -> T fails E,
) {
  low = @open.partition_point(open => @divides[open.index].line.side_of(corner) is :left)
  var high = low, leaving = copy starting
  while @open.get(high) is some(open) and @divides[open.index].line.side_of(corner) is :straight {
    @divides[open.index].line.to = corner
    leaving.append(open.edges.filter(edge => edge.line.to != corner))
    high += 1
  }

  below = if low == 0 { @outside } else { @divides[@open[low - 1].index].above }
  opened = @start_divides(corner, below, leaving, step_over)
  top = low + opened.size
  @open.replace_range(low, high, opened)

  // Two divides that cross are always next to each other at some time before they do.
  @refuse_crossing(low)
  @refuse_crossing(top)
}

fn Sweep.start_divides<T: Copy + Owned, E>(
  edit self,
  corner: Point,
  take lowest: T,
  take edges: List<Edge>,
  step_over: fn(T, [Edge], Point) -> T fails E,
) -> List<OpenDivide> {
  edges.sort_with((a, b) => a.line.side_of(b.line.to) is :left)
  var opened = List<OpenDivide>(), below = lowest, rest = edges[..]
  while rest.first() is some(first) {
    count = rest.find_where(edge => first.line.side_of(edge.line.to) is :left) else rest.size
    along = rest[..count]
    above = step_over(below, along, corner)
    var to = first.line.to
    for edge in along {
      if edge.line.to < to { to = edge.line.to }
    }

    opened.push(OpenDivide { index: @divides.size, edges: along })
    @divides.push(Divide { line: Segment { from: corner, to }, below, above })
    below = above
    rest = rest[count..]
  }

  opened
}

// Compares the open divide at this position with the one below it.
fn Sweep.refuse_crossing(self, position: Size) {
  lower = @open.get(position - 1) else return
  upper = @open.get(position) else return
  (a, b) = (@divides[lower.index].line, @divides[upper.index].line)
  if a.crosses(b) {
    fail Snag.crossing(lower.edges[0].shape, upper.edges[0].shape, :crossing(a, b))
  }
}

// The divides, by where they start and then from the bottom up. `corners` are the shapes' own, and
// `outside` is what's around them all. `step_over` says what's reached from what's below, by going
// over edges that leave a corner along one line.
pub fn divides_of<T: Copy + Owned, E>(
  shapes: [List<Ring>],
  corners: [Point],
  take outside: T,
  step_over: fn(T, [Edge], Point) -> T fails E,
) -> List<Divide<T>> {
  edges = edges_of(shapes).sorted_by(edge => edge.line.from)
  var sweep = Sweep { outside }, rest = edges[..]
  for corner in corners {
    count = rest.find_where(edge => edge.line.from != corner) else rest.size
    sweep.visit(corner, rest[..count], step_over)
    rest = rest[count..]
  }

  take sweep.divides
}
