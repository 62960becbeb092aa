// Finds the zones of one set that surround a point.
import ./plane { Coordinate, Point, Vector }
import ./subdivision { Border, Subdivision, Zone }

// A border as seen from a point on it, with the zone that's counterclockwise of it.
pub data Spoke { direction: Vector, on_left: Zone? }

// The spokes run counterclockwise from due east.
pub type Surroundings = within(Zone?) | on_borders(List<Spoke>)

pub fn Surroundings.directions(self) -> List<Vector> {
  match self {
    :within(_) => []
    :on_borders(spokes) => spokes.map(spoke => spoke.direction)
  }
}

// The zone that's just counterclockwise of a direction.
pub fn Surroundings.zone_left_of(self, direction: Vector) -> Zone? {
  match self {
    :within(zone) => zone
    :on_borders(spokes) => {
      passed = spokes.partition_point(spoke => not direction.is_before(spoke.direction))
      spokes[(passed - 1).floor_mod(spokes.size)].on_left
    }
  }
}

// Sweeps over a set once, so it has to be asked about points in their order.
pub type Scanner {
  borders: [Border],
  corners_ahead: [Point],
  started: Size = 0,      // How many borders start behind the sweep.
  open: List<Size> = [],  // Those of them that haven't ended, from the bottom up.
  last_asked: Point? = none,
}

pub fn Scanner.new(set: Subdivision) -> Scanner {
  Scanner { borders: set.borders, corners_ahead: set.corners }
}

// The range of open borders that reach a point.
fn Scanner.reaching(self, point: Point) -> (Size, Size) {
  low = @open.partition_point(index => @borders[index].line.side_of(point) is :left)
  var high = low
  while @open.get(high) is some(index) and @borders[index].line.side_of(point) is :straight {
    high += 1
  }

  (low, high)
}

// The zone that's above this many of the open borders, and below the rest.
fn Scanner.zone_over(self, count: Size) -> Zone? {
  if count == 0 { none } else { @borders[@open[count - 1]].above }
}

fn Scanner.starting_at(self, point: Point) -> [Border] {
  ahead = @borders[@started..]
  ahead[..ahead.find_where(border => border.line.from != point) else ahead.size]
}

fn Scanner.advance_to(edit self, point: Point) {
  if @last_asked is some(last) and point < last { panic("points have to be scanned in order") }
  @last_asked = point
  while @corners_ahead.first() is some(corner) and corner < point {
    (low, high) = @reaching(corner)
    count = @starting_at(corner).size
    @open.replace_range(low, high, List.filled_by(count, offset => @started + offset))
    @started += count
    @corners_ahead = @corners_ahead[1..]
  }
}

pub fn Scanner.look_around(edit self, point: Point) -> Surroundings {
  @advance_to(point)
  (low, high) = @reaching(point)
  var spokes = @starting_at(point).map(leaving)
  for index in @open[low..high] {
    border = @borders[index]
    spokes.push(arriving(border))
    if border.line.to != point { spokes.push(leaving(border)) }
  }

  if spokes.is_empty() { return :within(@zone_over(low)) }

  spokes.sort_with((a, b) => a.direction.is_before(b.direction))
  :on_borders(spokes)
}

// The position in the set of the nearest border that passes below a point.
pub fn Scanner.border_below(edit self, point: Point) -> Size? {
  @advance_to(point)
  (low, _) = @reaching(point)
  @open.get(low - 1)
}

// Whether there's no zone, and no corner, from the point that was last asked about due north to
// `y`.
pub fn Scanner.is_bare_up_to(self, y: Coordinate) -> Bool {
  start = @last_asked else panic("no point has been asked about")
  end = Point { x: start.x, y }
  if @corners_ahead.first() is some(corner) and corner <= end { return false }

  (low, _) = @reaching(start)
  if @zone_over(low) is not none { return false }
  next = @open.get(low) else return true
  @borders[next].line.side_of(end) is :right
}

fn leaving(border: Border) -> Spoke {
  Spoke { direction: border.line.direction(), on_left: border.above }
}

fn arriving(border: Border) -> Spoke {
  Spoke { direction: border.line.to.toward(border.line.from), on_left: border.below }
}
