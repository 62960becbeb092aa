// Joins a set's borders into the polygons of its zones.
import ./plane { Point, Segment }
import ./scanner { Scanner }
import ./subdivision { Subdivision, Zone }

// One stretch of land. The shell runs counterclockwise and the holes clockwise. Each ring has each
// of its corners once, and the last joins the first.
pub data Polygon { shell: List<Point>, holes: List<List<Point>> }

// One side of a border. A border's upper bank has twice its position, and its lower bank the next.
type Bank = Size

fn upper_bank(border: Size) -> Bank { 2 * border }

fn opposite(bank: Bank) -> Bank { bank ^ 1 }

fn zone_on(set: Subdivision, bank: Bank) -> Zone? {
  border = set.borders[bank / 2]
  if bank % 2 == 0 { border.above } else { border.below }
}

// A bank is walked with its land on the left.
fn line_of(set: Subdivision, bank: Bank) -> Segment {
  line = set.borders[bank / 2].line
  if bank % 2 == 0 { line } else { Segment { from: line.to, to: line.from } }
}

// The bank that follows each one. It's the sharpest left turn, so a walk never passes through a
// corner to other land.
fn next_banks(set: Subdivision) -> List<Bank> {
  var banks = List.filled_by(2 * set.borders.size, bank => Bank(bank))
  banks.sort_with((a, b) => {
    (one, other) = (line_of(set, a), line_of(set, b))
    if one.from == other.from {
      one.direction().is_before(other.direction())
    } else {
      one.from < other.from
    }
  })

  var next = List.filled(banks.size, Bank(0))
  for leaving in banks.chunks_by(bank => line_of(set, bank).from) {
    for at, bank in leaving {
      next[opposite(bank)] = leaving[(at - 1).floor_mod(leaving.size)]
    }
  }

  next
}

fn walk_from(start: Bank, next: [Bank]) -> List<Bank> {
  var walk: List<Bank> = [start], bank = next[start]
  while bank != start {
    walk.push(bank)
    bank = next[bank]
  }

  walk
}

// A walk comes back to a corner where a hole touches the shell or another hole, and is cut there.
fn rings_of(walk: [Point]) -> List<List<Point>> {
  var rings = List<List<Point>>(), open = List<Point>(), position_of = Map<Point, Size>()
  for corner in walk {
    if position_of.get(corner) is some(at) {
      ring = open.split_off(at)
      for passed in ring { position_of.swap_remove(passed) }
      rings.push(ring)
    }

    position_of[corner] = open.size
    open.push(corner)
  }

  rings.push(open)
  rings
}

// The polygons of each zone. Land that meets only at corners is in separate ones.
pub fn polygons_of(set: Subdivision) -> List<List<Polygon>> {
  next = next_banks(set)
  var polygons = List.filled(set.zone_count, List<Polygon>())
  var scanner = Scanner.new(set)

  // For each bank that has been walked, its polygon's position among those of its zone.
  var polygon_on: List<Size?> = List.filled(next.size, none)

  // The borders are in order, so each walk starts on a border that leaves its first corner, and the
  // walk around a stretch of land comes before those within it.
  for start in 0..next.size {
    zone = zone_on(set, start) else continue
    if polygon_on[start] is not none { continue }

    walk = walk_from(start, next)
    var holes = rings_of(walk.map(bank => line_of(set, bank).from))
    position = if holes.find_where(ring => plane.winding_of(ring) is :left) is some(outer) {
      polygons[zone].push(Polygon { shell: holes.remove(outer), holes: [] })
      polygons[zone].size - 1
    } else {
      // Nothing but land lies between a hole's first corner and the border below it.
      below = scanner.border_below(set.borders[start / 2].line.from)
      polygon_on[upper_bank(below else panic("a hole has no land around it"))]
        else panic("a hole was walked before the land around it")
    }

    polygons[zone][position].holes.append(holes)
    for bank in walk { polygon_on[bank] = position }
  }

  polygons
}
