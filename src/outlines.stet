// Joins a set's borders into the polygons of its zones, and of the lakes among them.
import ./plane { Point, Segment }
import ./scanner { Scanner }
import ./subdivision { Subdivision, Zone }

// The shell runs counterclockwise and the holes clockwise. Each ring has each of its corners once,
// and the last joins the first.
pub data Polygon { shell: List<Point>, holes: List<List<Point>> }

// One side of a border. A border's upper bank has twice its position, and its lower bank the next.
type Bank = Size

fn upper_bank(border: Size) -> Bank { 2 * border }

fn opposite(bank: Bank) -> Bank { bank ^ 1 }

fn zone_on(set: Subdivision, bank: Bank) -> Zone? {
  border = set.borders[bank / 2]
  if bank % 2 == 0 { border.above } else { border.below }
}

// A bank is walked with its land on the left.
fn line_of(set: Subdivision, bank: Bank) -> Segment {
  line = set.borders[bank / 2].line
  if bank % 2 == 0 { line } else { Segment { from: line.to, to: line.from } }
}

// The bank that follows each one. It's the sharpest left turn, so a walk never passes through a
// corner to other land.
fn next_banks(set: Subdivision) -> List<Bank> {
  var banks = List.filled_by(2 * set.borders.size, bank => Bank(bank))
  banks.sort_with((a, b) => {
    (one, other) = (line_of(set, a), line_of(set, b))
    if one.from == other.from {
      one.direction().is_before(other.direction())
    } else {
      one.from < other.from
    }
  })

  var next = List.filled(banks.size, Bank(0))
  for leaving in banks.chunks_by(bank => line_of(set, bank).from) {
    for at, bank in leaving {
      next[opposite(bank)] = leaving[(at - 1).floor_mod(leaving.size)]
    }
  }

  next
}

fn walk_from(start: Bank, next: [Bank]) -> List<Bank> {
  var walk: List<Bank> = [start], bank = next[start]
  while bank != start {
    walk.push(bank)
    bank = next[bank]
  }

  walk
}

// A walk comes back to a corner where a hole touches the shell or another hole, and is cut there.
fn rings_of(walk: [Point]) -> List<List<Point>> {
  var rings = List<List<Point>>(), open = List<Point>(), position_of = Map<Point, Size>()
  for corner in walk {
    if position_of.get(corner) is some(at) {
      ring = open.split_off(at)
      for passed in ring { position_of.swap_remove(passed) }
      rings.push(ring)
    }

    position_of[corner] = open.size
    open.push(corner)
  }

  rings.push(open)
  rings
}

// A zone's land that's all of a piece, or a lake: what no zone covers, but zones surround. A lake's
// zone is one on its shore.
pub data Stretch { zone: Zone, is_lake: Bool, polygon: Polygon }

// Land or water that meets only at corners is in separate stretches.
pub fn stretches_of(set: Subdivision) -> List<Stretch> {
  next = next_banks(set)
  var stretches = List<Stretch>(), scanner = Scanner.new(set)

  // For each bank that has been walked, the position of its stretch, or none for the open sea.
  var is_walked = List.filled(next.size, false)
  var stretch_on: List<Size?> = List.filled(next.size, none)

  // The borders are in order, so each walk starts on a border that leaves its first corner, and the
  // walk around a stretch comes before those within it.
  for start in 0..next.size {
    if is_walked[start] { continue }

    walk = walk_from(start, next)
    var holes = rings_of(walk.map(bank => line_of(set, bank).from)), position: Size? = none
    if holes.find_where(ring => plane.winding_of(ring) is :left) is some(outer) {
      position = stretches.size
      stretches.push(Stretch {
        zone: zone_on(set, start)
          else zone_on(set, opposite(start))
          else panic("a border has no zone"),
        is_lake: zone_on(set, start) is none,
        polygon: Polygon { shell: holes.remove(outer), holes: [] },
      })
    } else if scanner.border_below(set.borders[start / 2].line.from) is some(below) {
      // Nothing but the stretch itself lies between a hole's first corner and the border below it.
      if not is_walked[upper_bank(below)] { panic("a hole was walked before what's around it") }
      position = stretch_on[upper_bank(below)]
    }

    if position is some(at) {
      stretches[at].polygon.holes.append(holes)
    } else if zone_on(set, start) is not none {
      panic("a hole has no land around it")
    }

    for bank in walk { (is_walked[bank], stretch_on[bank]) = (true, position) }
  }

  stretches
}

// The polygons of each zone's land.
pub fn polygons_of(set: Subdivision) -> List<List<Polygon>> {
  var polygons = List.filled(set.zone_count, List<Polygon>())
  for stretch in take stretches_of(set) {
    if not stretch.is_lake { polygons[stretch.zone].push(take stretch.polygon) }
  }

  polygons
}
