// Small censuses for tests, on a map that's a row of cells, or several rows of one width.
import ./census { Census, Residents, Side }
import ./overlay { Piece }
import ./subdivision { Zone }

// A cell's zone in each set, and the people who live in it.
pub data Cell { first: Zone?, second: Zone?, people: Size }

// Each letter is a cell, where a is zone 0, b is zone 1, and a dot is no zone.
pub fn cells_of(first: Str, second: Str, people: [Size]) -> List<Cell> {
  List.filled_by(people.size, at => Cell {
    first: zone_of(first[at]),
    second: zone_of(second[at]),
    people: people[at],
  })
}

fn zone_of(letter: u8) -> Zone? {
  if letter == '.' { none } else { letter - 'a' }
}

fn zone_count(zones: [Zone]) -> Size { (zones.max() else -1) + 1 }

// People can only live where both sets have a zone.
pub fn census_of(cells: [Cell]) -> Census {
  var pieces = Set<Piece>(), residents = List<Residents>()
  for line, cell in cells {
    pieces.add(Piece { first: cell.first, second: cell.second })
    if cell.first is some(first) and cell.second is some(second) {
      residents.push(Residents { line, first, second, people: cell.people })
    } else if cell.people > 0 {
      panic("cell {line} has people, but is outside a set")
    }
  }

  Census.new(
    pieces.keys(),
    zone_count(cells.filter_map(cell => cell.first)),
    zone_count(cells.filter_map(cell => cell.second)),
    residents,
  )
}

// The pairs of a set's zones that have cells side by side, or one above the other.
pub fn borders_of(cells: [Cell], side: Side, width: Size? = none) -> List<(Zone, Zone)> {
  zones = cells.map(cell => if side is :first { cell.first } else { cell.second })
  var borders = List<(Zone, Zone)>()
  for at in 0..zones.size {
    for earlier in cells_before(at, width else zones.size) {
      if zones[earlier] is some(a) and zones[at] is some(b) and a != b {
        borders.push_unique((min(a, b), max(a, b)))
      }
    }
  }

  borders
}

// The cells to the west and the south of this one, where the map has them.
pub fn cells_before(at: Size, width: Size) -> List<Size> {
  var before = List<Size>()
  if at % width > 0 { before.push(at - 1) }
  if at >= width { before.push(at - width) }
  before
}
