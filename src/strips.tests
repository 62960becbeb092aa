// Small censuses for tests, on a map that's a row of cells, or several rows of one width.
import ./census { Census, Residents, Side }
import ./overlay { Piece }
import ./subdivision { Zone }

// A cell's zone in each set, and the people who live in it.
pub data Cell { first: Zone?, second: Zone?, people: Size }

// Each letter is a cell, where a is zone 0, b is zone 1, and a dot is no zone.
pub fn cells_of(first: Str, second: Str, people: [Size]) -> List<Cell> {
  List.filled_by(people.size, at => Cell {
    first: zone_of(first[at]),
    second: zone_of(second[at]),
    people: people[at],
  })
}

fn zone_of(letter: u8) -> Zone? {
  if letter == '.' { none } else { letter - 'a' }
}

fn totals(cells: [Cell], zone_in: fn(Cell) -> Zone?) -> List<Size> {
  residents = cells.filter_map(cell => Residents { zone: try zone_in(cell), people: cell.people })
  census.tally((residents.map(group => group.zone).max() else -1) + 1, residents)
}

pub fn census_of(cells: [Cell]) -> Census {
  pieces = Set.of(cells.map(cell => Piece { first: cell.first, second: cell.second }))
  Census.new(pieces.keys(), totals(cells, cell => cell.first), totals(cells, cell => cell.second))
}

// The pairs of a set's zones that have cells side by side, or one above the other.
pub fn borders_of(cells: [Cell], side: Side, width: Size? = none) -> List<(Zone, Zone)> {
  zones = cells.map(cell => if side is :first { cell.first } else { cell.second })
  var borders = List<(Zone, Zone)>()
  for at in 0..zones.size {
    for earlier in cells_before(at, width else zones.size) {
      if zones[earlier] is some(a) and zones[at] is some(b) and a != b {
        borders.push_unique((min(a, b), max(a, b)))
      }
    }
  }

  borders
}

// The cells to the west and the south of this one, where the map has them.
pub fn cells_before(at: Size, width: Size) -> List<Size> {
  var before = List<Size>()
  if at % width > 0 { before.push(at - 1) }
  if at >= width { before.push(at - width) }
  before
}
