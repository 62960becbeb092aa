// Puts the three inputs on one scale, and works out the two tables that they'd lead to.
import ./census { Census, Residents, Side }
import ./counts { Count }
import ./geojson { Collection, Feature }
import ./grouping { Grouping }
import ./numerals { Places, Position, Scale, TooWide }
import ./overlay { Locator, Piece }
import ./plane { Point, Ring }
import ./subdivision { Subdivision, Zone }

pub table Input | title: Str {
  first         | "the first set"
  second        | "the second set"
  counts        | "the counts"
}

pub data Refusal { input: Input, message: Text }

// A zone as its file had it, and the zone that it's now all or a part of.
pub data Original { name: Text, zone: Zone }

pub data ZoneSet {
  names: List<Text>,
  subdivision: Subdivision,
  originals: List<Original>,
  crs: Text?,
}

pub fn ZoneSet.unmerged(self) -> Grouping {
  Grouping.new(@subdivision.zone_count, @subdivision.neighbors())
}

pub data NameTaken { name: Text }

// Makes each group one zone, in the place of its earliest part. `name_of` names those that have
// several parts.
pub fn ZoneSet.merged(self, groups: Grouping, name_of: fn([Zone]) -> Text) -> ZoneSet {
  // By the claims of Grouping, each group is then connected by its own lengths of border.
  proved require groups.borders == @subdivision.neighbors()
  claim if succeeds { result.subdivision == @subdivision.merged(groups.group_of) }
  claim if succeeds {
    every at, name in result.names { not result.names[..at].has(name) }
  }

  var names = Set<Text>()
  for parts in groups.members() {
    name = if parts.size > 1 { name_of(parts) } else { copy @names[parts[0]] }
    if not names.add(name) { fail NameTaken { name } }
  }

  ZoneSet {
    names: names.keys(),
    subdivision: @subdivision.merged(groups.group_of),
    originals: @originals.map(original => Original {
      ..original,
      zone: groups.group_of[original.zone],
    }),
    crs: @crs,
  }
}

pub data Maps { scale: Scale, first: ZoneSet, second: ZoneSet }

pub fn Maps.set_of(self, side: Side) -> read ZoneSet {
  if side is :first { @first } else { @second }
}

// The scale has room for every corner, and for other numbers that have up to `places` places.
pub fn Maps.new(first: Collection, second: Collection, places: Places) -> Maps {
  scale = Scale {
    places: max(places, max(most_places(first.features), most_places(second.features))),
  }

  Maps { scale, first: zone_set(:first, first, scale), second: zone_set(:second, second, scale) }
}

fn most_places(features: [Feature]) -> Places {
  var places: Places = 0
  for feature in features {
    for outline in feature.outlines {
      for corner in outline.corners { places = max(places, corner.places()) }
    }
  }

  places
}

fn point_of(input: Input, position: Position, scale: Scale) -> Point {
  claim if succeeds { scale.is_at(result, position) }

  scale.point(position) catch e { fail Refusal { input, message: e.message() } }
}

fn zone_set(input: Input, source: Collection, scale: Scale) -> ZoneSet {
  names = source.features.map(feature => feature.name)
  zones = source.features.map(feature => feature.outlines.map(outline => Ring {
    corners: outline.corners.map(corner => point_of(input, corner, scale)),
    is_hole: outline.is_hole,
  }))

  subdivision = Subdivision.of(zones) catch flaw {
    fail Refusal { input, message: flaw.describe(names, spot => scale.show_spot(spot)) }
  }

  originals = List.filled_by(names.size, zone => Original { name: names[zone], zone })
  ZoneSet { names, subdivision, originals, crs: source.crs }
}

data GridPoint { point: Point, line: Size, people: Size }

fn Maps.refusal(self, at: GridPoint, reason: Str) -> Refusal {
  Refusal { input: :counts, message: "line {at.line}: {@scale.show_point(at.point)} {reason}" }
}

pub spec fn people_on(counts: [Count], line: Size) -> Int {
  counts.sum(count => if count.line == line { count.people } else { 0 })
}

pub spec fn Maps.is_on_line(self, point: Point, counts: [Count], line: Size) -> Bool {
  any count in counts { count.line == line and @scale.is_at(point, count.position) }
}

// The points in the order that a Locator needs.
fn Maps.grid_of(self, counts: [Count]) -> List<GridPoint> {
  claim if succeeds {
    every at in result { @is_on_line(at.point, counts, at.line) }
  }

  claim if succeeds {
    every count in counts {
      any at in result { at.line == count.line and at.people == count.people }
    }
  }

  claim if succeeds {
    result.sum(at => at.people) == counts.sum(count => count.people)
  }

  claim if succeeds {
    every line: Size {
      result.sum(at => if at.line == line { at.people } else { 0 }) == people_on(counts, line)
    }
  }

  grid = counts
    .map(count => GridPoint {
      point: point_of(:counts, count.position, @scale),
      line: count.line,
      people: count.people,
    })
    .sorted_by(at => at.point)
  for index in 1..grid.size {
    earlier = grid[index - 1]
    if grid[index].point == earlier.point {
      fail @refusal(grid[index], "is already on line {earlier.line}")
    }
  }

  grid
}

// A line of the counts, and the zones that its people count in.
pub data Home { line: Size, piece: Piece }

// The home of each line that has people, in the order of their points.
pub fn Maps.homes_of(self, counts: [Count]) -> List<Home> {
  claim if succeeds {
    every count in counts {
      if count.people > 0 {
        any home in result { home.line == count.line }
      }
    }
  }

  claim if succeeds {
    every home in result {
      any Locator.home_of(_, point) returned piece {
        piece == home.piece and @is_on_line(point, counts, home.line)
      }
    }
  }

  var locator = Locator.new(@first.subdivision, @second.subdivision), homes = List<Home>()
  grid = @grid_of(counts)
  for at in grid {
    if at.people > 0 {
      homes.push(Home { line: at.line, piece: locator.home_of(at.point) })
    }
  }

  homes
}

pub fn Maps.take_census(self, counts: [Count]) -> Census {
  // The people of each line are residents once, and nobody else is.
  claim if succeeds {
    every line: Size {
      result.residents.sum(row => if row.line == line { row.people } else { 0 })
        == people_on(counts, line)
    }
  }

  // So each table adds up to the file's total.
  claim if succeeds {
    every side: Side {
      result.table_of(side).people.sum() == counts.sum(count => count.people)
    }
  }

  // Both of a row's zones come from one look at the map, at the point that's on its line.
  claim if succeeds {
    every row in result.residents {
      any Locator.home_of(_, point) returned home {
        home == Piece { first: row.first, second: row.second }
          and @is_on_line(point, counts, row.line)
      }
    }
  }

  // No overlap is dropped, and none is added where nobody lives.
  claim if succeeds {
    every piece: Piece {
      result.pieces.has(piece)
        == (overlay.pieces_of(@first.subdivision, @second.subdivision).has(piece)
          or any row in result.residents {
            piece == Piece { first: row.first, second: row.second }
          })
    }
  }

  var pieces = Set.of(overlay.pieces_of(@first.subdivision, @second.subdivision))
  var locator = Locator.new(@first.subdivision, @second.subdivision)
  var residents = List<Residents>()
  spec overlaps = pieces
  grid = @grid_of(counts)
  for index, at in grid {
    invariant every line: Size {
      residents.sum(row => if row.line == line { row.people } else { 0 })
        == grid[..index].sum(done => if done.line == line { done.people } else { 0 })
    }

    invariant every row in residents {
      any Locator.home_of(_, point) returned home {
        home == Piece { first: row.first, second: row.second }
          and @is_on_line(point, counts, row.line)
      }
    }

    invariant every piece: Piece {
      pieces.has(piece)
        == (overlaps.has(piece)
          or any row in residents { piece == Piece { first: row.first, second: row.second } })
    }

    invariant every row in residents { pieces.has(Piece { first: row.first, second: row.second }) }

    if at.people == 0 { continue }
    home = locator.home_of(at.point)
    first = home.first else fail @refusal(at, "has people, but is in no zone of the first set")
    second = home.second else fail @refusal(at, "has people, but is in no zone of the second set")
    residents.push(Residents { line: at.line, first, second, people: at.people })
    pieces.add(home)  // It's there already, unless the two sets only touch at this point.
  }

  Census.new(
    pieces.keys(),
    @first.subdivision.zone_count,
    @second.subdivision.zone_count,
    residents,
  )
}
