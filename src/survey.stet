// Puts the three inputs on one scale, and works out the two tables that they'd lead to.
import ./census { Census, Residents }
import ./counts { Count }
import ./geojson { Feature }
import ./grouping { Grouping }
import ./numerals { Places, Position, Scale, TooWide }
import ./overlay { Locator, Piece }
import ./plane { Point }
import ./subdivision { Flaw, Ring, Subdivision }

pub table Input | title: Str {
  first         | "the first set"
  second        | "the second set"
  counts        | "the counts"
}

pub data Refusal { input: Input, message: Text }

pub data ZoneSet { names: List<Text>, subdivision: Subdivision }

pub fn ZoneSet.unmerged(self) -> Grouping {
  Grouping.new(@subdivision.zone_count, @subdivision.neighbors())
}

pub data Maps { scale: Scale, first: ZoneSet, second: ZoneSet }

// The scale has room for every corner, and for other numbers that have up to `places` places.
pub fn Maps.new(first: [Feature], second: [Feature], places: Places) -> Maps {
  scale = Scale { places: max(places, max(most_places(first), most_places(second))) }
  Maps { scale, first: zone_set(:first, first, scale), second: zone_set(:second, second, scale) }
}

fn most_places(features: [Feature]) -> Places {
  var places: Places = 0
  for feature in features {
    for outline in feature.outlines {
      for corner in outline.corners { places = max(places, corner.places()) }
    }
  }

  places
}

fn point_of(input: Input, position: Position, scale: Scale) -> Point {
  scale.point(position) catch e { fail Refusal { input, message: e.message() } }
}

fn zone_set(input: Input, features: [Feature], scale: Scale) -> ZoneSet {
  names = features.map(feature => feature.name)
  zones = features.map(feature => feature.outlines.map(outline => Ring {
    corners: outline.corners.map(corner => point_of(input, corner, scale)),
    is_hole: outline.is_hole,
  }))

  subdivision = Subdivision.of(zones) catch flaw {
    fail Refusal { input, message: describe(flaw, names, scale) }
  }

  ZoneSet { names, subdivision }
}

fn describe(flaw: Flaw, names: [Text], scale: Scale) -> Text {
  match flaw {
    :overlap(a, b, near) => "zones {names[a]} and {names[b]} overlap, near {scale.show_point(near)}"
    :tangled(zone, near) =>
      "zone {names[zone]} crosses itself, covers itself or has a stray hole, near "
        + scale.show_point(near)
    :flat_ring(zone) => "zone {names[zone]} has a ring that crosses itself or has no area"
    :no_area(zone) => "zone {names[zone]} has no area"
  }
}

data GridPoint { point: Point, line: Size, people: Size }

fn Maps.refusal(self, at: GridPoint, reason: Str) -> Refusal {
  Refusal { input: :counts, message: "line {at.line}: {@scale.show_point(at.point)} {reason}" }
}

// The points in the order that a Locator needs.
fn Maps.grid_of(self, counts: [Count]) -> List<GridPoint> {
  grid = counts
    .map(count => GridPoint {
      point: point_of(:counts, count.position, @scale),
      line: count.line,
      people: count.people,
    })
    .sorted_by(at => at.point)
  for index in 1..grid.size {
    earlier = grid[index - 1]
    if grid[index].point == earlier.point {
      fail @refusal(grid[index], "is already on line {earlier.line}")
    }
  }

  grid
}

pub fn Maps.take_census(self, counts: [Count]) -> Census {
  var pieces = Set.of(overlay.pieces_of(@first.subdivision, @second.subdivision))
  var locator = Locator.new(@first.subdivision, @second.subdivision)
  var residents = List<Residents>()
  for at in @grid_of(counts) {
    invariant every row in residents { pieces.has(Piece { first: row.first, second: row.second }) }

    if at.people == 0 { continue }
    home = locator.home_of(at.point)
    first = home.first else fail @refusal(at, "has people, but is in no zone of the first set")
    second = home.second else fail @refusal(at, "has people, but is in no zone of the second set")
    residents.push(Residents { line: at.line, first, second, people: at.people })
    pieces.add(home)  // It's there already, unless the two sets only touch at this point.
  }

  Census.new(
    pieces.keys(),
    @first.subdivision.zone_count,
    @second.subdivision.zone_count,
    residents,
  )
}
