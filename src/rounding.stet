// Redraws the maps with fewer decimal places. That moves borders, so the rounded zones are held to
// the rules for the input's, and are refused unless they hold the same people, and have every islet
// and lake.
import ./census { Side }
import ./counts { Count, most_places }
import ./layers { Layer, layers_of }
import ./numerals { Scale, TooWide }
import ./outlines
import ./plane { Point, Ring }
import ./subdivision { Flaw, Subdivision, Zone }
import ./survey { Home, Maps, ZoneSet }

pub type Decimals = Int where 0 <= it <= 15, "must be a whole number from 0 to 15"

pub data BadRounding { message: Text }

fn refusal(side: Side, reason: Str) -> BadRounding {
  BadRounding { message: "in the {side} set, {reason}" }
}

// The same zones with their corners rounded, on the scale that `check` would read them on.
pub fn rounded(maps: Maps, decimals: Decimals, counts: [Count]) -> Maps {
  // Each line's people count in the same two zones as they did.
  claim if succeeds {
    any Maps.homes_of(exact, rows) returned homes {
      identical(exact, maps)
        and rows == counts
        and any Maps.homes_of(drawn, same_rows) returned now {
          identical(drawn, result) and same_rows == counts and now == homes
        }
    }
  }

  scale = Scale { places: max(maps.scale.cut_to(decimals).places, most_places(counts)) }
  first = Sketch.new(maps, :first, decimals)
  second = Sketch.new(maps, :second, decimals)
  redrawn = Maps { scale, first: first.zone_set(maps, scale), second: second.zone_set(maps, scale) }

  (were, are) = (maps.homes_of(counts), redrawn.homes_of(counts))
  if were != are { fail first_move(maps, were, are) }
  first.refuse_loss(maps)
  second.refuse_loss(maps)
  redrawn
}

// An islet or a lake, with its corners rounded. A lake's zone is one on its shore.
data Patch { zone: Zone, is_lake: Bool, rings: List<Ring> }

// One set's land and lakes, rounded but not yet checked. The corners are on `scale`.
data Sketch { side: Side, scale: Scale, patches: List<Patch> }

fn Sketch.new(maps: Maps, side: Side, decimals: Decimals) -> Sketch {
  patches = outlines.stretches_of(maps.set_of(side).subdivision).map(stretch => {
    shell = Ring { corners: rounded_ring(stretch.polygon.shell, maps.scale, decimals) }
    holes = stretch.polygon.holes.map(hole => Ring {
      corners: rounded_ring(hole, maps.scale, decimals),
      is_hole: true,
    })

    Patch { zone: stretch.zone, is_lake: stretch.is_lake, rings: [shell] + holes }
  })

  Sketch { side, scale: maps.scale.cut_to(decimals), patches }
}

fn rounded_ring(corners: [Point], scale: Scale, decimals: Decimals) -> List<Point> {
  claim result.size == corners.size and every at, corner in corners {
    scale.rounds_to(corner.x, decimals, scale.cut_to(decimals).position(result[at]).x)
      and scale.rounds_to(corner.y, decimals, scale.cut_to(decimals).position(result[at]).y)
  }

  corners.map(corner => Point {
    x: scale.rounded(corner.x, decimals).units,
    y: scale.rounded(corner.y, decimals).units,
  })
}

// The set that it was made from, with the rounded land on `scale`.
fn Sketch.zone_set(self, exact: Maps, scale: Scale) -> ZoneSet {
  set = exact.set_of(@side)
  subdivision = Subdivision.of(@rings_by_zone(set.names.size, scale)) catch e {
    fail refusal(@side, match e {
      TooWide(wide) => wide.message()
      Flaw(flaw) => flaw.describe(set.names, spot => scale.show_spot(spot, exact.scale.places))
    })
  }

  ZoneSet { names: set.names, subdivision, originals: set.originals, crs: set.crs }
}

fn Sketch.rings_by_zone(self, zone_count: Size, scale: Scale) -> List<List<Ring>> {
  var zones = List.filled(zone_count, List<Ring>())
  for patch in @patches {
    if not patch.is_lake { zones[patch.zone].extend(patch.rings) }
  }

  for edit rings in zones {
    for edit ring in rings {
      for edit corner in ring.corners { corner = scale.point(@scale.position(corner)) }
    }
  }

  zones
}

fn first_move(maps: Maps, were: [Home], are: [Home]) -> BadRounding {
  for at, was in were {
    for side in Side.all {
      zone = side.zone_of(was.piece) else panic("the census has people who are in no zone")
      if side.zone_of(are[at].piece) == zone { continue }
      name = maps.set_of(side).names[zone]
      return refusal(side, "zone {name} would lose the people on line {was.line} of the counts")
    }
  }

  panic("the two maps have different lines of counts")
}

fn Sketch.refuse_loss(self, exact: Maps) {
  lost = @patches[@first_lost() else return]
  what = if lost.is_lake { "a lake" } else { "an islet" }
  fail refusal(@side, "zone {exact.set_of(@side).names[lost.zone]} would lose {what}")
}

// The first patch that's left with no area. The subdivision into zones can't tell, since a shell
// and a hole that round to the same ring cancel out. So here each patch is a shape of its own.
fn Sketch.first_lost(self) -> Size? {
  divides = layers_of(@patches.map(patch => patch.rings)) catch snag {
    :flat_ring(at) = snag else panic("edges cross that the subdivision found not to")
    return at
  }

  var is_kept = List.filled(@patches.size, false)
  for divide in divides {
    for layer in divide.above {
      if layer.depth > 0 and @survives_in(@patches[layer.shape], divide.above) {
        is_kept[layer.shape] = true
      }
    }
  }

  is_kept.find(false)
}

// Whether a place that a patch covers is still water if it's a lake, or else is still its zone's.
// `layers` are all the patches that cover that place.
fn Sketch.survives_in(self, patch: Patch, layers: [Layer]) -> Bool {
  if patch.is_lake {
    @land_depth(layers, _ => true) == 0
  } else {
    @land_depth(layers, zone => zone == patch.zone) != 0
  }
}

// How many times the land of some zones covers a place.
fn Sketch.land_depth(self, layers: [Layer], is_counted: fn(Zone) -> Bool) -> Int {
  layers.sum(layer => {
    patch = @patches[layer.shape]
    if not patch.is_lake and is_counted(patch.zone) { layer.depth } else { 0 }
  })
}
