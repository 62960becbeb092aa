// Redraws the maps with fewer decimal places. That moves borders, so the rounded zones are put
// through the same survey as the input's, and are refused unless they hold the same people, and
// have every islet and lake.
import ./census { Side }
import ./counts { Count }
import ./geojson { Collection, Feature, Outline }
import ./layers
import ./numerals { Position, Scale }
import ./outlines { Polygon, Stretch }
import ./plane { Point, Ring }
import ./survey { Home, Maps, ZoneSet }

pub type Decimals = Int where 0 <= it <= 15, "must be a whole number from 0 to 15"

pub data BadRounding { message: Text }

fn rounded_ring(corners: [Point], scale: Scale, decimals: Decimals) -> List<Position> {
  claim result.size == corners.size and every at, corner in corners {
    scale.rounds_to(corner.x, decimals, result[at].x)
      and scale.rounds_to(corner.y, decimals, result[at].y)
  }

  corners.map(corner => Position {
    x: scale.rounded(corner.x, decimals),
    y: scale.rounded(corner.y, decimals),
  })
}

fn rounded_outlines(part: Polygon, scale: Scale, decimals: Decimals) -> List<Outline> {
  [Outline { corners: rounded_ring(part.shell, scale, decimals), is_hole: false }]
    + part.holes.map(hole => Outline {
      corners: rounded_ring(hole, scale, decimals),
      is_hole: true,
    })
}

// The file that would hold a set's outlines, with each corner rounded.
fn rounded_zones(
  set: ZoneSet,
  stretches: [Stretch],
  scale: Scale,
  decimals: Decimals,
) -> Collection {
  var features = set.names.map(name => Feature { name, outlines: [] })
  for stretch in stretches {
    if stretch.is_lake { continue }
    features[stretch.zone].outlines.append(rounded_outlines(stretch.polygon, scale, decimals))
  }

  Collection { features, crs: set.crs }
}

// The first stretch that's left with no area. The survey of whole zones can't tell, since a shell
// and a hole that round to the same ring cancel out. So here each stretch is a zone of its own.
// It's kept if it covers some place that's still its zone's land, or for a lake, that's still
// nobody's.
fn first_lost(stretches: [Stretch], scale: Scale, decimals: Decimals) -> Size? {
  rings = stretches.map(
    stretch => rounded_outlines(stretch.polygon, scale, decimals).map(outline => Ring {
      corners: outline.corners.map(corner => Point { x: corner.x.units, y: corner.y.units }),
      is_hole: outline.is_hole,
    })
  )

  divides = layers.layers_of(rings) catch snag {
    :flat_ring(at) = snag else panic("edges cross that the survey found not to")
    return at
  }

  var is_kept = List.filled(stretches.size, false)
  for divide in divides {
    land = divide.above.filter(layer => not stretches[layer.shape].is_lake)
    for layer in divide.above {
      stretch = stretches[layer.shape]
      depth = land.sum(other => {
        if stretch.is_lake or stretches[other.shape].zone == stretch.zone { other.depth } else { 0 }
      })

      if layer.depth > 0 and (depth == 0) == stretch.is_lake { is_kept[layer.shape] = true }
    }
  }

  is_kept.find(false)
}

fn refuse_loss(side: Side, stretches: [Stretch], maps: Maps, decimals: Decimals) {
  lost = stretches[first_lost(stretches, maps.scale, decimals) else return]
  what = if lost.is_lake { "a lake" } else { "an islet" }
  fail BadRounding {
    message: "in the {side} set, zone {maps.set_of(side).names[lost.zone]} would lose {what}",
  }
}

// The same zones with their corners rounded, on the scale that `check` would read them on.
pub fn rounded(maps: Maps, decimals: Decimals, counts: [Count]) -> Maps {
  // Each line's people count in the same two zones as they did.
  claim if succeeds {
    any Maps.homes_of(exact, rows) returned homes {
      identical(exact, maps)
        and rows == counts
        and any Maps.homes_of(drawn, same_rows) returned now {
          identical(drawn, result) and same_rows == counts and now == homes
        }
    }
  }

  first = outlines.stretches_of(maps.first.subdivision)
  second = outlines.stretches_of(maps.second.subdivision)
  var redrawn = Maps.new(
    rounded_zones(maps.first, first, maps.scale, decimals),
    rounded_zones(maps.second, second, maps.scale, decimals),
    counts.map(count => count.position.places()).max() else 0,
    finest: maps.scale.places,
  ) catch refusal {
    fail BadRounding { message: "in {refusal.input.title}, {refusal.message}" }
  }

  redrawn.first.originals = copy maps.first.originals
  redrawn.second.originals = copy maps.second.originals

  (were, are) = (maps.homes_of(counts), redrawn.homes_of(counts))
  if were != are { fail first_move(maps, were, are) }
  refuse_loss(:first, first, maps, decimals)
  refuse_loss(:second, second, maps, decimals)
  redrawn
}

fn first_move(maps: Maps, were: [Home], are: [Home]) -> BadRounding {
  for at, was in were {
    for side in Side.all {
      zone = side.zone_of(was.piece) else panic("the census has people who are in no zone")
      if side.zone_of(are[at].piece) == zone { continue }
      return BadRounding {
        message: "in the {side} set, zone {maps.set_of(side).names[zone]} would lose the people "
          + "on line {was.line} of the counts",
      }
    }
  }

  panic("the two maps have different lines of counts")
}
