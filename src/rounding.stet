// Redraws the maps with fewer decimal places. That moves borders, so the rounded zones are put
// through the same survey as the input's, and are refused unless they hold the same people.
import ./census { Side }
import ./counts { Count }
import ./geojson { Collection, Feature, Outline }
import ./numerals { Position, Scale }
import ./outlines
import ./plane { Point }
import ./survey { Home, Maps, ZoneSet }

pub type Decimals = Int where 0 <= it <= 15, "must be a whole number from 0 to 15"

pub data BadRounding { message: Text }

fn rounded_ring(corners: [Point], scale: Scale, decimals: Decimals) -> List<Position> {
  claim result.size == corners.size and every at, corner in corners {
    scale.rounds_to(corner.x, decimals, result[at].x)
      and scale.rounds_to(corner.y, decimals, result[at].y)
  }

  corners.map(corner => Position {
    x: scale.rounded(corner.x, decimals),
    y: scale.rounded(corner.y, decimals),
  })
}

// The file that would hold a set's outlines, with each corner rounded.
fn rounded_zones(set: ZoneSet, scale: Scale, decimals: Decimals) -> Collection {
  var features = List<Feature>()
  for zone, land in outlines.polygons_of(set.subdivision) {
    var rings = List<Outline>()
    for part in land {
      rings.push(Outline { corners: rounded_ring(part.shell, scale, decimals), is_hole: false })
      for hole in part.holes {
        rings.push(Outline { corners: rounded_ring(hole, scale, decimals), is_hole: true })
      }
    }

    features.push(Feature { name: set.names[zone], outlines: rings })
  }

  Collection { features, crs: set.crs }
}

// The same zones with their corners rounded, on the scale that `check` would read them on.
pub fn rounded(maps: Maps, decimals: Decimals, counts: [Count]) -> Maps {
  // Each line's people count in the same two zones as they did.
  claim if succeeds {
    any Maps.homes_of(exact, rows) returned homes {
      identical(exact, maps)
        and rows == counts
        and any Maps.homes_of(drawn, same_rows) returned now {
          identical(drawn, result) and same_rows == counts and now == homes
        }
    }
  }

  var redrawn = Maps.new(
    rounded_zones(maps.first, maps.scale, decimals),
    rounded_zones(maps.second, maps.scale, decimals),
    counts.map(count => count.position.places()).max() else 0,
  ) catch refusal {
    fail BadRounding { message: "in {refusal.input.title}, {refusal.message}" }
  }

  redrawn.first.originals = copy maps.first.originals
  redrawn.second.originals = copy maps.second.originals

  (were, are) = (maps.homes_of(counts), redrawn.homes_of(counts))
  if were != are { fail first_move(maps, were, are) }
  redrawn
}

fn first_move(maps: Maps, were: [Home], are: [Home]) -> BadRounding {
  for at, was in were {
    for side in Side.all {
      zone = side.zone_of(was.piece) else panic("the census has people who are in no zone")
      if side.zone_of(are[at].piece) == zone { continue }
      return BadRounding {
        message: "in the {side} set, zone {maps.set_of(side).names[zone]} would lose the people "
          + "on line {was.line} of the counts",
      }
    }
  }

  panic("the two maps have different lines of counts")
}
