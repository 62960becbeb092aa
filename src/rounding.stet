// Redraws the maps with fewer decimal places. That moves borders, so the rounded zones are put
// through the same survey as the input's, and are refused unless they hold the same people.
import ./census { Side }
import ./counts { Count }
import ./geojson { Collection, Feature, Outline }
import ./numerals { Position, Scale }
import ./outlines
import ./plane { Point }
import ./survey { Maps, ZoneSet }

pub type Decimals = Int where 0 <= it <= 15, "must be a whole number from 0 to 15"

pub data BadRounding { message: Text }

fn rounded_ring(corners: [Point], scale: Scale, decimals: Decimals) -> List<Position> {
  corners.map(corner => Position {
    x: scale.rounded(corner.x, decimals),
    y: scale.rounded(corner.y, decimals),
  })
}

// The file that would hold a set's outlines, with each corner rounded.
fn rounded_zones(set: ZoneSet, scale: Scale, decimals: Decimals) -> Collection {
  var features = List<Feature>()
  for zone, land in outlines.polygons_of(set.subdivision) {
    var rings = List<Outline>()
    for part in land {
      rings.push(Outline { corners: rounded_ring(part.shell, scale, decimals), is_hole: false })
      for hole in part.holes {
        rings.push(Outline { corners: rounded_ring(hole, scale, decimals), is_hole: true })
      }
    }

    features.push(Feature { name: set.names[zone], outlines: rings })
  }

  Collection { features, crs: set.crs }
}

// The same zones with their corners rounded, on the scale that `check` would read them on.
pub fn rounded(maps: Maps, decimals: Decimals, counts: [Count]) -> Maps {
  var redrawn = Maps.new(
    rounded_zones(maps.first, maps.scale, decimals),
    rounded_zones(maps.second, maps.scale, decimals),
    counts.map(count => count.position.places()).max() else 0,
  ) catch refusal {
    fail BadRounding { message: "in {refusal.input.title}, {refusal.message}" }
  }

  refuse_moves(maps, redrawn, counts)
  redrawn.first.originals = copy maps.first.originals
  redrawn.second.originals = copy maps.second.originals
  redrawn
}

fn refuse_moves(exact: Maps, redrawn: Maps, counts: [Count]) {
  homes = redrawn.homes_of(counts)
  for at, (line, home) in exact.homes_of(counts) {
    for side in Side.all {
      if side.zone_of(homes[at].1) == side.zone_of(home) { continue }
      zone = side.zone_of(home) else panic("the census has people who are in no zone")
      fail BadRounding {
        message: "in the {side} set, zone {exact.set_of(side).names[zone]} would lose the people "
          + "on line {line} of the counts",
      }
    }
  }
}
