// What the public gets: the zones after every merge, with their counts.
import csv
import file_trees
import sockets
import system
import ./census { Census, Side, living_in }
import ./counts { Count }
import ./geojson
import ./merges
import ./outlines
import ./planner { Plan }
import ./review { Review }
import ./rounding { Decimals }
import ./survey { Maps, ZoneSet }

pub type Release { pub readonly maps: Maps, pub readonly census: Census }

pub data BadName { message: Text }

// Makes the merges that a review of these maps suggests. It's none if something is still flagged.
pub fn Release.of(take maps: Maps, take counted: Census, review: Review) -> Release? {
  proved require review.merges_within(maps)
  claim if succeeds { (result is none) == (review.verdict() is :still_flagged) }

  // The land and the people are gathered into the same groups.
  claim if succeeds and result is some(ready) {
    if review is :flagged(_, plan) {
      identical(ready.census, plan.census) and every side: Side {
        ready.maps.set_of(side).subdivision
          == (old maps).set_of(side).subdivision.merged(plan.groups(side).group_of)
      }
    } else {
      identical(ready.census, old counted) and ready.maps == old maps
    }
  }

  :flagged(_, plan) = review else return Release { maps, census: counted }
  merged = Maps {
    scale: maps.scale,
    first: with_suggestions(maps, plan, :first),
    second: with_suggestions(maps, plan, :second),
  }

  if review.verdict() is :still_flagged { return none }
  Release { maps: merged, census: plan.census }
}

fn with_suggestions(maps: Maps, plan: Plan, side: Side) -> ZoneSet {
  proved require plan.groups(side).borders == maps.set_of(side).subdivision.neighbors()

  set = maps.set_of(side)
  set.merged(
    plan.groups(side),
    parts => parts.map(part => set.names[part]).join(" + "),
  ) catch taken {
    fail BadName {
      message: "a suggested zone's name, {taken.name}, is taken in the {side} set. "
        + "Give it another with --merges",
    }
  }
}

// `counts` are those that the census was taken from.
pub fn Release.round(edit self, decimals: Decimals, counts: [Count]) {
  claim identical(@census, old @census)
  claim if succeeds {
    any rounding.rounded(maps, places, rows) returned redrawn {
      identical(maps, old @maps)
        and places == decimals
        and rows == counts
        and identical(@maps, redrawn)
    }
  }

  @maps = rounding.rounded(@maps, decimals, counts)
}

// All that's said of a zone, apart from its land.
data Entry { name: Text, count: Size }

fn Release.entries(self, side: Side) -> List<Entry> {
  claim result.size == @census.table_of(side).people.size
  claim every zone, entry in result {
    entry.name == @maps.set_of(side).names[zone]
      and entry.count == living_in(@census.residents, side, zone)
  }

  names = @maps.set_of(side).names
  people = @census.table_of(side).people
  if names.size != people.size { panic("the map and the table have different zones") }
  List.filled_by(names.size, zone => Entry { name: names[zone], count: people[zone] })
}

fn table_text(entries: [Entry]) -> Text {
  var writer = csv.Writer.for_programs(',', line_ending: :lf)
  writer.write_row(["name", "count"])
  for entry in entries { writer.write_row([entry.name, "{entry.count}"]) }
  writer.take_text()
}

fn map_text(entries: [Entry], maps: Maps, side: Side) -> Text {
  set = maps.set_of(side)
  var features = List<Text>()
  for zone, land in outlines.polygons_of(set.subdivision) {
    features.push(geojson.feature_text(entries[zone].name, entries[zone].count, land, maps.scale))
  }

  geojson.collection_text(features, set.crs)
}

// The name and the text of each file.
fn Release.files(self) -> List<(Text, Text)> {
  var files = List<(Text, Text)>()
  for side in Side.all {
    entries = @entries(side)
    files.push(("{side}.csv", table_text(entries)))
    files.push(("{side}.geojson", map_text(entries, @maps, side)))
  }

  files.push(("merges.csv", merges.file_for(@maps)))
  files
}

// The folder appears whole or not at all, and only if its name is free.
pub fn Release.save(self, folder: Path) {
  files = @files()
  options = system.TreeOptions { max_total_bytes: Size.largest(), mode: 0o666 }

  // A signal would otherwise leave the unfinished files in a hidden folder beside this one.
  _ = sockets.until_signal([:int, :term, :hup], 5s, () => {
    file_trees.save_tree_with(folder, options, tree => {
      for (name, text) in files { tree.add_file(name, fill: add => add(text)) }
    })
  })
}
