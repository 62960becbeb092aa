// Merges as CSV with the columns set, zone and merged: the board's own, and those of a release.
import csv
import ./census { Side }
import ./sheets { BadSheet, bad_line, column }
import ./subdivision { Zone }
import ./survey { Maps, ZoneSet }

// A zone of the input, and the name of the merged zone that it's a part of.
pub data Row { line: Size, side: Side, zone: Text, merged: Text }

pub fn read_rows(text: Str) -> List<Row> {
  var reader = sheets.reader(text)
  set_at = column(reader, "set")
  zone_at = column(reader, "zone")
  merged_at = column(reader, "merged")

  // A zone's name may begin or end with a space, so names aren't trimmed.
  var rows = List<Row>()
  while reader.next() {
    set = reader.row[set_at].trim()
    side = Side.from_name(set)
      else fail bad_line(reader.line, "the set must be first or second, not \"{set}\"")
    zone = reader.row[zone_at]
    merged = reader.row[merged_at]
    if merged.is_blank() {
      fail bad_line(reader.line, "merged is blank for zone {zone}")
    }

    rows.push(Row { line: reader.line, side, zone, merged })
  }

  rows
}

// The maps as if the boundary files had held the merged zones.
pub fn apply(maps: Maps, rows: [Row], kept: [Side]) -> Maps {
  claim if succeeds {
    every side in kept { result.set_of(side) == maps.set_of(side) }
  }

  if rows.first_where(row => kept.has(row.side)) is some(row) {
    fail bad_line(row.line, "merged zone {row.merged} is in the {row.side} set, which is kept")
  }

  Maps {
    scale: maps.scale,
    first: apply_to_set(maps.first, :first, rows),
    second: apply_to_set(maps.second, :second, rows),
  }
}

// The row that lists each zone of a set, in the order of the rows.
fn rows_by_zone(set: ZoneSet, side: Side, rows: [Row]) -> Map<Zone, Row> {
  var zone_named = Map<Text, Zone>(), listed = Map<Zone, Row>()
  for zone, name in set.names { zone_named[name] = zone }
  for row in rows {
    if row.side != side { continue }
    zone = zone_named.get(row.zone)
      else fail bad_line(row.line, "the {side} set has no zone \"{row.zone}\"")
    if listed.get(zone) is some(earlier) {
      fail bad_line(row.line, "zone {row.zone} is already on line {earlier.line}")
    }

    listed[zone] = row
  }

  listed
}

fn apply_to_set(set: ZoneSet, side: Side, rows: [Row]) -> ZoneSet {
  claim if succeeds and not rows.any(row => row.side == side) { result == set }

  listed = rows_by_zone(set, side, rows)
  if listed.is_empty() { return set }

  var groups = set.unmerged()
  _ = groups.merge(Set.of(groups.borders.filter(((a, b)) => {
    listed.get(a) is some(one) and listed.get(b) is some(other) and one.merged == other.merged
  })))

  // Only borders within a merged zone were erased, so its parts are connected if they're one group.
  for name, parts in listed.keys().group_by(zone => copy listed[zone].merged) {
    first = listed[parts[0]]
    if parts.size == 1 {
      fail bad_line(first.line, "merged zone {name} has only one part, {first.zone}")
    }

    if parts.first_where(part => groups.group_of[part] != groups.group_of[parts[0]]) is some(part) {
      fail bad_line(
        listed[part].line,
        "in merged zone {name}, no lengths of border connect {listed[part].zone} to {first.zone}",
      )
    }
  }

  set.merged(groups, parts => copy listed[parts[0]].merged) catch taken {
    fail BadSheet { message: "two zones of the {side} set would be named {taken.name}" }
  }
}

// The file that turns the input into these maps.
pub fn file_for(maps: Maps) -> Text {
  var writer = csv.Writer.for_programs(',', line_ending: :lf)
  writer.write_row(["set", "zone", "merged"])
  for side in Side.all {
    set = maps.set_of(side)
    var part_counts = List.filled(set.names.size, 0)
    for original in set.originals { part_counts[original.zone] += 1 }
    for original in set.originals {
      if part_counts[original.zone] > 1 {
        writer.write_row([side.name, original.name, set.names[original.zone]])
      }
    }
  }

  writer.take_text()
}
