// Subtraction that goes by the land. A zone's cover is the smallest group of the other set's zones
// that it fits inside.
part of census

// Whether a zone of this side has land, and all of it is in a group of the other side's zones.
pub spec fn fits_inside(pieces: [Piece], side: Side, zone: Zone, group: [Zone]) -> Bool {
  (any outer in group { meets(pieces, side, zone, outer) }) and every other: Zone? {
    if meets(pieces, side, zone, other) { other is some(outer) and group.has(outer) }
  }
}

// The zones of the other side that overlap a group of this side's zones.
fn Census.zones_overlapping(self, side: Side, group: [Zone]) -> Set<Zone> {
  claim every other: Zone {
    result.has(other) == any zone in group { meets(@pieces, side, zone, other) }
  }

  var found = Set<Zone>()
  for zone in group {
    spec before = found
    overlaps = @table_of(side).overlaps[zone]
    for at, overlap in overlaps {
      invariant every other: Zone {
        found.has(other) == (before.has(other) or overlaps[..at].has(other))
      }

      if overlap is some(other) { found.add(other) }
    }
  }

  found
}

fn Census.stays_within(self, side: Side, zone: Zone, group: Members) -> Bool {
  claim result == every other: Zone? {
    if meets(@pieces, side, zone, other) { other is some(outer) and group.has(outer) }
  }

  overlaps = @table_of(side).overlaps[zone]
  overlaps.all(other => other is some(outer) and group.has(outer))
}

// Just the zones that fit have been subtracted, each of them once.
pub spec fn Census.is_remainder(self, found: Subtraction) -> Bool {
  is_increasing(found.inner)
    and found.left
      == published(@table_of(found.side), found.outer)
        - published(@table_of(found.side.other()), found.inner)
    and every zone: Zone {
      found.inner.has(zone) == fits_inside(@pieces, found.side.other(), zone, found.outer)
    }
}

// The zones of the other side that are wholly inside a group of this side's zones.
fn Census.zones_inside(self, side: Side, group: [Zone]) -> List<Zone> {
  claim is_increasing(result)
  claim every zone: Zone {
    result.has(zone) == fits_inside(@pieces, side.other(), zone, group)
  }

  members = Members.of(group)
  near = @zones_overlapping(side, group)
  prove every zone: Zone {
    near.has(zone) == any outer in group { meets(@pieces, side.other(), zone, outer) }
  }

  near.keys().filter(zone => @stays_within(side.other(), zone, members)).sorted()
}

// Whether a subtracted zone has land outside the group, where nobody lives.
pub fn Census.ignores_empty_land(self, found: Subtraction) -> Bool {
  members = Members.of(found.outer)
  not found.inner.all(zone => @stays_within(found.side.other(), zone, members))
}

// Takes away from a group of zones each zone of the other side that's wholly inside it.
pub fn Census.subtract(self, side: Side, group: [Zone]) -> Subtraction {
  claim result.side == side and result.outer == group and @is_remainder(result)
  claim if is_increasing(group) { @is_real(result) } by { remainder_is_real(self, result) }
  claim if is_increasing(group) { result.left == @left_in(side, group) }

  inner = @zones_inside(side, group)
  left = @table_of(side).people_in(group) - @table_of(side.other()).people_in(inner)
  Subtraction { side, outer: group, inner, left }
}

// Whether a group is just the zones of the other side that a zone shares land with.
pub spec fn is_cover(pieces: [Piece], side: Side, zone: Zone, group: [Zone]) -> Bool {
  is_increasing(group)
    and every other: Zone { group.has(other) == meets(pieces, side, zone, other) }
}

// The smallest group of the other side's zones that a zone fits inside, unless it sticks out.
fn Census.cover_of(self, side: Side, zone: Zone) -> List<Zone>? {
  claim (result is none) == meets(@pieces, side, zone, none)
  claim if result is some(group) { is_cover(@pieces, side, zone, group) }

  overlaps = @table_of(side).overlaps[zone]
  prove every other: Zone? { meets(@pieces, side, zone, other) == overlaps.has(other) }
  if overlaps.has(none) { return none }
  Set.of(overlaps.filter_map(other => other)).keys().sorted()
}

pub spec fn Census.covers_a_zone(self, side: Side, group: [Zone]) -> Bool {
  opaque
  any zone: Zone {
    not meets(@pieces, side.other(), zone, none) and is_cover(@pieces, side.other(), zone, group)
  }
}

// The groups of this side's zones that are checked first: the cover of each zone of the other side.
pub fn Census.covering_groups(self, side: Side) -> List<List<Zone>> {
  claim every group in result { is_increasing(group) and @covers_a_zone(side, group) }
  claim every zone in 0..@table_of(side.other()).overlaps.size {
    meets(@pieces, side.other(), zone, none)
      or any group in result { is_cover(@pieces, side.other(), zone, group) }
  }

  var groups = Set<List<Zone>>()
  for zone in 0..@table_of(side.other()).overlaps.size {
    invariant every group in groups { is_increasing(group) and @covers_a_zone(side, group) }
    invariant every done in 0..zone {
      meets(@pieces, side.other(), done, none)
        or any group in groups.keys() { is_cover(@pieces, side.other(), done, group) }
    }

    if @cover_of(side.other(), zone) is some(group) { groups.add(group) }
  }

  groups.keys().sorted()
}
