// Merged zones. The only way to merge two zones is to erase a border that they share.
import graph { UnionFind }
import ./subdivision { Zone }

// One set's zones, gathered into groups. The groups are numbered in the order of their first zones.
pub type Grouping {
  pub readonly borders: List<(Zone, Zone)>,  // The pairs of zones that share a length of border.
  pub readonly erased: List<(Zone, Zone)>,
  pub readonly group_of: List<Zone>,
}
  claim every border in @erased { @borders.has(border) }
  claim joins_only_across(@group_of, @erased)

  // So a group is connected through its own zones, and not by way of another group's.
  claim every border in @erased { is_within_a_group(border, @group_of) }

  claim has_no_empty_group(@group_of)

pub spec fn has_no_empty_group(group_of: [Zone]) -> Bool {
  every group in group_of {
    every lower in 0..group { group_of.has(lower) }
  }
}

pub spec fn is_within_a_group(border: (Zone, Zone), group_of: [Zone]) -> Bool {
  border.0 < group_of.size and border.1 < group_of.size and group_of[border.0] == group_of[border.1]
}

// Whether none of these borders has a zone of the region on just one of its sides.
pub spec fn is_cut_off(region: Set<Zone>, borders: [(Zone, Zone)]) -> Bool {
  every border in borders { region.has(border.0) == region.has(border.1) }
}

// No group has zones both inside and outside a region that these borders don't lead out of. In
// other words, each group is connected by them.
pub spec fn joins_only_across(group_of: [Zone], borders: [(Zone, Zone)]) -> Bool {
  every region: Set<Zone> {
    if is_cut_off(region, borders) {
      every a in 0..group_of.size {
        every b in 0..group_of.size {
          if group_of[a] == group_of[b] { region.has(a) == region.has(b) }
        }
      }
    }
  }
}

// Starts with each zone in a group of its own.
pub fn Grouping.new(zone_count: Size, take borders: List<(Zone, Zone)>) -> Grouping {
  claim result.borders == old borders and result.erased.is_empty()
  claim result.group_of.size == zone_count
    and every zone, group in result.group_of { group == zone }

  Grouping { borders, erased: [], group_of: groups(zone_count, []) }
}

pub spec fn Grouping.borders_left(self) -> Int { @borders.count(border => not @erased.has(border)) }

// Whether a border is between two different groups that are one of these pairs.
fn Grouping.divides(self, border: (Zone, Zone), pairs: Set<(Zone, Zone)>) -> Bool {
  (a, b) = (@group_of[border.0], @group_of[border.1])
  a != b and (pairs.has((a, b)) or pairs.has((b, a)))
}

// Merges each of these pairs of groups, if they share a border. Returns false if none of them do.
pub fn Grouping.merge(edit self, pairs: Set<(Zone, Zone)>) -> Bool {
  claim @borders == old @borders and @group_of.size == old @group_of.size
  claim result == any border in @borders { (old self).divides(border, pairs) }
  claim every border in @borders {
    if (old self).divides(border, pairs) { is_within_a_group(border, @group_of) }
  }

  claim if result { @borders_left() < (old self).borders_left() } else { identical(self, old self) }

  dividing = @borders.filter(border => @divides(border, pairs))
  if dividing.is_empty() { return false }

  prove not @erased.has(dividing[0]) and @borders.has(dividing[0])
  @erased.append(dividing)
  @group_of = groups(@group_of.size, @erased)
  true
}

// Each set is wholly inside the region, or wholly outside it.
spec fn respects(sets: UnionFind, region: Set<Zone>) -> Bool {
  every a: Zone {
    every b: Zone {
      if sets.smallest_in_set(a) == sets.smallest_in_set(b) { region.has(a) == region.has(b) }
    }
  }
}

fn groups(zone_count: Size, erased: [(Zone, Zone)]) -> List<Zone> {
  claim result.size == zone_count and joins_only_across(result, erased)
  claim every border in erased {
    if border.0 < zone_count and border.1 < zone_count { is_within_a_group(border, result) }
  }

  claim has_no_empty_group(result)
  claim if erased.is_empty() {
    every zone, group in result { group == zone }
  }

  var joined = UnionFind.new()
  for at, (a, b) in erased {
    invariant every done in erased[..at] {
      joined.smallest_in_set(done.0) == joined.smallest_in_set(done.1)
    }

    invariant if at == 0 {
      every zone: Zone { joined.smallest_in_set(zone) == zone }
    }

    invariant every region: Set<Zone> {
      if is_cut_off(region, erased) { respects(joined, region) }
    }

    _ = joined.union(a, b)
  }

  firsts = joined.labels(zone_count)
  var group_of = List<Zone>(), next_group = 0
  for zone, first in firsts {
    invariant group_of.size == zone and every group in group_of { group < next_group }
    invariant every group in 0..next_group { group_of.has(group) }
    invariant every done in 0..zone {
      firsts[done] <= done and group_of[done] == group_of[firsts[done]]
    }

    if first == zone {
      group_of.push(next_group)
      next_group += 1
    } else {
      group_of.push(group_of[first])
    }
  }

  group_of
}

pub fn group_count(group_of: [Zone]) -> Size {
  claim every group in group_of { group < result }
  claim result == 0 or group_of.has(result - 1)

  (group_of.max() else -1) + 1
}

// Whether these are just the zones of a group, each listed once.
pub spec fn lists_group(zones: [Zone], group: Int, group_of: [Zone]) -> Bool {
  (every at in 1..zones.size { zones[at - 1] < zones[at] }) and every zone: Zone {
    zones.has(zone) == (zone < group_of.size and group_of[zone] == group)
  }
}

// The zones of each group.
pub fn Grouping.members(self) -> List<List<Zone>> {
  claim result.size == group_count(@group_of)
  claim every group, zones in result {
    not zones.is_empty() and lists_group(zones, group, @group_of)
  }

  var members = List.filled(group_count(@group_of), List<Zone>())
  for zone, group in @group_of {
    invariant members.size == group_count(@group_of)
    invariant every listed, zones in members { lists_group(zones, listed, @group_of[..zone]) }

    members[group].push(zone)
  }

  members
}

// The groups that each group shares a border with.
pub fn Grouping.neighbors(self) -> List<List<Zone>> {
  var neighbors = List.filled(group_count(@group_of), List<Zone>())
  for (a, b) in @borders {
    if @group_of[a] == @group_of[b] { continue }
    neighbors[@group_of[a]].push(@group_of[b])
    neighbors[@group_of[b]].push(@group_of[a])
  }

  for edit groups_beside in neighbors {
    groups_beside.sort()
    groups_beside.dedup()
  }

  neighbors
}
