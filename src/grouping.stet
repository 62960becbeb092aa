// Merged zones. The only way to merge two zones is to erase a border that they share.
import graph { UnionFind }
import ./subdivision { Zone }

// One set's zones, gathered into groups. The groups are numbered in the order of their first zones.
pub type Grouping {
  pub readonly borders: List<(Zone, Zone)>,  // The pairs of zones that share a length of border.
  pub readonly erased: List<(Zone, Zone)>,
  pub readonly group_of: List<Zone>,
}

// Starts with each zone in a group of its own.
pub fn Grouping.new(zone_count: Size, take borders: List<(Zone, Zone)>) -> Grouping {
  Grouping { borders, erased: [], group_of: groups(zone_count, []) }
}

// Merges each of these pairs of groups, if they share a border.
pub fn Grouping.merge(edit self, pairs: Set<(Zone, Zone)>) {
  for (a, b) in @borders {
    if pairs.has((@group_of[a], @group_of[b])) or pairs.has((@group_of[b], @group_of[a])) {
      @erased.push((a, b))
    }
  }

  @group_of = groups(@group_of.size, @erased)
}

fn groups(zone_count: Size, erased: [(Zone, Zone)]) -> List<Zone> {
  var joined = UnionFind.new()
  for (a, b) in erased { _ = joined.union(a, b) }

  firsts = joined.labels(zone_count)
  var group_of = List<Zone>(), next_group = 0
  for zone, first in firsts {
    if first == zone {
      group_of.push(next_group)
      next_group += 1
    } else {
      group_of.push(group_of[first])
    }
  }

  group_of
}

pub fn group_count(group_of: [Zone]) -> Size { (group_of.max() else -1) + 1 }

// The zones of each group.
pub fn Grouping.members(self) -> List<List<Zone>> {
  var members = List.filled(group_count(@group_of), List<Zone>())
  for zone, group in @group_of { members[group].push(zone) }
  members
}

// The groups that each group shares a border with.
pub fn Grouping.neighbors(self) -> List<List<Zone>> {
  var neighbors = List.filled(group_count(@group_of), List<Zone>())
  for (a, b) in @borders {
    if @group_of[a] == @group_of[b] { continue }
    neighbors[@group_of[a]].push(@group_of[b])
    neighbors[@group_of[b]].push(@group_of[a])
  }

  for edit groups_beside in neighbors {
    groups_beside.sort()
    groups_beside.dedup()
  }

  neighbors
}
