import random
import ./strips { Cell, borders_of, cells_before, cells_of, census_of }

fn plan_for(cells: [Cell], threshold: Int, kept: Side? = none, width: Size? = none) -> Plan {
  counted = census_of(cells)
  first = Grouping.new(counted.table_of(:first).people.size, borders_of(cells, :first, width))
  second = Grouping.new(counted.table_of(:second).people.size, borders_of(cells, :second, width))
  flagged = counted.findings(threshold)
  plan(counted, flagged, first, second, threshold, Side.all.filter(side => kept == side))
}

fn merges(result: Plan, side: Side) -> List<List<Zone>> {
  result.merges(side).map(merge => merge.zones)
}

test "one merge clears both sides of a sliver, in whichever set may change" {
  cells = cells_of("aaab", "abcc", [9, 9, 2, 9])
  free = plan_for(cells, 5)
  expect merges(free, :first) == [] and merges(free, :second) == [[1, 2]]
  second_kept = plan_for(cells, 5, :second)
  expect merges(second_kept, :first) == [[0, 1]] and merges(second_kept, :second) == []
}

test "a row of small zones isn't merged further than it has to be" {
  result = plan_for(cells_of("abcdefghijkl", "aaaaaaaaaaaa", List.filled(12, Size(1))), 4)
  expect merges(result, :first) == [[0, 1, 2, 3], [4, 5, 6, 7], [8, 9, 10, 11]]
}

test "an island that's too small stays flagged, and the rest is still mended" {
  result = plan_for(cells_of("a.bc", "a.bb", [2, 0, 1, 9]), 5)
  expect merges(result, :first) == [[1, 2]] and merges(result, :second) == []
  expect result.remaining.map(finding => finding.left) == [2, 2]
}

// Mostly runs of cells, but a zone may come back, so that it has several parts and neighbors.
fn random_zones(edit rng: random.Rng, size: Size) -> List<Zone> {
  var zones: List<Zone> = [0], count = 1
  while zones.size < size {
    match rng.below(8) {
      0 => zones.push(rng.below(count))
      1..=4 => zones.push(zones[zones.size - 1])
      else => {
        zones.push(count)
        count += 1
      }
    }
  }

  zones
}

fn random_cells(seed: u64, has_gaps: Bool) -> List<Cell> {
  var rng = random.new(seed), cells = List<Cell>()
  size = 1 + rng.below(40)
  first = random_zones(edit rng, size)
  second = random_zones(edit rng, size)
  for at in 0..size {
    people = if rng.below(3) == 0 { 0 } else { rng.below(12) }
    cells.push(Cell { first: first[at], second: second[at], people })
    if has_gaps and rng.below(4) == 0 {
      cells.push(Cell {
        first: none,
        second: if rng.below(2) == 0 { second[at] } else { none },
        people: 0,
      })
    }
  }

  cells
}

data Land { cells: List<Cell>, width: Size, threshold: Int }

// In a grid, zones can ring others, meet at a corner, or be reached in two ways.
type Shape = row | grid

// Mostly patches of cells, but a zone may come back anywhere.
fn random_patches(edit rng: random.Rng, size: Size, width: Size) -> List<Zone> {
  fineness = 1 + rng.below(8)
  var zones: List<Zone> = [0], count = 1
  for at in 1..size {
    roll = rng.below(12)
    if roll == 0 {
      zones.push(rng.below(count))
    } else if roll <= fineness {
      zones.push(count)
      count += 1
    } else {
      before = cells_before(at, width)
      zones.push(zones[before[rng.below(before.size)]])
    }
  }

  zones
}

// A gap is a cell that one set or both leave out. Each zone keeps its first cell.
fn random_grid(seed: u64, has_gaps: Bool) -> Land {
  var rng = random.new(seed), cells = List<Cell>()
  width = 2 + rng.below(6)
  size = width * (2 + rng.below(6))
  first = random_patches(edit rng, size, width)
  second = random_patches(edit rng, size, width)
  sparseness = 1 + rng.below(6)
  for at in 0..size {
    var cell = Cell { first: first[at], second: second[at], people: 0 }
    if has_gaps and rng.below(3) == 0 {
      if first[..at].has(first[at]) and rng.below(4) > 0 { cell.first = none }
      if second[..at].has(second[at]) and rng.below(4) > 0 { cell.second = none }
    } else if rng.below(sparseness) == 0 {
      cell.people = rng.below(12)
    }

    cells.push(cell)
  }

  Land { cells, width, threshold: 2 + rng.below(20) }
}

fn Land.new(shape: Shape, seed: u64, has_gaps: Bool) -> Land {
  if shape is :grid { return random_grid(seed, has_gaps) }
  cells = random_cells(seed, has_gaps)
  Land { cells, width: cells.size, threshold: 6 }
}

fn Land.plan(self, kept: Side?) -> Plan { plan_for(@cells, @threshold, kept, @width) }

fn is_connected(zones: [Zone], borders: [(Zone, Zone)]) -> Bool {
  var reached = Set.of(zones[..1])
  for _ in zones {
    for (a, b) in borders {
      if zones.has(a) and zones.has(b) and (reached.has(a) or reached.has(b)) {
        reached.extend([a, b])
      }
    }
  }

  reached.size == zones.size
}

test "merged zones hang together, and what remains is what a fresh check finds" (
  seed: u64,
  kept: Side?,
) {
  land = Land.new(each(Shape.all), seed, has_gaps: true)
  result = land.plan(kept)
  for side in Side.all {
    borders = borders_of(land.cells, side, land.width)
    expect merges(result, side).all(zones => is_connected(zones, borders))
    if kept == side { expect merges(result, side).is_empty() }
  }

  merged_cells = land.cells.map(cell => Cell {
    first: cell.first.map(zone => result.first.group_of[zone]),
    second: cell.second.map(zone => result.second.group_of[zone]),
    people: cell.people,
  })

  expect result.remaining == census_of(merged_cells).findings(land.threshold)
}

test "on a map with no gaps, only a count that no merge can change is left" (
  seed: u64,
  kept: Side?,
) {
  land = Land.new(each(Shape.all), seed, has_gaps: false)
  fixed_counts = if kept is some(side) {
    census_of(land.cells).table_of(side).people
  } else {
    [land.cells.sum(cell => cell.people)]
  }

  expect land.plan(kept).remaining.is_empty()
    == fixed_counts.all(people => people == 0 or people >= land.threshold)
}

fn all_merged(groups: Grouping, is_kept: Bool) -> List<Zone> {
  var whole = Grouping.new(groups.group_of.size, groups.borders)
  if not is_kept { _ = whole.merge(Set.of(groups.borders)) }
  whole.group_of
}

test "the planner doesn't give up where merging everything would pass" (seed: u64) {
  land = Land.new(each(Shape.all), seed, has_gaps: true)
  kept: Side? = each(none, :first, :second)
  result = land.plan(kept)
  if census_of(land.cells)
      .merged(all_merged(result.first, kept == :first), all_merged(result.second, kept == :second))
      .findings(land.threshold)
      .is_empty() {
    expect result.remaining.is_empty()
  }
}

// The lines of the cells whose people are in a finding.
fn flagged_lines(counted: Census, threshold: Int, cells: [Cell], groups: [List<Zone>]) -> Set<Int> {
  merged = counted.merged(groups[0], groups[1])
  is_held = merged.shares_held(merged.findings(threshold))
  var lines = Set<Int>()
  for line, cell in cells {
    if cell.people == 0 { continue }
    home = (cell.first.map(zone => groups[0][zone]), cell.second.map(zone => groups[1][zone]))
    if merged.shares.find_where(share => home.0 == share.first and home.1 == share.second)
          is some(at)
        and is_held[at] {
      lines.add(line)
    }
  }

  lines
}

test "whoever is still flagged would be even if everything were merged" (seed: u64, kept: Side?) {
  land = Land.new(each(Shape.all), seed, has_gaps: true)
  counted = census_of(land.cells)
  result = land.plan(kept)
  planned = Side.all.map(side => result.groups(side).group_of)
  whole = Side.all.map(side => all_merged(result.groups(side), kept == side))
  expect flagged_lines(counted, land.threshold, land.cells, planned)
    == flagged_lines(counted, land.threshold, land.cells, whole)
}

test "one merge clears two slivers that add up to the threshold" {
  // The second set's middle zone reaches a little way into both of the first set's northern zones.
  cells = cells_of("aabb" + "cccc", "abbc" + "bbbb", [9, 3, 2, 9, 9, 9, 9, 9])
  expect merges(plan_for(cells, 5, :second, width: 4), :first) == [[0, 1]]
}

test "an island that needs a merge in each set gets both" {
  result = plan_for(cells_of("a.bc.c", "a.ba.c", [9, 0, 7, 1, 0, 8]), 6)
  expect merges(result, :first) == [[1, 2]] and merges(result, :second) == [[0, 1]]
  expect result.remaining.is_empty()
  expect plan_for(random_cells(17561999844577594686, has_gaps: true), 6).remaining.is_empty()
}

test "zones that meet only at a corner stay apart, though merging them would pass" {
  checkerboard = cells_of("a." + ".b", "a." + ".b", [2, 0, 0, 9])
  result = plan_for(checkerboard, 5, width: 2)
  expect merges(result, :first) == [] and merges(result, :second) == []
  expect result.remaining.map(finding => finding.left) == [2, 2]
}

test "an enclave can only join the zone around it" {
  cells = cells_of("aaac" + "abac" + "aaac", "aaaa" + "aaaa" + "aaaa", [
    9, 9, 9, 5, 9, 2, 9, 0, 9, 9, 9, 0,
  ])
  expect merges(plan_for(cells, 5, width: 4), :first) == [[0, 1]]
}

test "a sliver isn't mended by merging the subtracted zone with one where nobody lives" {
  cells = cells_of("abbccddee", "aabcddeef", [9, 9, 0, 9, 2, 9, 9, 9, 9])
  expect census_of(cells).findings(5)
    == [Subtraction { side: :first, outer: [2], inner: [2], left: 2 }]
  expect merges(plan_for(cells, 5), :second) == [[2, 3]]
}

// Or else the tables would have the same numbers as before, which would give away the same people.
fn expect_two_counts_in_each_merge(land: Land, kept: Side?) {
  counted = census_of(land.cells)
  result = land.plan(kept)
  for side in Side.all {
    for merge in result.merges(side) {
      expect merge.zones.all(zone => counted.table_of(side).people[zone] < merge.people)
    }
  }
}

test "every merge adds two counts together" (seed: u64, kept: Side?) {
  expect_two_counts_in_each_merge(
    Land.new(each(Shape.all), seed, has_gaps: each(false, true)),
    kept,
  )
}

test "a sliver that a gap cuts off gets no merge, whether people live behind it or not" {
  behind = each(0, 9)
  cells = cells_of(each("aaaaabb", "ccaaabb", ".caaabb"), "aab.ccc", [0, behind, 9, 0, 2, 9, 9])
  result = plan_for(cells, 5, :first)
  expect merges(result, :second) == []
  expect result.remaining == census_of(cells).findings(5)
}
