import random
import ./strips { Cell, borders_of, cells_of, census_of }

fn plan_for(cells: [Cell], threshold: Int, kept: Side? = none) -> Plan {
  counted = census_of(cells)
  first = Grouping.new(counted.table_of(:first).people.size, borders_of(cells, :first))
  second = Grouping.new(counted.table_of(:second).people.size, borders_of(cells, :second))
  plan(counted, first, second, threshold, kept)
}

fn merges(result: Plan, side: Side) -> List<List<Zone>> {
  result.groups(side).members().filter(zones => zones.size > 1)
}

test "one merge clears both sides of a sliver, in whichever set may change" {
  cells = cells_of("aaab", "abcc", [9, 9, 2, 9])
  free = plan_for(cells, 5)
  expect merges(free, :first) == [] and merges(free, :second) == [[1, 2]]
  second_kept = plan_for(cells, 5, :second)
  expect merges(second_kept, :first) == [[0, 1]] and merges(second_kept, :second) == []
}

test "a row of small zones isn't merged further than it has to be" {
  result = plan_for(cells_of("abcdefghijkl", "aaaaaaaaaaaa", List.filled(12, Size(1))), 4)
  expect merges(result, :first) == [[0, 1, 2, 3], [4, 5, 6, 7], [8, 9, 10, 11]]
}

test "an island that's too small stays flagged, and the rest is still mended" {
  result = plan_for(cells_of("a.bc", "a.bb", [2, 0, 1, 9]), 5)
  expect merges(result, :first) == [[1, 2]] and merges(result, :second) == []
  expect result.remaining.map(finding => finding.left) == [2, 2]
}

// Mostly runs of cells, but a zone may come back, so that it has several parts and neighbors.
fn random_zones(edit rng: random.Rng, size: Size) -> List<Zone> {
  var zones: List<Zone> = [0], count = 1
  while zones.size < size {
    match rng.below(8) {
      0 => zones.push(rng.below(count))
      1..=4 => zones.push(zones[zones.size - 1])
      else => {
        zones.push(count)
        count += 1
      }
    }
  }

  zones
}

fn random_cells(seed: u64, has_gaps: Bool) -> List<Cell> {
  var rng = random.new(seed), cells = List<Cell>()
  size = 1 + rng.below(40)
  first = random_zones(edit rng, size)
  second = random_zones(edit rng, size)
  for at in 0..size {
    people = if rng.below(3) == 0 { 0 } else { rng.below(12) }
    cells.push(Cell { first: first[at], second: second[at], people })
    if has_gaps and rng.below(4) == 0 {
      cells.push(Cell {
        first: none,
        second: if rng.below(2) == 0 { second[at] } else { none },
        people: 0,
      })
    }
  }

  cells
}

fn is_connected(zones: [Zone], borders: [(Zone, Zone)]) -> Bool {
  var reached = Set.of(zones[..1])
  for _ in zones {
    for (a, b) in borders {
      if zones.has(a) and zones.has(b) and (reached.has(a) or reached.has(b)) {
        reached.extend([a, b])
      }
    }
  }

  reached.size == zones.size
}

test "merged zones hang together, and what remains is what a fresh check finds" (
  seed: u64,
  kept: Side?,
) {
  cells = random_cells(seed, has_gaps: true)
  result = plan_for(cells, 6, kept)
  for side in Side.all {
    expect merges(result, side).all(zones => is_connected(zones, borders_of(cells, side)))
    if kept == side { expect merges(result, side).is_empty() }
  }

  merged_cells = cells.map(cell => Cell {
    first: cell.first.map(zone => result.first.group_of[zone]),
    second: cell.second.map(zone => result.second.group_of[zone]),
    people: cell.people,
  })

  expect result.remaining == census_of(merged_cells).findings(6)
}

test "on a map with no gaps, only a count that no merge can change is left" (
  seed: u64,
  kept: Side?,
) {
  cells = random_cells(seed, has_gaps: false)
  fixed_counts = if kept is some(side) {
    census_of(cells).table_of(side).people
  } else {
    [cells.sum(cell => cell.people)]
  }

  expect plan_for(cells, 6, kept).remaining.is_empty()
    == fixed_counts.all(people => people == 0 or people >= 6)
}

fn all_merged(groups: Grouping) -> List<Zone> {
  var whole = Grouping.new(groups.group_of.size, groups.borders)
  whole.merge(Set.of(groups.borders))
  whole.group_of
}

test "the planner doesn't give up where merging everything would pass" (seed: u64) {
  cells = random_cells(seed, has_gaps: true)
  result = plan_for(cells, 6)
  if census_of(cells)
      .merged(all_merged(result.first), all_merged(result.second))
      .findings(6)
      .is_empty() {
    expect result.remaining.is_empty()
  }
}

test "an island that needs a merge in each set gets both" {
  result = plan_for(cells_of("a.bc.c", "a.ba.c", [9, 0, 7, 1, 0, 8]), 6)
  expect merges(result, :first) == [[1, 2]] and merges(result, :second) == [[0, 1]]
  expect result.remaining.is_empty()
  expect plan_for(random_cells(17561999844577594686, has_gaps: true), 6).remaining.is_empty()
}
