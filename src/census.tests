import random
import ./strips { Cell, cells_of, census_of }

fn findings(first: Str, second: Str, people: [Size]) -> List<Subtraction> {
  census_of(cells_of(first, second, people)).findings(5)
}

test "a remainder is flagged only if it's above zero and below the threshold" {
  sliver = each(0..7)
  expected: List<Subtraction> = [
    Subtraction { side: :first, outer: [0], inner: [0, 1], left: sliver },
    Subtraction { side: :second, outer: [2], inner: [1], left: sliver },
  ]
  expect findings("aaab", "abcc", [10, 10, sliver, 10])
    == if 1 <= sliver <= 4 { expected } else { [] }
}

test "a zone isn't subtracted if it sticks out, even where nobody lives" {
  expect findings("aaa.", "aabb", [0, 9, 7, 0]).is_empty()
  expect findings(".aab", "aabb", [0, 9, 2, 9])
    == [Subtraction { side: :second, outer: [1], inner: [1], left: 2 }]
}

test "a group that's a little larger than a zone is flagged" {
  expect findings("aabbcc.", "baabbbb", [1, 9, 9, 2, 9, 9, 0])
    .has(Subtraction { side: :first, outer: [0, 1], inner: [0], left: 3 })
}

test "a zone that's small by itself is flagged, even if the sets agree" {
  expect findings("ab", "ab", [3, 9]) == [
    Subtraction { side: :first, outer: [0], inner: [], left: 3 },
    Subtraction { side: :second, outer: [0], inner: [], left: 3 },
  ]
}

const zone_count = 4

// Every zone has a cell, and people live only where both sets have a zone.
fn random_cells(seed: u64) -> List<Cell> {
  var rng = random.new(seed), first = List<Zone?>(), second = List<Zone?>()
  for at in 0..zone_count + rng.below(5) {
    first.push(
      if at < zone_count { at } else if rng.below(5) == 0 { none } else { rng.below(zone_count) }
    )
    second.push(
      if at < zone_count { at } else if rng.below(5) == 0 { none } else { rng.below(zone_count) }
    )
  }

  rng.shuffle(edit second)
  List.filled_by(first.size, at => {
    is_covered = first[at] is not none and second[at] is not none
    Cell {
      first: first[at],
      second: second[at],
      people: if is_covered { rng.below(12) } else { 0 },
    }
  })
}

// The cells of some zones, as a model that knows nothing of tables or pieces.
fn land(cells: [Cell], side: Side, zones: [Zone]) -> Set<Int> {
  var found = Set<Int>()
  for at, cell in cells {
    if (if side is :first { cell.first } else { cell.second }) is some(zone) and zones.has(zone) {
      found.add(at)
    }
  }

  found
}

fn zones_in(mask: Int) -> List<Zone> {
  List.filled_by(zone_count, zone => Size(zone)).filter(zone => (mask >> zone) & 1 == 1)
}

// The people who live in the outer zones and not in the inner ones, if those fit inside.
fn left_over(cells: [Cell], side: Side, outer: [Zone], inner: [Zone]) -> Int? {
  outer_land = land(cells, side, outer)
  inner_land = land(cells, if side is :first { :second } else { :first }, inner)
  if not outer_land.has_all(inner_land) { return none }
  outer_land.difference(inner_land).keys().sum(at => Int(cells[at].people))
}

test "each finding gives the people who really live in what's left" (seed: u64) {
  cells = random_cells(seed)
  counted = census_of(cells)
  for finding in counted.findings(4) {
    // Only a line that says so may subtract a zone that sticks out, and only where nobody lives.
    by_land = left_over(cells, finding.side, finding.outer, finding.inner)
    expect by_land == if counted.ignores_empty_land(finding) { none } else { finding.left }
    inhabited = cells.filter(cell => cell.people > 0)
    expect left_over(inhabited, finding.side, finding.outer, finding.inner) == finding.left
    expect 1 <= finding.left <= 3
  }
}

test "no subtraction with one zone on either side exposes people unnoticed" (seed: u64) {
  cells = random_cells(seed)
  found = census_of(cells).findings(4)
  for side in Side.all {
    for outer in List.filled_by(1 << zone_count, zones_in) {
      for inner in List.filled_by(1 << zone_count, zones_in) {
        if outer.size != 1 and inner.size != 1 { continue }
        if left_over(cells, side, outer, inner) is not some(1..=3) { continue }

        // Either a part of the outer zones is flagged, or a small zone that's inside them.
        outer_land = land(cells, side, outer)
        expect found.any(finding => outer_land.has_all(land(cells, finding.side, finding.outer)))
      }
    }
  }
}

fn home_of(cell: Cell, side: Side) -> Zone? {
  if side is :first { cell.first } else { cell.second }
}

fn holds(found: Subtraction, cell: Cell) -> Bool {
  home_of(cell, found.side) is some(outer)
    and home_of(cell, found.side.other()) is some(inner)
    and found.outer.has(outer)
    and not found.inner.has(inner)
}

// Tries every group of zones that have people, less the zones whose people all live in it.
fn all_risky(inhabited: [Cell], threshold: Int) -> List<Subtraction> {
  var risky = List<Subtraction>()
  for side in Side.all {
    for outer in List.filled_by(1 << zone_count, zones_in) {
      if outer.any(zone => land(inhabited, side, [zone]).is_empty()) { continue }
      inner = zones_in((1 << zone_count) - 1).filter(zone => {
        homes = land(inhabited, side.other(), [zone])
        not homes.is_empty() and land(inhabited, side, outer).has_all(homes)
      })

      if left_over(inhabited, side, outer, inner) is some(left) and 0 < left < threshold {
        risky.push(Subtraction { side, outer, inner, left })
      }
    }
  }

  risky
}

type Threshold = Int where 1 <= it <= 20

test "those who are flagged are just those in a small zone or any group's risky remainder" (
  seed: u64,
  threshold: Threshold,
) {
  cells = random_cells(seed)
  inhabited = cells.filter(cell => cell.people > 0)
  found = census_of(cells).findings(threshold)
  risky = all_risky(inhabited, threshold)
  for cell in inhabited {
    is_in_small_zone = Side.all.any(side => {
      inhabited
          .filter(other => home_of(other, side) == home_of(cell, side))
          .sum(other => other.people)
        < threshold
    })

    expect found.any(finding => holds(finding, cell))
      == (is_in_small_zone or risky.any(other => holds(other, cell)))
  }
}

test "further lines follow the pieces, each with the fewest people and then zones" (
  seed: u64,
  threshold: Threshold,
) {
  cells = random_cells(seed)
  inhabited = cells.filter(cell => cell.people > 0)
  risky = all_risky(inhabited, threshold)
  counted = census_of(cells)
  var expected = counted.first_findings(threshold)
  for cell in inhabited.sorted_by(cell => Side.all.filter_map(side => home_of(cell, side))) {
    if expected.any(line => holds(line, cell)) { continue }
    holding = risky.filter(other => holds(other, cell))
    best =
      holding.min_by(other => (other.left, other.outer.size + other.inner.size, Int(other.side)))
    if best is some(line) { expected.push(line) }
  }

  expect counted.findings(threshold) == expected
}

fn people_by_piece(counted: Census) -> List<(Zone, Zone, Size)> {
  counted.shares.map(share => (share.first, share.second, share.people))
}

test "the shares are the pieces that have people, in file order" {
  counted = census_of(cells_of("bbaabc", "abbaaa", [1, 2, 3, 0, 4, 0]))
  expect people_by_piece(counted) == [(0, 1, 3), (1, 0, 5), (1, 1, 2)]
}

test "going by the people, a zone is subtracted wherever its empty land is" {
  counted = census_of(cells_of(".aaaabb", "aabccca", [0, 9, 0, 2, 1, 9, 0]))
  found = counted.subtract_people(:first, [0])
  expect found == Subtraction { side: :first, outer: [0], inner: [0], left: 3 }
  expect counted.shares_left(found).map(at => counted.shares[at].people) == [3]
  expect counted.subtract(:first, [0]).inner == [1]
}

test "merging zones gives the census of the merged map" (seed: u64) {
  cells = random_cells(seed)
  first: List<Zone> = [0, 1, 0, 2]
  second: List<Zone> = [0, 1, 1, 1]
  merged_cells = cells.map(cell => Cell {
    first: cell.first.map(zone => first[zone]),
    second: cell.second.map(zone => second[zone]),
    people: cell.people,
  })

  merged = census_of(cells).merged(first, second)
  expected = census_of(merged_cells)
  expect merged.pieces == expected.pieces
  expect people_by_piece(merged) == people_by_piece(expected)
  expect merged.first == expected.first and merged.second == expected.second
}
