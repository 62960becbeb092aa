// Lemmas about adding up people zone by zone.
part of census

// Whether each group's count is the sum of its zones' counts.
spec fn adds_up_groups(totals: [Size], people: [Size], group_of: [Zone]) -> Bool {
  people.size <= group_of.size
    and (every zone in 0..people.size { group_of[zone] < totals.size })
    and every group in 0..totals.size {
      totals[group] == people_of_group(people, group_of, group, people.size)
    }
}

// The counts of a group's zones, among those before `end`.
spec fn people_of_group(people: [Size], group_of: [Zone], group: Int, end: Int) -> Int {
  range_list(0, end)
    .sum(zone => if (group_of.get(zone) else 0) == group { people.get(zone) else 0 } else { 0 })
}

// Adding up a tally's zones by group gives the tally of the same people in those groups.
proof fn tally_of_groups(
  people: [Size],
  totals: [Size],
  side: Side,
  residents: [Residents],
  first: [Zone],
  second: [Zone],
) {
  require is_tally(people, side, residents)
  require adds_up_groups(totals, people, if side is :first { first } else { second })
  claim is_tally(totals, side, moved(residents, first, second))

  spec group_of = if side is :first { first } else { second }
  prove every group in 0..totals.size {
    totals[group] == living_in(moved(residents, first, second), side, group)
  } by {
    people_of_first_zones(people, side, residents, group_of, group, people.size)
  }
}

spec fn living_in_first_zones(
  residents: [Residents],
  side: Side,
  group_of: [Zone],
  group: Int,
  end: Int,
) -> Int {
  residents.sum(row => if row.home(side) < end and (group_of.get(row.home(side)) else 0) == group {
    row.people
  } else {
    0
  })
}

proof fn people_of_first_zones(
  people: [Size],
  side: Side,
  residents: [Residents],
  group_of: [Zone],
  group: Int,
  end: Int,
) {
  require is_tally(people, side, residents), 0 <= end <= people.size
  claim people_of_group(people, group_of, group, end)
    == living_in_first_zones(residents, side, group_of, group, end)
  decreases end

  if end > 0 {
    people_of_first_zones(people, side, residents, group_of, group, end - 1)
    prove people[end - 1] == living_in(residents, side, end - 1)
  }
}

spec fn living_in_any(residents: [Residents], side: Side, zones: [Zone]) -> Int {
  residents.sum(row => if zones.has(row.home(side)) { row.people } else { 0 })
}

// The counts of different zones add up to the people who live in any of them.
proof fn published_is_real(counts: Table, side: Side, residents: [Residents], zones: [Zone]) {
  require is_tally(counts.people, side, residents), is_increasing(zones)
  claim published(counts, zones) == living_in_any(residents, side, zones)
  decreases zones.size

  if zones.last() is some(last) {
    spec rest = zones[..zones.size - 1]
    published_is_real(counts, side, residents, rest)
  }
}

// Everyone in an inner zone also lives in an outer one, so subtracting takes away just them.
proof fn difference_is_real(census: Census, side: Side, outer: [Zone], inner: [Zone]) {
  require is_increasing(outer), is_increasing(inner)
  require every zone in inner { fits_inside(census.pieces, side.other(), zone, outer) }
  claim published(census.table_of(side), outer) - published(census.table_of(side.other()), inner)
    == left_over(census.residents, side, outer, inner)

  published_is_real(census.table_of(side), side, census.residents, outer)
  published_is_real(census.table_of(side.other()), side.other(), census.residents, inner)

  prove every row in census.residents {
    if inner.has(row.home(side.other())) { outer.has(row.home(side)) }
  }
}

proof fn remainder_is_real(census: Census, found: Subtraction) {
  claim if census.is_remainder(found) and is_increasing(found.outer) { census.is_real(found) }

  if census.is_remainder(found) and is_increasing(found.outer) {
    difference_is_real(census, found.side, found.outer, found.inner)
  }
}

proof fn whole_zone_is_real(census: Census, found: Subtraction) {
  claim if census.is_whole_zone(found) { census.is_real(found) }
}

proof fn tally_is_total(people: [Size], side: Side, residents: [Residents]) {
  require is_tally(people, side, residents)
  claim people.sum() == residents.sum(row => row.people)

  total_of_first_zones(people, side, residents, people.size)
}

proof fn total_of_first_zones(people: [Size], side: Side, residents: [Residents], end: Int) {
  require is_tally(people, side, residents), 0 <= end <= people.size
  claim people[..end].sum()
    == residents.sum(row => if row.home(side) < end { row.people } else { 0 })
  decreases end

  if end > 0 { total_of_first_zones(people, side, residents, end - 1) }
}
