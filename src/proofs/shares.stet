// Why subtracting with the shares gives the same people as with the rows of the counts.
part of census

proof fn still_same_homes(
  merged: [Residents],
  shares: [Residents],
  residents: [Residents],
  first: [Zone],
  second: [Zone],
) {
  require has_same_homes(shares, residents), has_same_homes(merged, moved(shares, first, second))
  claim has_same_homes(merged, moved(residents, first, second))
}

proof fn lives_in_alike(a: [Residents], b: [Residents], side: Side, zone: Zone, group: [Zone]) {
  require has_same_homes(a, b)
  claim lives_in(a, side, zone, group) == lives_in(b, side, zone, group)
}

proof fn same_people_in(people: [Size], side: Side, a: [Residents], b: [Residents], zones: [Zone]) {
  require is_tally(people, side, a), is_tally(people, side, b)
  claim living_in_any(a, side, zones) == living_in_any(b, side, zones)
  decreases zones.size

  if zones.last() is some(last) {
    spec rest = zones[..zones.size - 1]
    same_people_in(people, side, a, b, rest)
    one_more_zone(a, side, zones)
    one_more_zone(b, side, zones)  // Both gain the same zone's count.
  }
}

proof fn one_more_zone(rows: [Residents], side: Side, zones: [Zone]) {
  require zones.size > 0
  claim living_in_any(rows, side, zones)
    == living_in_any(rows, side, zones[..zones.size - 1])
      + if zones[..zones.size - 1].has(zones[zones.size - 1]) {
        0
      } else {
        living_in(rows, side, zones[zones.size - 1])
      }
}

proof fn left_over_is_difference(rows: [Residents], side: Side, outer: [Zone], inner: [Zone]) {
  require lives_within(rows, side, outer, inner)
  claim left_over(rows, side, outer, inner)
    == living_in_any(rows, side, outer) - living_in_any(rows, side.other(), inner)
}

proof fn shares_leave_as_many(census: Census, side: Side, outer: [Zone], inner: [Zone]) {
  require lives_within(census.residents, side, outer, inner)
  claim lives_within(census.shares, side, outer, inner)
  claim left_over(census.shares, side, outer, inner)
    == left_over(census.residents, side, outer, inner)

  left_over_is_difference(census.residents, side, outer, inner)
  left_over_is_difference(census.shares, side, outer, inner)  // So only the tables matter.
  same_people_in(census.table_of(side).people, side, census.shares, census.residents, outer)
  same_people_in(
    census.table_of(side.other()).people,
    side.other(),
    census.shares,
    census.residents,
    inner,
  )
}

proof fn remainder_of_people_is_real(census: Census, found: Subtraction) {
  require census.is_remainder_of_people(found), is_increasing(found.outer)
  claim census.is_real(found)

  published_is_real(census.table_of(found.side), found.side, census.residents, found.outer)
  published_is_real(
    census.table_of(found.side.other()),
    found.side.other(),
    census.residents,
    found.inner,
  )
  left_over_is_difference(census.residents, found.side, found.outer, found.inner)
}
