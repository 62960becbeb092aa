// Why a remainder can be counted a part of its group at a time.
part of census

proof fn left_in_same_zones(census: Census, side: Side, a: [Zone], b: [Zone]) {
  require every zone: Zone { a.has(zone) == b.has(zone) }
  claim census.left_in(side, a) == census.left_in(side, b)
}

// Whether `inner` is just the zones that overlap an added one, and fit inside the grown group.
spec fn lists_newly_inside(
  pieces: [Piece],
  side: Side,
  group: [Zone],
  added: [Zone],
  inner: [Zone],
) -> Bool {
  every zone: Zone {
    inner.has(zone)
      == ((any outer in added { meets(pieces, side, outer, zone) }) and every other: Zone? {
        if meets(pieces, side.other(), zone, other) {
          other is some(outer) and (group.has(outer) or added.has(outer))
        }
      })
  }
}

proof fn left_in_grown(census: Census, side: Side, group: [Zone], added: [Zone], inner: [Zone]) {
  require is_increasing(added), is_increasing(inner)
  require every zone in added { not group.has(zone) }
  require lists_newly_inside(census.pieces, side, group, added, inner)
  claim census.left_in(side, group + added) - census.left_in(side, group)
    == published(census.table_of(side), added) - published(census.table_of(side.other()), inner)

  published_is_real(census.table_of(side), side, census.residents, added)
  published_is_real(census.table_of(side.other()), side.other(), census.residents, inner)

  left_in_difference(census, side, group, added, group + added, inner)
}

proof fn left_in_difference(
  census: Census,
  side: Side,
  group: [Zone],
  added: [Zone],
  grown: [Zone],
  inner: [Zone],
) {
  require every zone in added { not group.has(zone) }
  require every zone: Zone { grown.has(zone) == (group.has(zone) or added.has(zone)) }
  require every zone: Zone {
    inner.has(zone)
      == (fits_inside(census.pieces, side.other(), zone, grown)
        and not fits_inside(census.pieces, side.other(), zone, group))
  }

  claim census.left_in(side, grown) + living_in_any(census.residents, side.other(), inner)
    == census.left_in(side, group) + living_in_any(census.residents, side, added)

  homes_meet(census, side.other())
}

// What's left in a zone, when the zones before `end` that fit inside it have been subtracted.
spec fn Census.left_so_far(self, side: Side, zone: Zone, end: Int) -> Int {
  opaque
  @residents.sum(row => {
    other = row.home(side.other())
    is_taken = other < end and fits_inside(@pieces, side.other(), other, [zone])
    if row.home(side) == zone and not is_taken { row.people } else { 0 }
  })
}

proof fn one_more_taken(census: Census, side: Side, zone: Zone, other: Zone) {
  require other < census.table_of(side.other()).people.size
  claim census.left_so_far(side, zone, other + 1)
    == census.left_so_far(side, zone, other)
      - if fits_inside(census.pieces, side.other(), other, [zone]) {
        census.table_of(side.other()).people[other]
      } else {
        0
      }

  homes_meet(census, side.other())
  prove census.table_of(side.other()).people[other]
    == living_in(census.residents, side.other(), other)
}

proof fn all_taken(census: Census, side: Side, zone: Zone) {
  claim census.left_so_far(side, zone, census.table_of(side.other()).people.size)
    == census.left_in(side, [zone])
}

proof fn still_increasing(zones: [Zone], dropped: Zone) {
  claim if is_increasing(zones) { is_increasing(zones.filter(zone => zone != dropped)) }
  decreases zones.size

  if zones.size > 0 { still_increasing(zones[..zones.size - 1], dropped) }
}
