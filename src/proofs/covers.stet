// Why checking the covers also checks each zone that holds another.
part of census

// So every zone that holds another is checked by itself.
pub proof fn holder_is_checked(census: Census, side: Side, outer: Zone, inner: Zone) {
  require fits_inside(census.pieces, side.other(), inner, [outer])
  claim census.covering_groups(side).has([outer])

  prove every group: List<Zone> {
    if is_cover(census.pieces, side.other(), inner, group) { group == [outer] }
  } by {
    cover_of_held_zone(census.pieces, side.other(), inner, outer, group)
  }
}

proof fn cover_of_held_zone(pieces: [Piece], side: Side, inner: Zone, outer: Zone, group: [Zone]) {
  require fits_inside(pieces, side, inner, [outer])
  claim if is_cover(pieces, side, inner, group) { group == [outer] }
}
