// Why the checks that are made also cover the subtractions that aren't. Whoever is left over is
// either in a checked remainder, or in a zone that's left over whole. Both have enough people.
part of census

proof fn remainder_of_cover(census: Census, side: Side, group: [Zone], zone: Zone) {
  require is_cover(census.pieces, side.other(), zone, group)
  claim census.left_in(side, group) == census.left_around(side.other(), zone)
}

proof fn homes_meet(census: Census, side: Side) {
  claim every row in census.residents {
    meets(census.pieces, side, row.home(side), row.home(side.other()))
  }
}

proof fn passed_zone_is_large(census: Census, threshold: Int, side: Side, row: Residents) {
  require census.passes(threshold), census.residents.has(row), row.people > 0
  claim living_in(census.residents, side, row.home(side)) >= threshold
}

// `held` is an inner zone whose cover holds them all, and `row` is someone who is left over.
proof fn wider_remainder_is_safe(
  census: Census,
  threshold: Int,
  side: Side,
  outer: [Zone],
  inner: [Zone],
  held: Zone,
  row: Residents,
) {
  require census.passes(threshold)
  require fits_inside(census.pieces, side.other(), held, outer)
  require every zone in inner { is_in_cover(census.pieces, side.other(), zone, held) }
  require census.residents.has(row), row.people > 0
  require outer.has(row.home(side)), not inner.has(row.home(side.other()))
  claim left_over(census.residents, side, outer, inner) >= threshold

  spec left = left_over(census.residents, side, outer, inner)
  passed_zone_is_large(census, threshold, side, row)  // So a zone that's left whole is enough.
  prove every other in census.residents {
    if is_in_cover(census.pieces, side.other(), other.home(side.other()), held) {
      meets(census.pieces, side.other(), held, other.home(side))
    }
  }

  if not meets(census.pieces, side.other(), held, row.home(side)) {
    // The row's outer zone is beyond the cover, so all of that zone is left.
    prove living_in(census.residents, side, row.home(side)) <= left
  } else if is_in_cover(census.pieces, side.other(), row.home(side.other()), held) {
    // Its other zone fits but wasn't taken away, so all of that zone is left.
    prove living_in(census.residents, side.other(), row.home(side.other())) <= left
  } else {
    // It's in the cover's remainder, which was checked.
    prove not census.has_risky_cover(side.other(), held, threshold)
    prove row.people <= census.left_around(side.other(), held) <= left
  }
}

proof fn no_small_subtraction(
  census: Census,
  threshold: Int,
  side: Side,
  outer: [Zone],
  inner: [Zone],
) {
  require census.passes(threshold)
  require outer.size == 1 or inner.size <= 1
  require every zone in inner { fits_inside(census.pieces, side.other(), zone, outer) }
  claim not (0 < left_over(census.residents, side, outer, inner) < threshold)

  spec someone = census.residents.first_where(
    row => row.people > 0 and outer.has(row.home(side)) and not inner.has(row.home(side.other()))
  )
  if someone is some(row) {
    if inner.first() is some(held) {
      wider_remainder_is_safe(census, threshold, side, outer, inner, held, row)
    } else {
      passed_zone_is_large(census, threshold, side, row)
    }
  }
}
