// Why the findings leave nobody out. A subtraction that exposes people is a small cut, and each
// share either is flagged or leaves no such cut.
part of census

proof fn homes_meet(census: Census, side: Side) {
  claim every row in census.residents {
    meets(census.pieces, side, row.home(side), row.home(side.other()))
  }
}

// Whether a zone is on the first set's side of a subtraction, which is where its people lead from.
spec fn is_upstream(zone_side: Side, zone: Int, side: Side, outer: [Zone], inner: [Zone]) -> Bool {
  opaque
  named = if zone_side == side { outer } else { inner }
  named.any(other => other == zone) == (side is :first)
}

spec fn Census.region_of(self, side: Side, outer: [Zone], inner: [Zone]) -> Region {
  opaque
  offset = @first.people.size
  nodes = range_list(0, offset + @second.people.size).filter(node => if node < offset {
    is_upstream(:first, node, side, outer, inner)
  } else {
    is_upstream(:second, node - offset, side, outer, inner)
  })

  Region { nodes }
}

proof fn share_in_region(
  census: Census,
  share: Residents,
  side: Side,
  outer: [Zone],
  inner: [Zone],
) {
  require census.shares.has(share)
  claim census.region_of(side, outer, inner).has(share.first)
    == if side is :first { outer.has(share.first) } else { not inner.has(share.first) }
  claim census.region_of(side, outer, inner).has(census.first.people.size + share.second)
    == if side is :first { inner.has(share.second) } else { not outer.has(share.second) }

  spec offset = census.first.people.size
  prove range_list(0, offset + census.second.people.size)[share.first] == share.first
  prove range_list(0, offset + census.second.people.size)[offset + share.second]
    == offset + share.second
  prove census.region_of(side, outer, inner).has(share.first)
    == is_upstream(:first, share.first, side, outer, inner)
  prove census.region_of(side, outer, inner).has(offset + share.second)
    == is_upstream(:second, share.second, side, outer, inner)
}

proof fn exposed_share_is_not_safe(
  census: Census,
  edges: [Edge],
  at: Size,
  side: Side,
  outer: [Zone],
  inner: [Zone],
  threshold: Int,
) {
  require census.has_edges(edges), at < edges.size
  require census.exposes(side, outer, inner, threshold),
    census.shares[at].is_left(side, outer, inner)
  claim not is_safe(edges, edges[at], threshold)

  spec region = census.region_of(side, outer, inner)
  prove every id, share in census.shares {
    region.has(edges[id].from)
        == (if side is :first { outer.has(share.first) } else { not inner.has(share.first) })
      and region.has(edges[id].to)
        == (if side is :first { inner.has(share.second) } else { not outer.has(share.second) })
  } by {
    share_in_region(census, share, side, outer, inner)
  }

  shares_leave_as_many(census, side, outer, inner)
  prove outflow(edges, region) == left_over(census.shares, side, outer, inner)
}

proof fn safe_share_is_not_exposed(census: Census, edges: [Edge], at: Size, threshold: Int) {
  require census.has_edges(edges), at < edges.size, is_safe(edges, edges[at], threshold)
  claim not census.exposes_row(census.shares[at], threshold)

  prove every side: Side {
    every outer: List<Zone> {
      every inner: List<Zone> {
        if census.exposes(side, outer, inner, threshold)
            and census.shares[at].is_left(side, outer, inner) {
          not is_safe(edges, edges[at], threshold)
        }
      }
    }
  } by {
    exposed_share_is_not_safe(census, edges, at, side, outer, inner, threshold)
  }
}

spec fn Census.flags_exposed_shares(self, findings: [Subtraction], threshold: Int) -> Bool {
  every share in @shares {
    if @exposes_row(share, threshold) { is_flagged(share, findings) }
  }
}

proof fn share_stands_for_row(
  census: Census,
  findings: [Subtraction],
  row: Residents,
  threshold: Int,
) {
  require census.flags_exposed_shares(findings, threshold), census.residents.has(row)
  claim if census.exposes_row(row, threshold) { is_flagged(row, findings) }
}

proof fn passes_just_if_empty(census: Census, findings: [Subtraction], threshold: Int) {
  require census.flags_exposed_shares(findings, threshold)
  require every found in findings { 0 < found.left < threshold and census.is_real(found) }
  require every found in findings {
    census.is_remainder(found)
      or census.is_whole_zone(found)
      or census.is_remainder_of_people(found)
  }

  claim findings.is_empty() == census.passes(threshold)

  if findings.first() is some(found) {
    prove census.exposes(found.side, found.outer, found.inner, threshold)
  }
}
