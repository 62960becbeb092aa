// Subtraction that goes by where people live, and ignores empty land. A share is all the people of
// one piece.
part of census

spec fn has_people_in(rows: [Residents], first: Zone, second: Zone) -> Bool {
  any row in rows {
    row.people > 0 and row.first == first and row.second == second
  }
}

// Whether the same pieces have people.
spec fn has_same_homes(a: [Residents], b: [Residents]) -> Bool {
  opaque
  (every row in a {
    if row.people > 0 { has_people_in(b, row.first, row.second) }
  })
    and every row in b {
      if row.people > 0 { has_people_in(a, row.first, row.second) }
    }
}

// The shares in file order, by first zone and then by second. Each keeps the line of one of its
// rows.
fn gathered(rows: [Residents]) -> List<Residents> {
  claim has_same_homes(result, rows) and every share in result { share.people > 0 }
  claim every side: Side {
    every zone: Int { living_in(result, side, zone) == living_in(rows, side, zone) }
  }

  var shares = List<Residents>(), positions = Map<(Zone, Zone), Size>()
  for index, row in rows {
    invariant every piece, at in positions {
      at < shares.size and piece == (shares[at].first, shares[at].second)
    }

    invariant every share in shares {
      share.people > 0 and has_people_in(rows, share.first, share.second)
    }

    invariant every side: Side {
      every zone: Int {
        living_in(shares, side, zone) == living_in(rows[..index], side, zone)
      }
    }

    if row.people == 0 { continue }
    if positions.get((row.first, row.second)) is some(at) {
      shares[at].people += row.people
    } else {
      positions[(row.first, row.second)] = shares.size
      shares.push(row)
    }
  }

  shares.sort_by(share => (share.first, share.second))
  shares
}

spec fn lists_shares(positions: [List<Size>], side: Side, shares: [Residents]) -> Bool {
  opaque
  every zone, listed in positions {
    every at: Size {
      listed.has(at) == (at < shares.size and shares[at].home(side) == zone)
    }
  }
}

fn positions_of(side: Side, zone_count: Size, shares: [Residents]) -> List<List<Size>> {
  claim result.size == zone_count and lists_shares(result, side, shares)

  var positions = List.filled(zone_count, List<Size>())
  for at, share in shares { positions[share.zone_in(side)].push(at) }
  positions
}

// The positions of a group's shares.
fn Census.shares_in(self, side: Side, group: [Zone]) -> List<Size> {
  claim every at: Size {
    result.has(at) == (at < @shares.size and group.has(@shares[at].home(side)))
  }

  group.flat_map(zone => @table_of(side).shares[zone])
}

// Whether a zone of this side has people, and they all live in a group of the other side's zones.
pub spec fn lives_in(rows: [Residents], side: Side, zone: Zone, group: [Zone]) -> Bool {
  (any row in rows { row.people > 0 and row.home(side) == zone }) and every row in rows {
    if row.people > 0 and row.home(side) == zone { group.has(row.home(side.other())) }
  }
}

fn Census.lives_only_in(self, side: Side, zone: Zone, group: Members) -> Bool {
  claim result == every share in @shares {
    if share.home(side) == zone { group.has(share.home(side.other())) }
  }

  positions = @table_of(side).shares[zone]
  prove every at, share in @shares { positions.has(at) == (share.home(side) == zone) }
  positions.all(at => group.has(@shares[at].zone_in(side.other())))
}

// The zones of the other side whose people all live in a group of this side's zones.
fn Census.zones_living_in(self, side: Side, group: [Zone]) -> List<Zone> {
  claim is_increasing(result)
  claim every zone: Zone {
    result.has(zone) == lives_in(@residents, side.other(), zone, group)
  } by {
    lives_in_alike(@shares, @residents, side.other(), zone, group)
  }

  members = Members.of(group)
  positions = @shares_in(side, group)
  homes = positions.map(at => @shares[at].zone_in(side.other()))
  near = Members.of(homes)
  prove every at, share in @shares {
    if group.has(share.home(side)) { positions.has(at) and near.has(share.home(side.other())) }
  }

  prove every zone in homes {
    any share in @shares { share.home(side.other()) == zone }
  }

  near.in_order().filter(zone => @lives_only_in(side.other(), zone, members))
}

// Just the zones whose people all live in the group have been subtracted, each of them once.
pub spec fn Census.is_remainder_of_people(self, found: Subtraction) -> Bool {
  opaque
  is_increasing(found.inner)
    and found.left
      == published(@table_of(found.side), found.outer)
        - published(@table_of(found.side.other()), found.inner)
    and every zone: Zone {
      found.inner.has(zone) == lives_in(@residents, found.side.other(), zone, found.outer)
    }
}

// Takes away from a group of zones each zone of the other side whose people all live in it. Zones
// where nobody lives make no difference, and aren't named.
fn Census.subtract_people(self, side: Side, group: [Zone]) -> Subtraction {
  claim result.side == side and result.outer == group and @is_remainder_of_people(result)
  claim if is_increasing(group) { @is_real(result) } by {
    remainder_of_people_is_real(self, result)
  }

  inner = @zones_living_in(side, group)
  left = @table_of(side).people_in(group) - @table_of(side.other()).people_in(inner)
  Subtraction { side, outer: group, inner, left }
}

// The positions of the shares that are in a remainder.
pub fn Census.shares_left(self, found: Subtraction) -> List<Size> {
  claim every at: Size {
    result.has(at)
      == (at < @shares.size and @shares[at].is_left(found.side, found.outer, found.inner))
  }

  inner = Members.of(found.inner)
  @shares_in(found.side, found.outer)
    .filter(at => not inner.has(@shares[at].zone_in(found.side.other())))
}

// Whether each share is in any of these remainders.
pub fn Census.shares_held(self, remainders: [Subtraction]) -> List<Bool> {
  claim result.size == @shares.size
  claim every at, is_held in result {
    if is_held { is_flagged(@shares[at], remainders) }
  }

  var is_held = List.filled(@shares.size, false)
  for found in remainders {
    for at in @shares_left(found) { is_held[at] = true }
  }

  is_held
}

// The zones of both sets are the nodes of one graph, whose edges are the shares. A remainder is
// then a cut that no edge enters. One side of it is a group of the first set with all that's
// subtracted from it, and the other is a group of the second set that leaves the same people.
pub fn Census.node_of(self, side: Side, zone: Zone) -> Node {
  if side is :first { zone } else { @first.people.size + zone }
}

pub fn Census.node_count(self) -> Size { @first.people.size + @second.people.size }

spec fn Census.has_edges(self, edges: [Edge]) -> Bool {
  edges.size == @shares.size and every at, share in @shares {
    edges[at].from == share.first
      and edges[at].to == @first.people.size + share.second
      and edges[at].people == share.people
  }
}

pub fn Census.edges(self) -> List<Edge> {
  claim @has_edges(result)

  @shares.map(share => Edge {
    from: @node_of(:first, share.first),
    to: @node_of(:second, share.second),
    people: share.people,
  })
}

fn Census.remainder_of(self, cut: Cut) -> Subtraction {
  claim @is_remainder_of_people(result) and @is_real(result)

  offset = @first.people.size
  side: Side = if cut.is_upstream { :first } else { :second }
  group = cut.nodes.filter_map(node => {
    if cut.is_upstream {
      if node < offset { node } else { none }
    } else {
      Zone.of(node - offset)
    }
  })

  @subtract_people(side, Members.of(group).in_order())
}

// A finding for each share that's in a risky remainder of any group, but in no finding before it.
fn Census.further_findings(self, listed: [Subtraction], threshold: Int) -> List<Subtraction> {
  claim every found in result {
    0 < found.left < threshold and @is_real(found) and @is_remainder_of_people(found)
  }

  claim every share in @shares {
    if @exposes_row(share, threshold) { is_flagged(share, listed) or is_flagged(share, result) }
  }

  var is_listed = @shares_held(listed)
  var further = List<Subtraction>(), finder = CutFinder.new(@node_count(), @edges(), threshold)
  for at in 0..@shares.size {
    // The finder's cuts are those of this census.
    invariant @has_edges(finder.guess.truth) and finder.guess.threshold == threshold
    invariant is_listed.size == @shares.size and every id, share in @shares {
      if is_listed[id] { is_flagged(share, listed) or is_flagged(share, further) }
    }

    // Each share so far is in a finding, or has been shown to be safe.
    invariant every done in 0..at {
      is_listed[done] or not @exposes_row(@shares[done], threshold)
    }

    if is_listed[at] { continue }
    cut = finder.smallest_cut(at) else {
      proof safe_share_is_not_exposed(self, finder.guess.truth, at, threshold)
      continue
    }

    found = @remainder_of(cut)
    spec before = is_listed
    for held in @shares_left(found) {
      // The prover is slow to see for itself that no share is taken off the list.
      invariant is_listed.size == before.size
        and every id, was in before { is_listed[id] or not was }

      is_listed[held] = true
    }

    if not (is_listed[at] and is_risky(found.left, threshold)) {
      panic("a share's smallest cut isn't a risky remainder that holds it")
    }

    further.push(found)
  }

  further
}
