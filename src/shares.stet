// Subtraction that goes by where people live, and ignores empty land. A share is all the people of
// one piece.
part of census

// The shares in file order, by first zone and then by second. Each keeps the line of one of its
// rows.
fn gathered(rows: [Residents]) -> List<Residents> {
  var shares = List<Residents>(), positions = Map<(Zone, Zone), Size>()
  for row in rows {
    if row.people == 0 { continue }
    if positions.get((row.first, row.second)) is some(at) {
      shares[at].people += row.people
    } else {
      positions[(row.first, row.second)] = shares.size
      shares.push(row)
    }
  }

  shares.sort_by(share => (share.first, share.second))
  shares
}

fn positions_of(side: Side, zone_count: Size, shares: [Residents]) -> List<List<Size>> {
  var positions = List.filled(zone_count, List<Size>())
  for at, share in shares { positions[share.home(side)].push(at) }
  positions
}

// The positions of a group's shares.
fn Census.shares_in(self, side: Side, group: [Zone]) -> List<Size> {
  group.flat_map(zone => @table_of(side).shares[zone])
}

// Takes away from a group of zones each zone of the other side whose people all live in it. Zones
// where nobody lives make no difference, and aren't named.
fn Census.subtract_people(self, side: Side, group: [Zone]) -> Subtraction {
  members = Set.of(group)
  others = @table_of(side.other())
  near = Set.of(@shares_in(side, group).map(at => @shares[at].home(side.other())))
  inner = near.keys()
    .filter(zone => others.shares[zone].all(at => members.has(@shares[at].home(side))))
    .sorted()

  left = @table_of(side).people_in(group) - others.people_in(inner)
  Subtraction { side, outer: group, inner, left }
}

// The positions of the shares that are in a remainder.
pub fn Census.shares_left(self, found: Subtraction) -> List<Size> {
  inner = Set.of(found.inner)
  @shares_in(found.side, found.outer)
    .filter(at => not inner.has(@shares[at].home(found.side.other())))
}

// Whether each share is in any of these remainders.
pub fn Census.shares_held(self, remainders: [Subtraction]) -> List<Bool> {
  var is_held = List.filled(@shares.size, false)
  for found in remainders {
    for at in @shares_left(found) { is_held[at] = true }
  }

  is_held
}

// The zones of both sets are the nodes of one graph, whose edges are the shares. A remainder is
// then a cut that no edge enters. One side of it is a group of the first set with all that's
// subtracted from it, and the other is a group of the second set that leaves the same people.
pub fn Census.node_of(self, side: Side, zone: Zone) -> Node {
  if side is :first { zone } else { @first.people.size + zone }
}

pub fn Census.node_count(self) -> Size { @first.people.size + @second.people.size }

pub fn Census.edges(self) -> List<Edge> {
  @shares.map(share => Edge {
    from: @node_of(:first, share.first),
    to: @node_of(:second, share.second),
    people: share.people,
  })
}

fn Census.remainder_of(self, cut: Cut) -> Subtraction {
  offset = @first.people.size
  if cut.is_upstream {
    @subtract_people(:first, cut.nodes.filter(node => node < offset).sorted())
  } else {
    @subtract_people(:second, cut.nodes.filter_map(node => Zone.of(node - offset)).sorted())
  }
}

// A finding for each share that's in a risky remainder of any group, but in no finding before it.
fn Census.further_findings(self, listed: [Subtraction], threshold: Int) -> List<Subtraction> {
  var is_listed = @shares_held(listed)
  var further = List<Subtraction>(), finder = CutFinder.new(@node_count(), @edges(), threshold)
  for at in 0..@shares.size {
    if is_listed[at] { continue }
    found = @remainder_of(finder.smallest_cut(at) else continue)
    for held in @shares_left(found) { is_listed[held] = true }
    if not (is_listed[at] and is_risky(found.left, threshold)) {
      panic("a share's smallest cut isn't a risky remainder that holds it")
    }

    further.push(found)
  }

  further
}
