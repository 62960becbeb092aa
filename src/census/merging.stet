// The census of the same people, once their zones are merged.
part of census

// The same people, each in the group that their zone has joined.
pub spec fn moved(residents: [Residents], first: [Zone], second: [Zone]) -> [Residents] {
  residents.map(row => Residents {
    ..row,
    first: first.get(row.first) else 0,
    second: second.get(row.second) else 0,
  })
}

pub spec fn becomes(piece: Piece, merged: Piece, first: [Zone], second: [Zone]) -> Bool {
  joins(piece.first, merged.first, first) and joins(piece.second, merged.second, second)
}

pub spec fn joins(zone: Zone?, group: Zone?, group_of: [Zone]) -> Bool {
  if zone is some(joining) {
    joining < group_of.size and group == group_of[joining]
  } else {
    group is none
  }
}

fn Table.merged_people(self, group_of: [Zone]) -> List<Size> {
  claim result.size == grouping.group_count(group_of) and adds_up_groups(result, @people, group_of)

  var totals = List.filled(grouping.group_count(group_of), Size(0))
  for zone, people in @people {
    invariant totals.size == grouping.group_count(group_of) and zone <= group_of.size
    invariant every group in 0..totals.size {
      totals[group] == people_of_group(@people, group_of, group, zone)
    }

    totals[group_of[zone]] += people
  }

  totals
}

// The census that would be published for merged zones, given the group of each zone of each set.
pub fn Census.merged(self, first: [Zone], second: [Zone]) -> Census {
  // The same people are counted, so by the claims of Census each group has all of its zones'
  // people.
  claim result.residents == moved(@residents, first, second)
  claim every side: Side {
    result.table_of(side).people.sum() == @table_of(side).people.sum()
  } by {
    tally_is_total(@table_of(side).people, side, @residents)
    tally_is_total(result.table_of(side).people, side, result.residents)
  }

  // Each zone has a group, and each group has a count.
  claim @table_of(:first).people.size <= first.size
    and @table_of(:second).people.size <= second.size
  claim result.table_of(:first).people.size == grouping.group_count(first)
  claim result.table_of(:second).people.size == grouping.group_count(second)

  // Two groups overlap just if some of their zones do, and a group sticks out just if a zone does.
  claim every piece in @pieces {
    any merged in result.pieces { becomes(piece, merged, first, second) }
  }

  claim every merged in result.pieces {
    any piece in @pieces { becomes(piece, merged, first, second) }
  }

  pieces = Set.of(@pieces.map(piece => Piece {
    first: piece.first.map(zone => first[zone]),
    second: piece.second.map(zone => second[zone]),
  })).keys()

  shares = gathered(@shares.map(share => {
    Residents { ..share, first: first[share.first], second: second[share.second] }
  }))

  first_table = Table.new(:first, @first.merged_people(first), pieces, shares)
  second_table = Table.new(:second, @second.merged_people(second), pieces, shares)
  proof tally_of_groups(@first.people, first_table.people, :first, @residents, first, second)
  proof tally_of_groups(@second.people, second_table.people, :second, @residents, first, second)
  proof tally_of_groups(@first.people, first_table.people, :first, @shares, first, second)
  proof tally_of_groups(@second.people, second_table.people, :second, @shares, first, second)
  proof still_same_homes(shares, @shares, @residents, first, second)
  Census {
    pieces,
    residents: proof_only(moved(@residents, first, second)),
    shares,
    first: first_table,
    second: second_table,
  }
}
