// Counts the people that a subtraction leaves, without listing what's subtracted. One zone may hold
// most of the map and be in thousands of groups, so it's gone through just once.
part of census

// The people who live in a group, but not in any zone of the other side that fits inside it.
pub spec fn Census.left_in(self, side: Side, group: [Zone]) -> Int {
  opaque
  @residents.sum(row => {
    is_left = group.has(row.home(side))
      and not fits_inside(@pieces, side.other(), row.home(side.other()), group)
    if is_left { row.people } else { 0 }
  })
}

// The zones of the other side that fit inside a group only with the help of those added to it.
fn Census.newly_inside(self, side: Side, group: [Zone], added: [Zone]) -> List<Zone> {
  claim is_increasing(result) and lists_newly_inside(@pieces, side, group, added, result)

  grown = Members.of(group + added)
  near = @zones_overlapping(side, added)
  prove every zone: Zone { grown.has(zone) == (group.has(zone) or added.has(zone)) }
  near.keys().filter(other => @stays_within(side.other(), other, grown)).sorted()
}

// How many more people are left in a group, once zones that it doesn't have are added to it.
fn Census.gain(self, side: Side, group: [Zone], added: [Zone]) -> Int {
  claim if is_increasing(added) and every zone in added { not group.has(zone) } {
    result == @left_in(side, group + added) - @left_in(side, group)
  } by {
    left_in_grown(self, side, group, added, @newly_inside(side, group, added))
  }

  inner = @newly_inside(side, group, added)
  @table_of(side).people_in(added) - @table_of(side.other()).people_in(inner)
}

// The remainders of one side's groups.
type Remainders {
  census: read Census,
  side: Side,
  alone: List<Int>,  // What's left in each zone, less those that fit inside it alone.
}
  claim every zone, left in @alone { left == @census.left_in(@side, [zone]) }

// The zone of the other side that holds all of this one.
fn Census.holder_of(self, side: Side, zone: Zone) -> Zone? {
  claim every outer: Zone {
    (result == outer) == fits_inside(@pieces, side, zone, [outer])
  }

  overlaps = @table_of(side).overlaps[zone]
  first = try overlaps.first()
  if overlaps.all(other => other == first) { first } else { none }
}

fn Remainders.new(census: Census, side: Side) -> Remainders {
  claim identical(result.census, census) and result.side == side

  var alone = census.table_of(side).people.map(people => Int(people))
  for other, people in census.table_of(side.other()).people {
    invariant every zone in 0..alone.size { alone[zone] == census.left_so_far(side, zone, other) }

    prove every zone in 0..alone.size {
      census.left_so_far(side, zone, other + 1)
        == census.left_so_far(side, zone, other)
          - if fits_inside(census.pieces, side.other(), other, [zone]) { people } else { 0 }
    } by {
      one_more_taken(census, side, zone, other)
    }

    if census.holder_of(side.other(), other) is some(zone) { alone[zone] -= people }
  }

  prove every zone, left in alone { left == census.left_in(side, [zone]) } by {
    all_taken(census, side, zone)
  }

  Remainders { census, side, alone }
}

// It starts from the zone that overlaps the most others, and so never has to look at those.
fn Remainders.left_in(self, group: [Zone]) -> Int {
  claim if is_increasing(group) { result == @census.left_in(@side, group) }

  overlaps = @census.table_of(@side).overlaps
  largest = group.max_by(zone => overlaps[zone].size) else return 0
  start = [largest]
  rest = group.filter(zone => zone != largest)
  proof still_increasing(group, largest)
  proof left_in_same_zones(@census, @side, start + rest, group)
  @alone[largest] + @census.gain(@side, start, rest)
}
