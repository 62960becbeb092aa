// The two tables that would be published, and what can be learned by subtracting them.
import ./grouping
import ./overlay { Piece }
import ./subdivision { Zone }

pub type Side = first | second

pub fn Side.other(self) -> Side {
  if self is :first { :second } else { :first }
}

pub fn Side.zone_of(self, piece: Piece) -> Zone? {
  if self is :first { piece.first } else { piece.second }
}

// People who count in one zone of a table.
pub data Residents { zone: Zone, people: Size }

// Adds up each zone's people.
pub fn tally(zone_count: Size, residents: [Residents]) -> List<Size> {
  claim result.size == zone_count
  claim every zone in 0..zone_count {
    result[zone] == residents.sum(group => if group.zone == zone { group.people } else { 0 })
  }

  // Nobody is lost, and nobody is counted twice.
  claim result.sum() == residents.sum(group => group.people)

  var totals = List.filled(zone_count, Size(0))
  for group in residents { totals[group.zone] += group.people }
  totals
}

// For each zone of a side, the zones of the other side that it overlaps, and none if it sticks out.
fn overlaps_of(side: Side, zone_count: Size, pieces: [Piece]) -> List<List<Zone?>> {
  var overlaps = List.filled(zone_count, List<Zone?>())
  for piece in pieces {
    if side.zone_of(piece) is some(zone) { overlaps[zone].push(side.other().zone_of(piece)) }
  }

  overlaps
}

pub data Table { people: List<Size>, overlaps: List<List<Zone?>> }

pub type Census { pub readonly pieces: List<Piece>, first: Table, second: Table }

pub fn Census.new(
  take pieces: List<Piece>,
  take first: List<Size>,
  take second: List<Size>,
) -> Census {
  first_overlaps = overlaps_of(:first, first.size, pieces)
  second_overlaps = overlaps_of(:second, second.size, pieces)
  Census {
    pieces,
    first: Table { people: first, overlaps: first_overlaps },
    second: Table { people: second, overlaps: second_overlaps },
  }
}

pub fn Census.table_of(self, side: Side) -> read Table {
  if side is :first { @first } else { @second }
}

pub fn Table.people_in(self, zones: [Zone]) -> Int { zones.sum(zone => Int(@people[zone])) }

// The `outer` zones of one side, less the `inner` zones of the other, leave `left` people.
pub data Subtraction { side: Side, outer: List<Zone>, inner: List<Zone>, left: Int }

// The zones of the other side that overlap a group of this side's zones.
pub fn Census.zones_overlapping(self, side: Side, group: [Zone]) -> Set<Zone> {
  var found = Set<Zone>()
  for zone in group {
    for overlap in @table_of(side).overlaps[zone] {
      if overlap is some(other) { found.add(other) }
    }
  }

  found
}

// Takes away from a group of zones each zone of the other side that's wholly inside it.
pub fn Census.subtract(self, side: Side, group: [Zone]) -> Subtraction {
  members = Set.of(group)
  others = @table_of(side.other())
  inner = @zones_overlapping(side, group)
    .keys()
    .filter(
      other => others.overlaps[other].all(overlap => overlap is some(zone) and members.has(zone))
    )
    .sorted()
  left = @table_of(side).people_in(group) - others.people_in(inner)
  Subtraction { side, outer: group, inner, left }
}

// For each zone of the other side that this side covers, the smallest group that covers it. So
// every zone that holds another is here as a group of one.
pub fn Census.covering_groups(self, side: Side) -> List<List<Zone>> {
  var groups = Set<List<Zone>>()
  for overlaps in @table_of(side.other()).overlaps {
    if not overlaps.has(none) {
      groups.add(Set.of(overlaps.filter_map(zone => zone)).keys().sorted())
    }
  }

  groups.keys().sorted()
}

pub fn is_risky(people: Int, threshold: Int) -> Bool { 0 < people < threshold }

fn Census.findings_of(self, side: Side, threshold: Int) -> List<Subtraction> {
  var found = List<Subtraction>()
  for group in @covering_groups(side) {
    subtraction = @subtract(side, group)
    if is_risky(subtraction.left, threshold) { found.push(subtraction) }
  }

  for zone, people in @table_of(side).people {
    if is_risky(people, threshold) {
      found.push(Subtraction { side, outer: [zone], inner: [], left: people })
    }
  }

  found
}

// The risky remainders, and the zones that are too small with nothing subtracted.
pub fn Census.findings(self, threshold: Int) -> List<Subtraction> {
  @findings_of(:first, threshold) + @findings_of(:second, threshold)
}

fn Table.merged_people(self, group_of: [Zone]) -> List<Size> {
  residents =
    List.filled_by(@people.size, zone => Residents { zone: group_of[zone], people: @people[zone] })
  tally(grouping.group_count(group_of), residents)
}

// The census that would be published for merged zones, given the group of each zone of each set.
pub fn Census.merged(self, first: [Zone], second: [Zone]) -> Census {
  pieces = Set.of(@pieces.map(piece => Piece {
    first: piece.first.map(zone => first[zone]),
    second: piece.second.map(zone => second[zone]),
  }))

  Census.new(pieces.keys(), @first.merged_people(first), @second.merged_people(second))
}
