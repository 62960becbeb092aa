// The two tables that would be published. The parts say what can be learned by subtracting them.
// Start with census/exposure.stet, where `Census.passes` defines what it means to be safe.
part census/exposure, census/findings, census/remainders, census/shares
part proofs/census, proofs/disclosure, proofs/remainders, proofs/shares

import ./cuts { CutFinder }
import ./fronts { Cut }
import ./grouping
import ./guess { Edge, Region, is_safe, is_small_cut, outflow }
import ./members { Members }
import ./overlay { Piece }
import ./routes { Node }
import ./subdivision { Zone }

pub type Side = first | second

pub fn Side.other(self) -> Side {
  claim result != self

  if self is :first { :second } else { :first }
}

pub fn Side.zone_of(self, piece: Piece) -> Zone? {
  if self is :first { piece.first } else { piece.second }
}

// The people on one line of the counts, and the zone of each set that they count in.
pub data Residents { line: Size, first: Zone, second: Zone, people: Size }

fn Residents.zone_in(self, side: Side) -> Zone {
  if side is :first { @first } else { @second }
}

pub spec fn Residents.home(self, side: Side) -> Zone {
  if side is :first { @first } else { @second }
}

pub spec fn living_in(residents: [Residents], side: Side, zone: Int) -> Int {
  residents.sum(row => if row.home(side) == zone { row.people } else { 0 })
}

// Whether everyone has a zone in this table, and each zone's count is the people who live in it.
pub spec fn is_tally(people: [Size], side: Side, residents: [Residents]) -> Bool {
  opaque
  (every row in residents { row.home(side) < people.size })
    and every zone in 0..people.size { people[zone] == living_in(residents, side, zone) }
}

// Adds up each zone's people.
fn tally(zone_count: Size, side: Side, residents: [Residents]) -> List<Size> {
  claim result.size == zone_count and is_tally(result, side, residents)

  // Nobody is lost, and nobody is counted twice.
  claim result.sum() == residents.sum(row => row.people)

  var totals = List.filled(zone_count, Size(0))
  for row in residents {
    totals[if side is :first { row.first } else { row.second }] += row.people
  }

  totals
}

// Whether everyone's two zones are known to share land.
pub spec fn has_homes(pieces: [Piece], residents: [Residents]) -> Bool {
  opaque
  every row in residents { pieces.has(Piece { first: row.first, second: row.second }) }
}

// Whether a zone of this side shares land with a zone of the other side, or with no zone.
pub spec fn meets(pieces: [Piece], side: Side, zone: Zone, other: Zone?) -> Bool {
  pieces.has(
    if side is :first {
      Piece { first: zone, second: other }
    } else {
      Piece { first: other, second: zone }
    }
  )
}

// Whether a zone of this side has land, and all of it is in a group of the other side's zones.
pub spec fn fits_inside(pieces: [Piece], side: Side, zone: Zone, group: [Zone]) -> Bool {
  (any outer in group { meets(pieces, side, zone, outer) }) and every other: Zone? {
    if meets(pieces, side, zone, other) { other is some(outer) and group.has(outer) }
  }
}

spec fn lists_overlaps(overlaps: [List<Zone?>], side: Side, pieces: [Piece]) -> Bool {
  every zone: Zone {
    every other: Zone? {
      meets(pieces, side, zone, other) == (zone < overlaps.size and overlaps[zone].has(other))
    }
  }
}

pub spec fn is_increasing(zones: [Zone]) -> Bool {
  every at in 1..zones.size { zones[at - 1] < zones[at] }
}

// For each zone of a side, the zones of the other side that it overlaps, and none if it sticks out.
fn overlaps_of(side: Side, zone_count: Size, pieces: [Piece]) -> List<List<Zone?>> {
  claim result.size == zone_count and lists_overlaps(result, side, pieces)

  var overlaps = List.filled(zone_count, List<Zone?>())
  for piece in pieces {
    if side.zone_of(piece) is some(zone) { overlaps[zone].push(side.other().zone_of(piece)) }
  }

  overlaps
}

pub data Table {
  people: List<Size>,
  overlaps: List<List<Zone?>>,
  shares: List<List<Size>>,  // Where each zone's shares are, among those of the census.
}

fn Table.new(side: Side, take people: List<Size>, pieces: [Piece], shares: [Residents]) -> Table {
  overlaps = overlaps_of(side, people.size, pieces)
  positions = positions_of(side, people.size, shares)
  Table { people, overlaps, shares: positions }
}

pub type Census {
  pub readonly pieces: List<Piece>,
  pub readonly residents: ProofOnly<List<Residents>>,  // Who the tables are about.
  pub readonly shares: List<Residents>,  // The same people, in a row for each piece that has any.
  first: Table,
  second: Table,
}
  claim lists_overlaps(@first.overlaps, :first, @pieces)
  claim lists_overlaps(@second.overlaps, :second, @pieces)
  claim @first.overlaps.size == @first.people.size and @second.overlaps.size == @second.people.size
  claim is_tally(@first.people, :first, @residents)
    and is_tally(@second.people, :second, @residents)
  claim has_homes(@pieces, @residents)
  claim is_tally(@first.people, :first, @shares) and is_tally(@second.people, :second, @shares)
  claim has_same_homes(@shares, @residents) and every share in @shares { share.people > 0 }
  claim @first.shares.size == @first.people.size and @second.shares.size == @second.people.size
  claim lists_shares(@first.shares, :first, @shares)
  claim lists_shares(@second.shares, :second, @shares)

pub fn Census.new(
  take pieces: List<Piece>,
  first_zones: Size,
  second_zones: Size,
  residents: [Residents],
) -> Census {
  proved require has_homes(pieces, residents)
  claim result.pieces == old pieces and result.residents == residents
  claim result.table_of(:first).people.size == first_zones
  claim result.table_of(:second).people.size == second_zones
  claim every side: Side {
    result.table_of(side).people.sum() == residents.sum(row => row.people)
  }

  shares = gathered(residents)
  first = Table.new(:first, tally(first_zones, :first, residents), pieces, shares)
  second = Table.new(:second, tally(second_zones, :second, residents), pieces, shares)
  Census { pieces, residents: proof_only(residents), shares, first, second }
}

pub fn Census.table_of(self, side: Side) -> read Table {
  if side is :first { @first } else { @second }
}

pub fn Table.people_in(self, zones: [Zone]) -> Int {
  claim result == published(self, zones)

  zones.sum(zone => Int(@people[zone]))
}

// The `outer` zones of one side, less the `inner` zones of the other, leave `left` people.
pub data Subtraction { side: Side, outer: List<Zone>, inner: List<Zone>, left: Int }

// The zones of the other side that overlap a group of this side's zones.
fn Census.zones_overlapping(self, side: Side, group: [Zone]) -> Set<Zone> {
  claim every other: Zone {
    result.has(other) == any zone in group { meets(@pieces, side, zone, other) }
  }

  var found = Set<Zone>()
  for zone in group {
    spec before = found
    overlaps = @table_of(side).overlaps[zone]
    for at, overlap in overlaps {
      invariant every other: Zone {
        found.has(other) == (before.has(other) or overlaps[..at].has(other))
      }

      if overlap is some(other) { found.add(other) }
    }
  }

  found
}

fn Census.stays_within(self, side: Side, zone: Zone, group: Members) -> Bool {
  claim result == every other: Zone? {
    if meets(@pieces, side, zone, other) { other is some(outer) and group.has(outer) }
  }

  overlaps = @table_of(side).overlaps[zone]
  overlaps.all(other => other is some(outer) and group.has(outer))
}

pub spec fn published(counts: Table, zones: [Zone]) -> Int {
  zones.sum(zone => counts.people.get(zone) else 0)
}

// Just the zones that fit have been subtracted, each of them once.
pub spec fn Census.is_remainder(self, found: Subtraction) -> Bool {
  is_increasing(found.inner)
    and found.left
      == published(@table_of(found.side), found.outer)
        - published(@table_of(found.side.other()), found.inner)
    and every zone: Zone {
      found.inner.has(zone) == fits_inside(@pieces, found.side.other(), zone, found.outer)
    }
}

// The zones of the other side that are wholly inside a group of this side's zones.
fn Census.zones_inside(self, side: Side, group: [Zone]) -> List<Zone> {
  claim is_increasing(result)
  claim every zone: Zone {
    result.has(zone) == fits_inside(@pieces, side.other(), zone, group)
  }

  members = Members.of(group)
  near = @zones_overlapping(side, group)
  prove every zone: Zone {
    near.has(zone) == any outer in group { meets(@pieces, side.other(), zone, outer) }
  }

  near.keys().filter(zone => @stays_within(side.other(), zone, members)).sorted()
}

// Whether a subtracted zone has land outside the group, where nobody lives.
pub fn Census.ignores_empty_land(self, found: Subtraction) -> Bool {
  members = Members.of(found.outer)
  not found.inner.all(zone => @stays_within(found.side.other(), zone, members))
}

// Takes away from a group of zones each zone of the other side that's wholly inside it.
pub fn Census.subtract(self, side: Side, group: [Zone]) -> Subtraction {
  claim result.side == side and result.outer == group and @is_remainder(result)
  claim if is_increasing(group) { @is_real(result) } by { remainder_is_real(self, result) }
  claim if is_increasing(group) { result.left == @left_in(side, group) }

  inner = @zones_inside(side, group)
  left = @table_of(side).people_in(group) - @table_of(side.other()).people_in(inner)
  Subtraction { side, outer: group, inner, left }
}

// Whether a group is just the zones of the other side that a zone shares land with.
pub spec fn is_cover(pieces: [Piece], side: Side, zone: Zone, group: [Zone]) -> Bool {
  is_increasing(group)
    and every other: Zone { group.has(other) == meets(pieces, side, zone, other) }
}

// The smallest group of the other side's zones that a zone fits inside, unless it sticks out.
fn Census.cover_of(self, side: Side, zone: Zone) -> List<Zone>? {
  claim (result is none) == meets(@pieces, side, zone, none)
  claim if result is some(group) { is_cover(@pieces, side, zone, group) }

  overlaps = @table_of(side).overlaps[zone]
  prove every other: Zone? { meets(@pieces, side, zone, other) == overlaps.has(other) }
  if overlaps.has(none) { return none }
  Set.of(overlaps.filter_map(other => other)).keys().sorted()
}

pub spec fn Census.covers_a_zone(self, side: Side, group: [Zone]) -> Bool {
  opaque
  any zone: Zone {
    not meets(@pieces, side.other(), zone, none) and is_cover(@pieces, side.other(), zone, group)
  }
}

// The groups of this side's zones that are checked first: the cover of each zone of the other side.
pub fn Census.covering_groups(self, side: Side) -> List<List<Zone>> {
  claim every group in result { is_increasing(group) and @covers_a_zone(side, group) }
  claim every zone in 0..@table_of(side.other()).overlaps.size {
    meets(@pieces, side.other(), zone, none)
      or any group in result { is_cover(@pieces, side.other(), zone, group) }
  }

  var groups = Set<List<Zone>>()
  for zone in 0..@table_of(side.other()).overlaps.size {
    invariant every group in groups { is_increasing(group) and @covers_a_zone(side, group) }
    invariant every done in 0..zone {
      meets(@pieces, side.other(), done, none)
        or any group in groups.keys() { is_cover(@pieces, side.other(), done, group) }
    }

    if @cover_of(side.other(), zone) is some(group) { groups.add(group) }
  }

  groups.keys().sorted()
}

// So every zone that holds another is checked by itself.
pub proof fn holder_is_checked(census: Census, side: Side, outer: Zone, inner: Zone) {
  require fits_inside(census.pieces, side.other(), inner, [outer])
  claim census.covering_groups(side).has([outer])

  prove every group: List<Zone> {
    if is_cover(census.pieces, side.other(), inner, group) { group == [outer] }
  } by {
    cover_of_held_zone(census.pieces, side.other(), inner, outer, group)
  }
}

proof fn cover_of_held_zone(pieces: [Piece], side: Side, inner: Zone, outer: Zone, group: [Zone]) {
  require fits_inside(pieces, side, inner, [outer])
  claim if is_cover(pieces, side, inner, group) { group == [outer] }
}

// The same people, each in the group that their zone has joined.
pub spec fn moved(residents: [Residents], first: [Zone], second: [Zone]) -> [Residents] {
  residents.map(row => Residents {
    ..row,
    first: first.get(row.first) else 0,
    second: second.get(row.second) else 0,
  })
}

pub spec fn becomes(piece: Piece, merged: Piece, first: [Zone], second: [Zone]) -> Bool {
  joins(piece.first, merged.first, first) and joins(piece.second, merged.second, second)
}

pub spec fn joins(zone: Zone?, group: Zone?, group_of: [Zone]) -> Bool {
  if zone is some(joining) {
    joining < group_of.size and group == group_of[joining]
  } else {
    group is none
  }
}

fn Table.merged_people(self, group_of: [Zone]) -> List<Size> {
  claim result.size == grouping.group_count(group_of) and adds_up_groups(result, @people, group_of)

  var totals = List.filled(grouping.group_count(group_of), Size(0))
  for zone, people in @people {
    invariant totals.size == grouping.group_count(group_of) and zone <= group_of.size
    invariant every group in 0..totals.size {
      totals[group] == people_of_group(@people, group_of, group, zone)
    }

    totals[group_of[zone]] += people
  }

  totals
}

// The census that would be published for merged zones, given the group of each zone of each set.
pub fn Census.merged(self, first: [Zone], second: [Zone]) -> Census {
  // The same people are counted, so by the claims of Census each group has all of its zones'
  // people.
  claim result.residents == moved(@residents, first, second)
  claim every side: Side {
    result.table_of(side).people.sum() == @table_of(side).people.sum()
  } by {
    tally_is_total(@table_of(side).people, side, @residents)
    tally_is_total(result.table_of(side).people, side, result.residents)
  }

  // Each zone has a group, and each group has a count.
  claim @table_of(:first).people.size <= first.size
    and @table_of(:second).people.size <= second.size
  claim result.table_of(:first).people.size == grouping.group_count(first)
  claim result.table_of(:second).people.size == grouping.group_count(second)

  // Two groups overlap just if some of their zones do, and a group sticks out just if a zone does.
  claim every piece in @pieces {
    any merged in result.pieces { becomes(piece, merged, first, second) }
  }

  claim every merged in result.pieces {
    any piece in @pieces { becomes(piece, merged, first, second) }
  }

  pieces = Set.of(@pieces.map(piece => Piece {
    first: piece.first.map(zone => first[zone]),
    second: piece.second.map(zone => second[zone]),
  })).keys()

  shares = gathered(@shares.map(share => {
    Residents { ..share, first: first[share.first], second: second[share.second] }
  }))

  first_table = Table.new(:first, @first.merged_people(first), pieces, shares)
  second_table = Table.new(:second, @second.merged_people(second), pieces, shares)
  proof tally_of_groups(@first.people, first_table.people, :first, @residents, first, second)
  proof tally_of_groups(@second.people, second_table.people, :second, @residents, first, second)
  proof tally_of_groups(@first.people, first_table.people, :first, @shares, first, second)
  proof tally_of_groups(@second.people, second_table.people, :second, @shares, first, second)
  proof still_same_homes(shares, @shares, @residents, first, second)
  Census {
    pieces,
    residents: proof_only(moved(@residents, first, second)),
    shares,
    first: first_table,
    second: second_table,
  }
}
