// The two tables that would be published. The parts say what can be learned by subtracting them.
// Start with census/exposure.stet, where `Census.passes` defines what it means to be safe.
part census/covers
part census/exposure
part census/findings
part census/merging
part census/remainders
part census/shares
part proofs/census, proofs/covers, proofs/disclosure, proofs/remainders, proofs/shares

import ./cuts { CutFinder }
import ./fronts { Cut }
import ./grouping
import ./guess { Edge, Region, is_safe, is_small_cut, outflow }
import ./members { Members }
import ./overlay { Piece }
import ./routes { Node }
import ./subdivision { Zone }

pub type Side = first | second

pub fn Side.other(self) -> Side {
  claim result != self

  if self is :first { :second } else { :first }
}

pub fn Side.zone_of(self, piece: Piece) -> Zone? {
  if self is :first { piece.first } else { piece.second }
}

// The people on one line of the counts, and the zone of each set that they count in.
pub data Residents { line: Size, first: Zone, second: Zone, people: Size }

fn Residents.zone_in(self, side: Side) -> Zone {
  if side is :first { @first } else { @second }
}

pub spec fn Residents.home(self, side: Side) -> Zone {
  if side is :first { @first } else { @second }
}

pub spec fn living_in(residents: [Residents], side: Side, zone: Int) -> Int {
  residents.sum(row => if row.home(side) == zone { row.people } else { 0 })
}

// Whether everyone has a zone in this table, and each zone's count is the people who live in it.
pub spec fn is_tally(people: [Size], side: Side, residents: [Residents]) -> Bool {
  opaque
  (every row in residents { row.home(side) < people.size })
    and every zone in 0..people.size { people[zone] == living_in(residents, side, zone) }
}

// Adds up each zone's people.
fn tally(zone_count: Size, side: Side, residents: [Residents]) -> List<Size> {
  claim result.size == zone_count and is_tally(result, side, residents)

  // Nobody is lost, and nobody is counted twice.
  claim result.sum() == residents.sum(row => row.people)

  var totals = List.filled(zone_count, Size(0))
  for row in residents {
    totals[if side is :first { row.first } else { row.second }] += row.people
  }

  totals
}

// Whether everyone's two zones are known to share land.
pub spec fn has_homes(pieces: [Piece], residents: [Residents]) -> Bool {
  opaque
  every row in residents { pieces.has(Piece { first: row.first, second: row.second }) }
}

// Whether a zone of this side shares land with a zone of the other side, or with no zone.
pub spec fn meets(pieces: [Piece], side: Side, zone: Zone, other: Zone?) -> Bool {
  pieces.has(
    if side is :first {
      Piece { first: zone, second: other }
    } else {
      Piece { first: other, second: zone }
    }
  )
}

spec fn lists_overlaps(overlaps: [List<Zone?>], side: Side, pieces: [Piece]) -> Bool {
  every zone: Zone {
    every other: Zone? {
      meets(pieces, side, zone, other) == (zone < overlaps.size and overlaps[zone].has(other))
    }
  }
}

pub spec fn is_increasing(zones: [Zone]) -> Bool {
  every at in 1..zones.size { zones[at - 1] < zones[at] }
}

// For each zone of a side, the zones of the other side that it overlaps, and none if it sticks out.
fn overlaps_of(side: Side, zone_count: Size, pieces: [Piece]) -> List<List<Zone?>> {
  claim result.size == zone_count and lists_overlaps(result, side, pieces)

  var overlaps = List.filled(zone_count, List<Zone?>())
  for piece in pieces {
    if side.zone_of(piece) is some(zone) { overlaps[zone].push(side.other().zone_of(piece)) }
  }

  overlaps
}

pub data Table {
  people: List<Size>,
  overlaps: List<List<Zone?>>,
  shares: List<List<Size>>,  // Where each zone's shares are, among those of the census.
}

fn Table.new(side: Side, take people: List<Size>, pieces: [Piece], shares: [Residents]) -> Table {
  overlaps = overlaps_of(side, people.size, pieces)
  positions = positions_of(side, people.size, shares)
  Table { people, overlaps, shares: positions }
}

pub type Census {
  pub readonly pieces: List<Piece>,
  pub readonly residents: ProofOnly<List<Residents>>,  // Who the tables are about.
  pub readonly shares: List<Residents>,  // The same people, in a row for each piece that has any.
  first: Table,
  second: Table,
}
  claim lists_overlaps(@first.overlaps, :first, @pieces)
  claim lists_overlaps(@second.overlaps, :second, @pieces)
  claim @first.overlaps.size == @first.people.size and @second.overlaps.size == @second.people.size
  claim is_tally(@first.people, :first, @residents)
    and is_tally(@second.people, :second, @residents)
  claim has_homes(@pieces, @residents)
  claim is_tally(@first.people, :first, @shares) and is_tally(@second.people, :second, @shares)
  claim has_same_homes(@shares, @residents) and every share in @shares { share.people > 0 }
  claim @first.shares.size == @first.people.size and @second.shares.size == @second.people.size
  claim lists_shares(@first.shares, :first, @shares)
  claim lists_shares(@second.shares, :second, @shares)

pub fn Census.new(
  take pieces: List<Piece>,
  first_zones: Size,
  second_zones: Size,
  residents: [Residents],
) -> Census {
  proved require has_homes(pieces, residents)
  claim result.pieces == old pieces and result.residents == residents
  claim result.table_of(:first).people.size == first_zones
  claim result.table_of(:second).people.size == second_zones
  claim every side: Side {
    result.table_of(side).people.sum() == residents.sum(row => row.people)
  }

  shares = gathered(residents)
  first = Table.new(:first, tally(first_zones, :first, residents), pieces, shares)
  second = Table.new(:second, tally(second_zones, :second, residents), pieces, shares)
  Census { pieces, residents: proof_only(residents), shares, first, second }
}

pub fn Census.table_of(self, side: Side) -> read Table {
  if side is :first { @first } else { @second }
}

pub fn Table.people_in(self, zones: [Zone]) -> Int {
  claim result == published(self, zones)

  zones.sum(zone => Int(@people[zone]))
}

// The `outer` zones of one side, less the `inner` zones of the other, leave `left` people.
pub data Subtraction { side: Side, outer: List<Zone>, inner: List<Zone>, left: Int }

pub spec fn published(counts: Table, zones: [Zone]) -> Int {
  zones.sum(zone => counts.people.get(zone) else 0)
}
