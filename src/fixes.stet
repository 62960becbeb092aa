// Proposes merges that would help with a small zone. Nothing here has to be right for the result to
// be safe, since the planner checks the merged zones afresh.
import ./census { Census, Side }
import ./routes
import ./subdivision { Zone }

// Two neighbors in one set.
pub data Border { side: Side, low: Zone, high: Zone }

// The order is fixed, so that two findings that propose the same merge are seen to agree.
pub fn Border.new(side: Side, a: Zone, b: Zone) -> Border {
  Border { side, low: min(a, b), high: max(a, b) }
}

// Borders to erase. Each zone that they make has at least two parts with people. Merging with empty
// land alone would publish the same counts, and subtracting them would give the same people.
pub data Fix { borders: List<Border> }

// Merges zones of one set, each a neighbor of the next.
pub fn Fix.chain(side: Side, zones: [Zone]) -> Fix {
  Fix { borders: List.filled_by(zones.size - 1, at => Border(side, zones[at], zones[at + 1])) }
}

pub fn Fix.zones(self) -> List<(Side, Zone)> {
  var zones = @borders.flat_map(border => [(border.side, border.low), (border.side, border.high)])
  zones.sort_by(((side, zone)) => (Int(side), zone))
  zones.dedup()
  zones
}

pub fn Fix.people(self, counted: Census) -> Int {
  @zones().sum(((side, zone)) => Int(counted.table_of(side).people[zone]))
}

// A set that mustn't change has no neighbors here.
pub data Proposer {
  census: read Census,
  threshold: Int,
  first_neighbors: List<List<Zone>>,
  second_neighbors: List<List<Zone>>,
}

pub fn Proposer.neighbors(self, side: Side) -> [List<Zone>] {
  if side is :first { @first_neighbors } else { @second_neighbors }
}

fn Proposer.people(self, side: Side, zone: Zone) -> Int { @census.table_of(side).people[zone] }

pub fn Proposer.small_zone_fixes(self, side: Side, zone: Zone) -> List<Fix> {
  populated = @neighbors(side)[zone].filter(neighbor => @people(side, neighbor) > 0)
  if populated.is_empty() { return [@chain_to_people(side, zone) else return []] }

  enough = populated.filter(neighbor => @people(side, zone) + @people(side, neighbor) >= @threshold)
  (if enough.is_empty() { populated } else { enough }).map(neighbor => Fix.chain(side, [
    zone,
    neighbor,
  ]))
}

// The fewest zones that lead from one to another that has people.
fn Proposer.chain_to_people(self, side: Side, start: Zone) -> Fix? {
  var chain = try routes.route_to_nearest(@neighbors(side), start, zone => @people(side, zone) > 0)

  // It starts at its lower end, so that the zones at both ends propose the same fix.
  if chain[chain.size - 1] < start { chain.reverse() }
  Fix.chain(side, chain)
}
