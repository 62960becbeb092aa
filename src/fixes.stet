// Proposes merges that would help with a small zone. Nothing here has to be right for the result to
// be safe, since the planner checks the merged zones afresh.
import ./census { Census, Side }
import ./routes { steps_left }
import ./subdivision { Zone }

// Two neighbors in one set.
pub data Border { side: Side, low: Zone, high: Zone }

// The order is fixed, so that two findings that propose the same merge are seen to agree.
pub fn Border.new(side: Side, a: Zone, b: Zone) -> Border {
  Border { side, low: min(a, b), high: max(a, b) }
}

// Borders to erase. Each zone that they make has at least two parts with people. Merging with empty
// land alone would publish the same counts, and subtracting them would give the same people.
pub data Fix { borders: List<Border> }

// Merges zones of one set, each a neighbor of the next.
pub fn Fix.chain(side: Side, zones: [Zone]) -> Fix {
  Fix { borders: List.filled_by(zones.size - 1, at => Border(side, zones[at], zones[at + 1])) }
}

pub fn Fix.zones(self) -> List<(Side, Zone)> {
  var zones = @borders.flat_map(border => [(border.side, border.low), (border.side, border.high)])
  zones.sort_by(((side, zone)) => (Int(side), zone))
  zones.dedup()
  zones
}

pub fn Fix.people(self, counted: Census) -> Int {
  @zones().sum(((side, zone)) => Int(counted.table_of(side).people[zone]))
}

// A set that mustn't change has no neighbors here.
pub data Proposer {
  census: read Census,
  threshold: Int,
  first_neighbors: List<List<Zone>>,
  second_neighbors: List<List<Zone>>,
}

pub fn Proposer.neighbors(self, side: Side, zone: Zone) -> [Zone] {
  if side is :first { @first_neighbors[zone] } else { @second_neighbors[zone] }
}

fn Proposer.people(self, side: Side, zone: Zone) -> Int { @census.table_of(side).people[zone] }

pub fn Proposer.small_zone_fixes(self, side: Side, zone: Zone) -> List<Fix> {
  populated = @neighbors(side, zone).filter(neighbor => @people(side, neighbor) > 0)
  if populated.is_empty() { return [@chain_to_people(side, zone) else return []] }

  enough = populated.filter(neighbor => @people(side, zone) + @people(side, neighbor) >= @threshold)
  (if enough.is_empty() { populated } else { enough }).map(neighbor => Fix.chain(side, [
    zone,
    neighbor,
  ]))
}

// The fewest zones that lead from one to another that has people.
fn Proposer.chain_to_people(self, side: Side, start: Zone) -> Fix? {
  var came_from = Map<Zone, Zone?>(), waiting = Deque<Zone>()
  came_from[start] = none
  waiting.push_back(start)
  while waiting.pop_front() is some(zone) {
    decreases steps_left(came_from.size, waiting.size)

    spec before = steps_left(came_from.size, waiting.size)
    for neighbor in @neighbors(side, zone) {
      invariant steps_left(came_from.size, waiting.size) == before

      if came_from.has(neighbor) { continue }
      came_from[neighbor] = zone
      if @people(side, neighbor) > 0 { return Fix.chain(side, trace_back(came_from, neighbor)) }
      waiting.push_back(neighbor)
    }
  }

  none
}

fn trace_back(take came_from: Map<Zone, Zone?>, end: Zone) -> List<Zone> {
  var chain: List<Zone> = [end], zone = end
  while came_from.swap_remove(zone) is some(some(previous)) {
    decreases came_from.size

    chain.push(previous)
    zone = previous
  }

  if zone < end { chain.reverse() }
  chain
}
