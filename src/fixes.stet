// Proposes merges that would help with one finding. Nothing here has to be right for the result to
// be safe, since the planner checks the merged zones afresh.
import ./census { Census, Side, Subtraction, is_risky }
import ./subdivision { Zone }

// Zones of one set to merge, each a neighbor of the next.
pub data Fix { side: Side, chain: List<Zone> }

// A set that mustn't change has no neighbors here.
pub data Proposer {
  census: read Census,
  threshold: Int,
  first_neighbors: List<List<Zone>>,
  second_neighbors: List<List<Zone>>,
}

fn Proposer.neighbors(self, side: Side, zone: Zone) -> [Zone] {
  if side is :first { @first_neighbors[zone] } else { @second_neighbors[zone] }
}

fn Proposer.people(self, side: Side, zone: Zone) -> Int { @census.table_of(side).people[zone] }

// Merges of two zones that clear the finding. If there are none, longer ones that change its count.
pub fn Proposer.fixes_for(self, finding: Subtraction) -> List<Fix> {
  pairs = @outer_pairs(finding) + @inner_pairs(finding)
  if not pairs.is_empty() { return pairs }
  chains = [@outer_chain(finding), @inner_chain(finding)].filter_map(fix => fix)
  if not chains.is_empty() or finding.inner.is_empty() { return chains }

  // Neither set can change the count alone. But a merge further away may split some people between
  // the land that the outer zones can reach and the rest, and give the next round a goal.
  within_reach = @census.subtract(finding.side, @reachable(finding.side, finding.outer))
  if @inner_chain(within_reach) is some(fix) { [fix] } else { [] }
}

// The order is fixed, so that two findings that propose the same merge are seen to agree.
fn pair(side: Side, a: Zone, b: Zone) -> Fix { Fix { side, chain: [min(a, b), max(a, b)] } }

// An outer zone takes in a neighbor, so that the sliver closes or more people are left in it.
fn Proposer.outer_pairs(self, finding: Subtraction) -> List<Fix> {
  side = finding.side
  outer = Set.of(finding.outer)
  var fixes = List<Fix>()
  for zone in finding.outer {
    for neighbor in @neighbors(side, zone) {
      if outer.has(neighbor) { continue }
      left = if finding.inner.is_empty() {
        finding.left + @people(side, neighbor)
      } else {
        @census.subtract(side, finding.outer + [neighbor]).left
      }

      if not is_risky(left, @threshold) { fixes.push(pair(side, zone, neighbor)) }
    }
  }

  fixes
}

// An inner zone joins one that doesn't fit, so that its people are no longer subtracted.
fn Proposer.inner_pairs(self, finding: Subtraction) -> List<Fix> {
  side = finding.side.other()
  inner = Set.of(finding.inner)
  var fixes = List<Fix>()
  for zone in finding.inner {
    if is_risky(finding.left + @people(side, zone), @threshold) { continue }
    for neighbor in @neighbors(side, zone) {
      if not inner.has(neighbor) { fixes.push(pair(side, zone, neighbor)) }
    }
  }

  fixes
}

fn Proposer.outer_chain(self, finding: Subtraction) -> Fix? {
  side = finding.side
  if finding.inner.is_empty() {
    return @shortest_chain(side, finding.outer, zone => @people(side, zone) > 0)
  }

  // It's best to head for the rest of the zones that the people who are left over belong to.
  outer = Set.of(finding.outer)
  straddling = @census.zones_overlapping(side, finding.outer)
    .difference(Set.of(finding.inner))
    .keys()
    .filter(other => @people(side.other(), other) > 0)
  beyond = @census.zones_overlapping(side.other(), straddling).difference(outer)
  if not beyond.is_empty()
      and @shortest_chain(side, finding.outer, zone => beyond.has(zone)) is some(fix) {
    return fix
  }

  @shortest_chain(side, finding.outer, zone => @splits_people(side, zone))
}

// Whether a zone holds only a part of some populated zone of the other set. Taking in any other
// zone adds to a remainder just as many people as are then subtracted from it.
fn Proposer.splits_people(self, side: Side, zone: Zone) -> Bool {
  others = @census.table_of(side.other())
  @census.table_of(side).overlaps[zone].any(overlap => {
    overlap is some(other) and others.people[other] > 0 and others.overlaps[other].size > 1
  })
}

fn Proposer.inner_chain(self, finding: Subtraction) -> Fix? {
  side = finding.side.other()
  inner = Set.of(finding.inner)
  populated = finding.inner.filter(zone => @people(side, zone) > 0)
  @shortest_chain(side, populated, zone => not inner.has(zone))
}

fn Proposer.reachable(self, side: Side, starts: [Zone]) -> List<Zone> {
  var reached = Set.of(starts), waiting = copy starts
  while waiting.pop() is some(zone) {
    for neighbor in @neighbors(side, zone) {
      if reached.add(neighbor) { waiting.push(neighbor) }
    }
  }

  reached.keys()
}

// The fewest zones that lead from one of `starts` to a goal that isn't among them.
fn Proposer.shortest_chain(self, side: Side, starts: [Zone], is_goal: fn(Zone) -> Bool) -> Fix? {
  var came_from = Map<Zone, Zone?>(), waiting = Deque<Zone>()
  for start in starts {
    came_from[start] = none
    waiting.push_back(start)
  }

  while waiting.pop_front() is some(zone) {
    for neighbor in @neighbors(side, zone) {
      if came_from.has(neighbor) { continue }
      came_from[neighbor] = zone
      if is_goal(neighbor) { return Fix { side, chain: trace_back(came_from, neighbor) } }
      waiting.push_back(neighbor)
    }
  }

  none
}

fn trace_back(came_from: Map<Zone, Zone?>, end: Zone) -> List<Zone> {
  var chain: List<Zone> = [end], zone = end
  while came_from.get(zone) is some(some(previous)) {
    chain.push(previous)
    zone = previous
  }

  if zone < end { chain.reverse() }
  chain
}
