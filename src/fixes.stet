// Proposes merges that would help with one finding. Nothing here has to be right for the result to
// be safe, since the planner checks the merged zones afresh.
import ./census { Census, Remainders, Side, Subtraction, is_risky }
import ./subdivision { Zone }

// Zones of one set to merge, each a neighbor of the next.
pub data Fix { side: Side, chain: List<Zone> }

// Zones of one set, and the people who are left in them once all that fits is subtracted.
data Region { zones: Set<Zone>, left: Int, overlap_count: Int }

pub type Proposer {
  pub readonly census: read Census,
  pub readonly threshold: Int,
  first_neighbors: List<List<Zone>>,
  second_neighbors: List<List<Zone>>,
  first_remainders: Remainders,
  second_remainders: Remainders,
  covers: Map<(Side, Zone), Region?> = Map(),  // Those that have been worked out so far.
}

// A set that mustn't change has no neighbors here.
pub fn Proposer.new(
  census: Census,
  threshold: Int,
  take first_neighbors: List<List<Zone>>,
  take second_neighbors: List<List<Zone>>,
) -> Proposer {
  Proposer {
    census,
    threshold,
    first_neighbors,
    second_neighbors,
    first_remainders: Remainders.new(census, :first),
    second_remainders: Remainders.new(census, :second),
  }
}

fn Proposer.neighbors(self, side: Side, zone: Zone) -> [Zone] {
  if side is :first { @first_neighbors[zone] } else { @second_neighbors[zone] }
}

fn Proposer.people(self, side: Side, zone: Zone) -> Int { @census.table_of(side).people[zone] }

// A fix joins two of these if it can. Merging with empty land may stop a zone from fitting, but the
// same counts would be published, and subtracting them would give the same people.
fn Proposer.populated(self, side: Side, zones: [Zone]) -> List<Zone> {
  zones.filter(zone => @people(side, zone) > 0)
}

// Merges of two zones that clear the finding. If there are none, others that change its count.
pub fn Proposer.fixes_for(edit self, finding: Subtraction) -> List<Fix> {
  if finding.inner.is_empty() { return @small_zone_fixes(finding.side, finding.outer[0]) }

  pairs = @outer_pairs(finding) + @inner_pairs(finding)
  if not pairs.is_empty() { return pairs }
  starts = @populated(finding.side, finding.outer)
  chains = listed(@outer_chain(finding, starts)) + listed(@inner_chain(finding))
  if not chains.is_empty() { return chains }

  // Gaps in the map may leave no way on but to merge with empty land.
  last_resorts = listed(@outer_chain(finding, finding.outer)) + listed(@chain_out_of(finding))
  if not last_resorts.is_empty() { return last_resorts }

  // Neither set can change the count alone. But a merge further away may split some people between
  // the land that the outer zones can reach and the rest, and give the next round a goal.
  within_reach = @census.subtract(finding.side, @reachable(finding.side, finding.outer))
  listed(@inner_chain(within_reach) else @chain_out_of(within_reach))
}

fn listed(take fix: Fix?) -> List<Fix> {
  if fix is some(found) { [found] } else { [] }
}

// The order is fixed, so that two findings that propose the same merge are seen to agree.
fn pair(side: Side, a: Zone, b: Zone) -> Fix { Fix { side, chain: [min(a, b), max(a, b)] } }

fn Proposer.small_zone_fixes(self, side: Side, zone: Zone) -> List<Fix> {
  populated = @populated(side, @neighbors(side, zone))
  if populated.is_empty() {
    return listed(@shortest_chain(side, [zone], other => @people(side, other) > 0))
  }

  enough = populated.filter(neighbor => @people(side, zone) + @people(side, neighbor) >= @threshold)
  (if enough.is_empty() { populated } else { enough }).map(neighbor => pair(side, zone, neighbor))
}

fn Proposer.region(self, side: Side, zones: [Zone]) -> Region {
  remainders = if side is :first { @first_remainders } else { @second_remainders }
  Region {
    zones: Set.of(zones),
    left: remainders.left_in(zones),
    overlap_count: zones.sum(zone => Int(@census.table_of(side).overlaps[zone].size)),
  }
}

// Whether two regions would leave a safe remainder as one. Only the smaller is gone through, since
// the other may be most of the map, and lie beside every finding.
fn Proposer.is_safe_together(self, side: Side, a: Region, b: Region) -> Bool {
  larger = if a.overlap_count < b.overlap_count { b } else { a }
  smaller = if a.overlap_count < b.overlap_count { a } else { b }
  added = smaller.zones.keys().filter(zone => not larger.zones.has(zone))
  not is_risky(larger.left + @census.gain(side, larger.zones, added), @threshold)
}

// An outer zone takes in a neighbor, so that the sliver closes or more people are left in it.
fn Proposer.outer_pairs(self, finding: Subtraction) -> List<Fix> {
  side = finding.side
  outer = @region(side, finding.outer)
  var fixes = List<Fix>()
  for zone in @populated(side, finding.outer) {
    for neighbor in @populated(side, @neighbors(side, zone)) {
      if outer.zones.has(neighbor) { continue }
      if @is_safe_together(side, outer, @region(side, [neighbor])) {
        fixes.push(pair(side, zone, neighbor))
      }
    }
  }

  fixes
}

// An inner zone joins one that doesn't fit, so that its people are no longer subtracted. That's no
// use if it leaves as few people in the larger group that covers them both.
fn Proposer.inner_pairs(edit self, finding: Subtraction) -> List<Fix> {
  side = finding.side.other()
  outer = @region(finding.side, finding.outer)
  inner = Set.of(finding.inner)
  var fixes = List<Fix>()
  for zone in @populated(side, finding.inner) {
    if is_risky(finding.left + @people(side, zone), @threshold) { continue }
    for neighbor in @populated(side, @neighbors(side, zone)) {
      if not inner.has(neighbor) and @is_safe_with_cover(outer, side, neighbor) {
        fixes.push(pair(side, zone, neighbor))
      }
    }
  }

  fixes
}

// Whether a region of the other set would be safe if it grew to cover a zone, or never can cover
// it.
fn Proposer.is_safe_with_cover(edit self, outer: Region, side: Side, zone: Zone) -> Bool {
  if not @covers.has((side, zone)) {
    @covers[(side, zone)] = @census.cover_of(side, zone).map(zones => @region(side.other(), zones))
  }

  cover = @covers[(side, zone)] else return true
  @is_safe_together(side.other(), outer, cover)
}

// The zones of the other set that a finding's people may belong to.
fn Proposer.straddling(self, finding: Subtraction) -> Set<Zone> {
  @census.zones_overlapping(finding.side, finding.outer)
    .difference(Set.of(finding.inner))
    .filter(other => @people(finding.side.other(), other) > 0)
}

// A chain heads for people, since one that stops in empty land only moves the sliver's edge.
fn Proposer.outer_chain(self, finding: Subtraction, starts: [Zone]) -> Fix? {
  side = finding.side
  overlaps = @census.table_of(side).overlaps
  straddling = @straddling(finding)
  @shortest_chain(side, starts, zone => {
    @people(side, zone) > 0
      and overlaps[zone].any(overlap => overlap is some(other) and straddling.has(other))
  })
    else @shortest_chain(
      side,
      starts,
      zone => @people(side, zone) > 0 and @splits_people(side, zone),
    )
}

// Whether a zone holds only a part of some populated zone of the other set. Taking in any other
// zone adds to a remainder just as many people as are then subtracted from it.
fn Proposer.splits_people(self, side: Side, zone: Zone) -> Bool {
  others = @census.table_of(side.other())
  @census.table_of(side).overlaps[zone].any(overlap => {
    overlap is some(other) and others.people[other] > 0 and others.overlaps[other].size > 1
  })
}

fn Proposer.inner_chain(self, finding: Subtraction) -> Fix? {
  side = finding.side.other()
  inner = Set.of(finding.inner)
  straddling = @straddling(finding)
  starts = @populated(side, finding.inner)
  @shortest_chain(side, starts, zone => straddling.has(zone))
    else @shortest_chain(side, starts, zone => not inner.has(zone) and @people(side, zone) > 0)
}

// Joins the inner zones' people to any zone that doesn't fit, even an empty one.
fn Proposer.chain_out_of(self, finding: Subtraction) -> Fix? {
  side = finding.side.other()
  inner = Set.of(finding.inner)
  @shortest_chain(side, @populated(side, finding.inner), zone => not inner.has(zone))
}

// A search ends because no zone waits in it twice. A Size has room for them all.
spec fn steps_left(reached: Int, waiting: Int) -> Int { (1 << 56) - reached + waiting }

fn Proposer.reachable(self, side: Side, starts: [Zone]) -> List<Zone> {
  var reached = Set.of(starts), waiting = copy starts
  while waiting.pop() is some(zone) {
    decreases steps_left(reached.size, waiting.size)

    spec before = steps_left(reached.size, waiting.size)
    for neighbor in @neighbors(side, zone) {
      invariant steps_left(reached.size, waiting.size) == before

      if reached.add(neighbor) { waiting.push(neighbor) }
    }
  }

  reached.keys()
}

// The fewest zones that lead from one of `starts` to a goal that isn't among them.
fn Proposer.shortest_chain(self, side: Side, starts: [Zone], is_goal: fn(Zone) -> Bool) -> Fix? {
  var came_from = Map<Zone, Zone?>(), waiting = Deque<Zone>()
  for start in starts {
    came_from[start] = none
    waiting.push_back(start)
  }

  while waiting.pop_front() is some(zone) {
    decreases steps_left(came_from.size, waiting.size)

    spec before = steps_left(came_from.size, waiting.size)
    for neighbor in @neighbors(side, zone) {
      invariant steps_left(came_from.size, waiting.size) == before

      if came_from.has(neighbor) { continue }
      came_from[neighbor] = zone
      if is_goal(neighbor) { return Fix { side, chain: trace_back(came_from, neighbor) } }
      waiting.push_back(neighbor)
    }
  }

  none
}

fn trace_back(take came_from: Map<Zone, Zone?>, end: Zone) -> List<Zone> {
  var chain: List<Zone> = [end], zone = end
  while came_from.swap_remove(zone) is some(some(previous)) {
    decreases came_from.size

    chain.push(previous)
    zone = previous
  }

  if zone < end { chain.reverse() }
  chain
}
