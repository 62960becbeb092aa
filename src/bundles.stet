// Proposes merges that would help with a remainder. A bundle is zones of both sets that are held
// together by people who aren't flagged, so every remainder lies between whole bundles. A merge
// helps only if it leads from the bundles on one side of those people to the bundles on the other.
import graph { UnionFind }
import ./census { Census, Side, Subtraction }
import ./cuts { CutFinder }
import ./fixes { Border, Fix, Proposer }
import ./guess { Edge }
import ./routes { Node }
import ./subdivision { Zone }

// What a bundle has in common with another.
data Contact {
  borders: List<Border> = [],  // Those that may be erased.

  // Flagged people. It's negative if their zone of the first set is in the other bundle.
  people: Int = 0,
}

pub type Bundles {
  census: read Census,
  threshold: Int,
  bundle_of: List<Node>,
  contacts: List<Map<Node, Contact>>,
}

pub fn Bundles.new(proposer: Proposer, findings: [Subtraction]) -> Bundles {
  counted = proposer.census
  edges = counted.edges()
  is_flagged = counted.shares_held(findings)
  var joined = UnionFind.new()
  for at, edge in edges {
    if not is_flagged[at] { _ = joined.union(edge.from, edge.to) }
  }

  bundle_of = joined.labels(counted.node_count())
  var contacts = List.filled(counted.node_count(), Map<Node, Contact>())
  for edge in edges {
    (from, to) = (bundle_of[edge.from], bundle_of[edge.to])
    if from == to { continue }
    contacts[from].get_or_insert(to, Contact {}).people += edge.people
    contacts[to].get_or_insert(from, Contact {}).people -= edge.people
  }

  for side in Side.all {
    for zone in 0..counted.table_of(side).people.size {
      here = bundle_of[counted.node_of(side, zone)]
      for neighbor in proposer.neighbors(side)[zone] {
        there = bundle_of[counted.node_of(side, neighbor)]
        if here == there { continue }
        contacts[here].get_or_insert(there, Contact {}).borders.push(Border(side, zone, neighbor))
      }
    }
  }

  Bundles { census: counted, threshold: proposer.threshold, bundle_of, contacts }
}

fn Bundles.bundle(self, side: Side, zone: Zone) -> Node { @bundle_of[@census.node_of(side, zone)] }

// Merges of two zones that clear some of a finding's people. If there are none, others that change
// its count. If there are none of those either, no merging would.
pub fn Bundles.fixes_for(self, finding: Subtraction) -> List<Fix> {
  shares = @census.shares_left(finding).map(at => @census.shares[at])
  slivers =
    Set.of(shares.map(share => (@bundle(:first, share.first), @bundle(:second, share.second))))
  var clearing = Set<Border>()
  for (from, to) in slivers { clearing.extend(@borders_clearing(from, to)) }
  if not clearing.is_empty() {
    return clearing.keys()
      .sorted_by(border => (border.side != finding.side, border.low, border.high))
      .map(border => Fix { borders: [border] })
  }

  in_one_set = [finding.side, finding.side.other()].filter_map(side => @way_round(slivers, [side]))
  if not in_one_set.is_empty() { return in_one_set }
  [@way_round(slivers, Side.all) else return []]
}

// Of the other fixes, in their order, each that goes straight across a sliver that would still be
// exposed. One finding may have dozens of slivers, and would otherwise take as many rounds.
pub fn Bundles.still_needed(self, chosen: [Fix], others: [Fix]) -> List<Fix> {
  var edges = List<Edge>(), slivers = Map<(Node, Node), Size>()
  for from, contacts in @contacts {
    for to, contact in contacts {
      if contact.people <= 0 { continue }
      slivers[(min(from, to), max(from, to))] = edges.size
      edges.push(Edge { from, to, people: contact.people })
    }
  }

  for border in chosen.flat_map(fix => fix.borders) {
    (from, to) = (@bundle(border.side, border.low), @bundle(border.side, border.high))
    edges.push(Edge { from, to, people: @threshold })
  }

  var finder = CutFinder.new(@contacts.size, edges, @threshold), needed = List<Fix>()
  for fix in others {
    populated = fix.zones().filter(((side, zone)) => @census.table_of(side).people[zone] > 0)
    [a, b] = populated.map(((side, zone)) => @bundle(side, zone)) else continue
    if slivers.get((min(a, b), max(a, b))) is some(id) and finder.is_exposed(id) {
      finder.close(id)
      needed.push(fix)
    }
  }

  needed
}

// A sliver is cleared if its two bundles are joined, or if one is joined to a third bundle, whose
// own sliver with the other then hides it.
fn Bundles.borders_clearing(self, from: Node, to: Node) -> List<Border> {
  var borders = copy @contacts[from][to].borders
  smaller = if @contacts[from].size < @contacts[to].size { from } else { to }
  for third, _ in @contacts[smaller] {
    for (joining, other) in [(from, to), (to, from)] {
      if @contacts[joining].get(third) is some(contact)
          and @contacts[third].get(other) is some(beside)
          and @hide_each_other(@contacts[joining][other].people, beside.people) {
        borders.extend(contact.borders)
      }
    }
  }

  borders
}

// With slivers both ways between two bundles, neither bundle can be subtracted without the other.
fn Bundles.hide_each_other(self, a: Int, b: Int) -> Bool {
  a.sign() == -b.sign() or (a + b).abs() >= @threshold
}

// Links the two sides of some slivers by merges in these sets, by way of any other bundles. An
// empty zone is a bundle with only borders, so it's merged with the zones before and after it.
fn Bundles.way_round(self, slivers: Set<(Node, Node)>, sides: [Side]) -> Fix? {
  starts = slivers.map(sliver => sliver.0)
  goals = slivers.map(sliver => sliver.1)
  stops = try routes.find_route(@contacts, starts, goals, (here, there, contact) => {
    (contact.people != 0 and not slivers.has((here, there)) and not slivers.has((there, here)))
      or contact.borders.any(border => sides.has(border.side))
  })

  var borders = List<Border>()
  for at in 1..stops.size {
    contact = @contacts[stops[at - 1]][stops[at]]
    if contact.people != 0 { continue }
    choices = contact.borders.filter(border => sides.has(border.side))
    smallest = choices.min_by(border => Fix { borders: [border] }.people(@census))
    borders.push(smallest else panic("the route crossed a link that has nothing to cross by"))
  }

  Fix { borders }
}
