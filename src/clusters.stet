// Proposes merges that would help with a remainder. A cluster here is zones of both sets that are
// held together by people who aren't flagged, so every remainder lies between whole clusters. A
// merge helps only if it leads from the clusters on one side of those people to the clusters on the
// other.
import graph { UnionFind }
import ./census { Census, Side, Subtraction }
import ./cuts { CutFinder }
import ./fixes { Border, Fix, Proposer }
import ./guess { Edge }
import ./routes { Node }
import ./subdivision { Zone }

// What a cluster has in common with another.
data Link {
  borders: List<Border> = [],  // Those that may be erased.

  // Flagged people. It's negative if their zone of the first set is in the other cluster.
  people: Int = 0,
}

pub type Clusters {
  census: read Census,
  threshold: Int,
  cluster_of: List<Node>,
  links: List<Map<Node, Link>>,
}

pub fn Clusters.new(proposer: Proposer, findings: [Subtraction]) -> Clusters {
  counted = proposer.census
  edges = counted.edges()
  is_flagged = counted.shares_held(findings)
  var joined = UnionFind.new()
  for at, edge in edges {
    if not is_flagged[at] { _ = joined.union(edge.from, edge.to) }
  }

  cluster_of = joined.labels(counted.node_count())
  var links = List.filled(counted.node_count(), Map<Node, Link>())
  for edge in edges {
    (from, to) = (cluster_of[edge.from], cluster_of[edge.to])
    if from == to { continue }
    links[from].get_or_insert(to, Link {}).people += edge.people
    links[to].get_or_insert(from, Link {}).people -= edge.people
  }

  for side in Side.all {
    for zone in 0..counted.table_of(side).people.size {
      here = cluster_of[counted.node_of(side, zone)]
      for neighbor in proposer.neighbors(side)[zone] {
        there = cluster_of[counted.node_of(side, neighbor)]
        if here == there { continue }
        links[here].get_or_insert(there, Link {}).borders.push(Border(side, zone, neighbor))
      }
    }
  }

  Clusters { census: counted, threshold: proposer.threshold, cluster_of, links }
}

fn Clusters.cluster(self, side: Side, zone: Zone) -> Node {
  @cluster_of[@census.node_of(side, zone)]
}

// Merges of two zones that clear some of a finding's people. If there are none, others that change
// its count. If there are none of those either, no merging would.
pub fn Clusters.fixes_for(self, finding: Subtraction) -> List<Fix> {
  shares = @census.shares_left(finding).map(at => @census.shares[at])
  slivers =
    Set.of(shares.map(share => (@cluster(:first, share.first), @cluster(:second, share.second))))
  var clearing = Set<Border>()
  for (from, to) in slivers { clearing.extend(@borders_clearing(from, to)) }
  if not clearing.is_empty() {
    return clearing.keys()
      .sorted_by(border => (border.side != finding.side, border.low, border.high))
      .map(border => Fix { borders: [border] })
  }

  in_one_set = [finding.side, finding.side.other()].filter_map(side => @way_round(slivers, [side]))
  if not in_one_set.is_empty() { return in_one_set }
  [@way_round(slivers, Side.all) else return []]
}

// Of the other fixes, in their order, each that goes straight across a sliver that would still be
// exposed. One finding may have dozens of slivers, and would otherwise take as many rounds.
pub fn Clusters.still_needed(self, chosen: [Fix], others: [Fix]) -> List<Fix> {
  var edges = List<Edge>(), slivers = Map<(Node, Node), Size>()
  for from, links in @links {
    for to, link in links {
      if link.people <= 0 { continue }
      slivers[(min(from, to), max(from, to))] = edges.size
      edges.push(Edge { from, to, people: link.people })
    }
  }

  for border in chosen.flat_map(fix => fix.borders) {
    (from, to) = (@cluster(border.side, border.low), @cluster(border.side, border.high))
    edges.push(Edge { from, to, people: @threshold })
  }

  var finder = CutFinder.new(@links.size, edges, @threshold), needed = List<Fix>()
  for fix in others {
    populated = fix.zones().filter(((side, zone)) => @census.table_of(side).people[zone] > 0)
    [a, b] = populated.map(((side, zone)) => @cluster(side, zone)) else continue
    if slivers.get((min(a, b), max(a, b))) is some(id) and finder.is_exposed(id) {
      finder.close(id)
      needed.push(fix)
    }
  }

  needed
}

// A sliver is cleared if its two clusters are joined, or if one is joined to a third cluster, whose
// own sliver with the other then hides it.
fn Clusters.borders_clearing(self, from: Node, to: Node) -> List<Border> {
  var borders = copy @links[from][to].borders
  smaller = if @links[from].size < @links[to].size { from } else { to }
  for third, _ in @links[smaller] {
    for (joining, other) in [(from, to), (to, from)] {
      if @links[joining].get(third) is some(link)
          and @links[third].get(other) is some(beside)
          and @hide_each_other(@links[joining][other].people, beside.people) {
        borders.extend(link.borders)
      }
    }
  }

  borders
}

// With slivers both ways between two clusters, neither cluster can be subtracted without the other.
fn Clusters.hide_each_other(self, a: Int, b: Int) -> Bool {
  a.sign() == -b.sign() or (a + b).abs() >= @threshold
}

// Links the two sides of some slivers by merges in these sets, by way of any other clusters. An
// empty zone is a cluster with only borders, so it's merged with the zones before and after it.
fn Clusters.way_round(self, slivers: Set<(Node, Node)>, sides: [Side]) -> Fix? {
  starts = slivers.map(sliver => sliver.0)
  goals = slivers.map(sliver => sliver.1)
  stops = try routes.find_route(@links, starts, goals, (here, there, link) => {
    (link.people != 0 and not slivers.has((here, there)) and not slivers.has((there, here)))
      or link.borders.any(border => sides.has(border.side))
  })

  var borders = List<Border>()
  for at in 1..stops.size {
    link = @links[stops[at - 1]][stops[at]]
    if link.people != 0 { continue }
    choices = link.borders.filter(border => sides.has(border.side))
    smallest = choices.min_by(border => Fix { borders: [border] }.people(@census))
    borders.push(smallest else panic("the route crossed a link that has nothing to cross by"))
  }

  Fix { borders }
}
