// Finds the smallest cut that an edge leaves, by moving as many people into that edge as will go.
// This is a maximum flow that stops at the threshold. The moves are kept from one edge to the next,
// and clusters are searched as single nodes, so most searches take only a few steps.
import ./guess { Edge, Guess, is_safe }
import ./routes { Node }

pub type CutFinder {
  pub readonly guess: Guess,

  // The edge between each two clusters. If there are several, one has all of their people.
  links: List<Map<Node, Size>>,
  clusters_left: Size,
}

// The nodes on one side of a cut: the one that its edges lead from, or the one that they lead to.
pub data Cut { is_upstream: Bool, nodes: List<Node> }

pub fn CutFinder.new(node_count: Size, take edges: List<Edge>, threshold: Int) -> CutFinder {
  claim result.guess.truth == old edges and result.guess.threshold == threshold

  // The full edges are settled first, while there are no links to move.
  ids = List.filled_by(edges.size, id => Size(id))
  waiting =
    ids.filter(id => edges[id].people < threshold) + ids.filter(id => edges[id].people >= threshold)

  var finder = CutFinder {
    guess: Guess.new(node_count, edges, threshold),
    links: List.filled(node_count, Map<Node, Size>()),
    clusters_left: node_count,
  }

  finder.settle(waiting)
  finder
}

// From now on, it's as if the edge's two nodes were merged.
pub fn CutFinder.close(edit self, id: Size) {
  @guess.fill(id)
  @settle([id])
}

// Makes each of these edges, from the last, the link between its clusters, or joins them if it's
// full.
fn CutFinder.settle(edit self, take waiting: List<Size>) {
  claim @guess.truth == old @guess.truth and @guess.threshold == old @guess.threshold

  while waiting.pop() is some(id) {
    decreases (@clusters_left, waiting.size)

    (from, to) = @guess.ends(id)
    if from == to { continue }
    if not @guess.is_full(id) and @links[from].get(to) is some(twin) and twin != id {
      @guess.shift(id, [twin], @room_along(id, [twin]))
    }

    if not @guess.is_full(id) {
      @links[from][to] = id
      @links[to][from] = id
      continue
    }

    gone = if @bulk_of(from) < @bulk_of(to) { from } else { to }
    for other, link in replace(edit @links[gone], Map()) {
      @links[other].swap_remove(gone)
      waiting.push(link)
    }

    @guess.join(id, gone)
    @clusters_left -= 1
  }
}

fn CutFinder.bulk_of(self, cluster: Node) -> Int {
  @guess.members[cluster].size + @links[cluster].size
}

// How many people can be moved into an edge by way of a route, without going past the threshold.
fn CutFinder.room_along(self, id: Size, route: [Size]) -> Int {
  var room = @guess.threshold - @guess.edges[id].people, here = @guess.ends(id).0
  for step in route {
    (from, to) = @guess.ends(step)
    if from == here { room = min(room, @guess.edges[step].people) }
    here = if from == here { to } else { from }
  }

  room
}

// Whether a route that makes up for moves into one edge can go along a link, from this end of it.
fn CutFinder.can_cross(self, id: Size, here: Node, link: Size) -> Bool {
  link != id and (@guess.edges[link].people > 0 or @guess.ends(link).1 == here)
}

// The cut with the fewest people that an edge leaves, unless that has the threshold or more.
pub fn CutFinder.smallest_cut(edit self, id: Size) -> Cut? {
  claim @guess.truth == old @guess.truth and @guess.threshold == old @guess.threshold
  claim if result is none { is_safe(@guess.truth, @guess.truth[id], @guess.threshold) }

  if @guess.hides(id) { return none }
  @settle([id])
  var changed = Set.of([id]), cut: Cut? = none
  while not @guess.hides(id) {
    decreases @guess.threshold - @guess.edges[id].people

    (from, to) = @guess.ends(id)
    stops = routes.find_route(
      @links,
      [from],
      [to],
      (here, _, link) => @can_cross(id, here, link),
    ) else {
      cut = @smaller_side(id)
      break
    }

    route = List.filled_by(stops.size - 1, at => @links[stops[at]][stops[at + 1]])
    room = @room_along(id, route)
    if room <= 0 { panic("the route has no room") }
    @guess.shift(id, route, room)
    changed.extend(route)
  }

  @settle(changed.keys().filter(link => @guess.is_full(link)))
  cut
}

// Once no route is left, the nodes that a route could start with are one side of a smallest cut,
// and those that it could end with are one side of another. No such cut has a smaller side. The
// larger may be most of the map, so both are searched only up to a limit, which doubles.
fn CutFinder.smaller_side(self, id: Size) -> Cut {
  (from, to) = @guess.ends(id)
  for power in 0..=56 {
    upstream = @side_within(1 << power, from, (here, _, link) => @can_cross(id, here, link))
    downstream = @side_within(1 << power, to, (_, there, link) => @can_cross(id, there, link))
    sides = [(true, upstream), (false, downstream)].filter_map(((is_upstream, side)) => {
      Cut { is_upstream, nodes: try side }
    })

    if sides.min_by(side => side.nodes.size) is some(smaller) { return smaller }
  }

  panic("no side of the cut was found")
}

fn CutFinder.side_within(
  self,
  limit: Int,
  start: Node,
  can_cross: fn(Node, Node, Size) -> Bool,
) -> List<Node>? {
  members = @guess.members
  clusters = try routes.reach_within(@links, start, limit, node => members[node].size, can_cross)
  clusters.flat_map(cluster => members[cluster])
}
