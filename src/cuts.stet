// Finds the smallest cut that an edge leaves, by moving as many people into that edge as will go.
// This is a maximum flow that stops at the threshold. The moves are kept from one edge to the next,
// and clusters are searched as single nodes, so most searches take only a few steps.
import ./fronts { Cut, Link, Links, Search }
import ./guess { Edge, Guess, is_safe }
import ./routes { Node }

pub type CutFinder {
  pub readonly guess: Guess,

  // The edge between each two clusters. If there are several, one has all of their people.
  links: Links,
  clusters_left: Size,
  search: Search,
}

pub fn CutFinder.new(node_count: Size, take edges: List<Edge>, threshold: Int) -> CutFinder {
  claim result.guess.truth == old edges and result.guess.threshold == threshold

  // The full edges are settled first, while there are no links to move.
  ids = List.filled_by(edges.size, id => Size(id))
  waiting =
    ids.filter(id => edges[id].people < threshold) + ids.filter(id => edges[id].people >= threshold)

  var finder = CutFinder {
    guess: Guess.new(node_count, edges, threshold),
    links: List.filled(node_count, Map<Node, Link>()),
    clusters_left: node_count,
    search: Search.new(node_count),
  }

  finder.settle(waiting)
  finder
}

// From now on, it's as if the edge's two nodes were merged.
pub fn CutFinder.close(edit self, id: Size) {
  @guess.fill(id)
  @settle([id])
}

// Makes each of these edges, from the last, the link between its clusters, or joins them if it's
// full.
fn CutFinder.settle(edit self, take waiting: List<Size>) {
  claim @guess.truth == old @guess.truth and @guess.threshold == old @guess.threshold

  while waiting.pop() is some(id) {
    decreases (@clusters_left, waiting.size)

    (from, to) = @guess.ends(id)
    if from == to { continue }
    if not @guess.is_full(id) and @links[from].get(to) is some(twin) and twin.id != id {
      @guess.shift(id, [twin.id], @room_along(id, [twin.id]))
    }

    if not @guess.is_full(id) {
      @links[from][to] = Link { id, is_incoming: false }
      @links[to][from] = Link { id, is_incoming: true }
      continue
    }

    gone = if @bulk_of(from) < @bulk_of(to) { from } else { to }
    for other, link in replace(edit @links[gone], Map()) {
      @links[other].swap_remove(gone)
      waiting.push(link.id)
    }

    @guess.join(id, gone)
    @clusters_left -= 1
  }
}

fn CutFinder.bulk_of(self, cluster: Node) -> Int {
  @guess.members[cluster].size + @links[cluster].size
}

// How many people can be moved into an edge by way of a route, without going past the threshold.
fn CutFinder.room_along(self, id: Size, route: [Size]) -> Int {
  var room = @guess.threshold - @guess.edges[id].people, here = @guess.ends(id).0
  for step in route {
    (from, to) = @guess.ends(step)
    if from == here { room = min(room, @guess.edges[step].people) }
    here = if from == here { to } else { from }
  }

  room
}

// Moves people into an edge until it's safe or no route is left, or the search has tried more than
// `most_links`. Returns the edges that changed, which have to be passed to `join_full`.
fn CutFinder.fill_up(edit self, id: Size, most_links: Int = Size.largest()) -> List<Size> {
  claim @guess.truth == old @guess.truth and @guess.threshold == old @guess.threshold

  @settle([id])
  @search.restart(@guess, id)
  var changed: List<Size> = [id]
  while not @guess.hides(id) and @search.links_tried() <= most_links {
    decreases @guess.threshold - @guess.edges[id].people

    route = @search.next_route(@links, @guess.edges) else break
    room = @room_along(id, route)
    if room <= 0 { panic("the route has no room") }
    @guess.shift(id, route, room)
    changed.extend(route)
  }

  changed
}

fn CutFinder.join_full(edit self, changed: [Size]) {
  @settle(changed.filter(id => @guess.is_full(id)))
}

// The cut with the fewest people that an edge leaves, unless that has the threshold or more.
pub fn CutFinder.smallest_cut(edit self, id: Size) -> Cut? {
  claim @guess.truth == old @guess.truth and @guess.threshold == old @guess.threshold
  claim if result is none { is_safe(@guess.truth, @guess.truth[id], @guess.threshold) }

  if @guess.hides(id) { return none }
  changed = @fill_up(id)
  if @guess.hides(id) {
    @follow(changed)
    return none
  }

  cut = @search.smaller_side(@links, @guess)
  @join_full(changed)
  cut
}

// The people who filled one edge have crowded the edges on their way to it, so those are the
// cheapest to fill next. This goes on to the fullest, for as long as it turns out to be safe.
fn CutFinder.follow(edit self, take changed: List<Size>) {
  claim @guess.truth == old @guess.truth and @guess.threshold == old @guess.threshold

  @join_full(changed)
  for _ in 0..copy @clusters_left {
    open = changed.filter(id => not @guess.hides(id))
    fullest = open.max_by(id => @guess.edges[id].people) else return
    changed = @fill_up(fullest)
    @join_full(changed)
    if not @guess.hides(fullest) { return }
  }
}

// Whether an edge leaves any cut that has fewer people than the threshold.
pub fn CutFinder.is_exposed(edit self, id: Size) -> Bool {
  // Most safe edges can be filled from close by, so that's tried first. It's given up once it has
  // cost a fair part of the search below, which may visit every cluster. A quarter is a rule of
  // thumb, and any other part would give the same answer.
  if not @guess.hides(id) { @join_full(@fill_up(id, most_links: @clusters_left / 4)) }
  if @guess.hides(id) { return false }

  // The smallest cut may be dozens of searches away, and at a high threshold the nearest will do.
  // That takes one search, but of up to the whole graph, so it isn't tried first.
  @search.restart(@guess, id, least: @guess.threshold)
  is_nearest_small = @search.next_route(@links, @guess.edges) is none
    and @search.people_cut(@links, @guess.edges) < @guess.threshold
  is_nearest_small or @smallest_cut(id) is not none
}
