// Searches from both ends of an edge, for one route after another along which people can be moved
// into it. A move blocks only a few links, so what was found before those is kept for the next.
//
// Nearly all of a slow check is spent here, which is why this doesn't use routes.stet. That builds
// a hash map for each search. A front has lists with room for the whole graph, which are made once
// and serve every search, and it can go back to an earlier step and carry on from there.
import ./guess { Edge, Guess }
import ./routes { Node, turns_left }

// An edge between two clusters, as it's seen from one of them.
pub data Link { id: Size, is_incoming: Bool }

// Each cluster's links, by the cluster that they lead to.
pub type Links = List<Map<Node, Link>>

// The nodes on one side of a cut: the one that its edges lead from, or the one that they lead to.
pub data Cut { is_upstream: Bool, nodes: List<Node> }

// What a search is for: routes that can take `least` people or more into the edge `id`.
data Goal { id: Size = 0, least: Int = 1 }

// A cluster, which was reached by way of the edge `id` from the step at the position `parent`.
data Step { cluster: Node = 0, id: Size = 0, parent: Size = 0 }

// The clusters that a route could start with, or those that it could end with.
type Front {
  is_upstream: Bool,
  has: List<Bool>,
  steps: List<Step>,  // The first `size` are in use, in the order that they were found.
  size: Size = 0,
  done: Size = 0,  // How many of those have had their links tried.
  links_tried: Size = 0,
  trail: List<Size> = [],  // The positions of the last route's steps, back toward the start.
}

// How many links a front may try out of its turn, since turns have a cost too.
const slack = 64

// A front's clusters are scattered in memory, so their data is fetched some steps before their
// turn. The links come first, and by half way they've arrived and can say which edges to fetch.
// These distances affect only the speed.
const links_ahead = 6
const edges_ahead = links_ahead / 2

fn Front.new(is_upstream: Bool, node_count: Size) -> Front {
  steps = List.filled(node_count + 1, Step {})
  Front { is_upstream, has: List.filled(node_count, false), steps }
}

fn Front.forget_from(edit self, position: Size) {
  for step in @steps[position..@size] { @has[step.cluster] = false }
  @size = position
}

fn Front.restart(edit self, cluster: Node) {
  @forget_from(0)
  @steps[0] = Step { cluster }
  @has[cluster] = true
  (@size, @done, @links_tried) = (1, 0, 0)
  @trail.clear()
}

fn Front.is_whole(self) -> Bool { @done >= @size }

// How many links will have been tried after the next cluster's.
fn Front.next_work(self, links: Links) -> Size { @links_tried + links[@steps[@done].cluster].size }

// Tries the links of the next cluster, and of as many more as `most_work` allows. It stops early at
// a step into the other front, which it returns, or once it has more than `most_steps`.
fn Front.advance(
  edit self,
  links: Links,
  edges: [Edge],
  goal: Goal,
  other: Front,
  most_work: Int,
  most_steps: Int = Size.largest(),
) -> Step? {
  claim if result is none { @done > old @done or @size > most_steps }

  loop {
    decreases turns_left(@done)

    if @done + links_ahead < @size {
      links.prefetch(@steps[@done + links_ahead].cluster)
      soon = links[@steps[@done + edges_ahead].cluster]

      // Most clusters have few links, and fetching just these two edges needs no loop.
      edges.prefetch(soon.value_at(0).id)
      edges.prefetch(soon.value_at(soon.size - 1).id)
    }

    // The processor can't predict which links lead somewhere new, so that isn't a branch.
    for cluster, link in links[@steps[@done].cluster] {
      is_open = (link.is_incoming == @is_upstream) | (edges[link.id].people >= goal.least)
      is_new = is_open & (link.id != goal.id) & (not @has[cluster])
      step = Step { cluster, id: link.id, parent: @done }
      if is_new & other.has[cluster] { return step }
      @steps[@size] = step
      @has[cluster] = @has[cluster] | is_new
      @size += Int(is_new)
      if @size > most_steps { return none }
    }

    @links_tried = @next_work(links)
    @done += 1
    if @is_whole() or @next_work(links) > most_work { return none }
  }
}

// The edges from one of its clusters back to its start. It keeps their trail, for `retreat`.
fn Front.edges_back(edit self, end: Node) -> List<Size> {
  var at = @steps[..@size].find_last_where(step => step.cluster == end)
    else panic("the route ends outside its front")
  @trail.clear()
  while at > 0 {
    decreases at

    @trail.push(at)
    if @steps[at].parent >= at { panic("a step comes before its parent") }
    at = @steps[at].parent
  }

  @trail.map(position => @steps[position].id)
}

// Goes back to where it was before the first step of the last route that's now blocked.
fn Front.retreat(edit self, edges: [Edge], goal: Goal) {
  blocked = @trail.last_where(at => edges[@steps[at].id].people < goal.least) else return
  @done = min(@done, @steps[blocked].parent)
  @forget_from(blocked)
}

fn Front.node_count(self, guess: Guess, from: Size = 0) -> Int {
  @steps[from..@size].sum(step => guess.members[step.cluster].size)
}

// Goes on until it's whole, unless it has more than `limit` nodes. The other front is whole
// already.
fn Front.fits_in(
  edit self,
  limit: Int,
  links: Links,
  guess: Guess,
  goal: Goal,
  other: Front,
) -> Bool {
  var nodes = @node_count(guess)
  while nodes <= limit and @size <= limit {
    decreases if @size <= limit { 1 + turns_left(@done) } else { 0 }

    if @is_whole() { return true }
    counted = @size
    if @advance(links, guess.edges, goal, other, @links_tried + slack, limit) is not none {
      panic("a route was left")
    }

    nodes += @node_count(guess, from: counted)
  }

  false
}

pub type Search { upstream: Front, downstream: Front, goal: Goal = Goal {} }

pub fn Search.new(node_count: Size) -> Search {
  Search { upstream: Front.new(true, node_count), downstream: Front.new(false, node_count) }
}

pub fn Search.restart(edit self, guess: Guess, id: Size, least: Int = 1) {
  @upstream.restart(guess.ends(id).0)
  @downstream.restart(guess.ends(id).1)
  @goal = Goal { id, least }
}

pub fn Search.links_tried(self) -> Int { @upstream.links_tried + @downstream.links_tried }

// The edges of a short route. Since the last call, people may have moved only along its route.
pub fn Search.next_route(edit self, links: Links, edges: [Edge]) -> List<Size>? {
  @upstream.retreat(edges, @goal)
  @downstream.retreat(edges, @goal)
  while not @upstream.is_whole() and not @downstream.is_whole() {
    decreases turns_left(@upstream.done) + turns_left(@downstream.done)

    // Whichever front will have done less work goes next, which keeps both out of a hub's links.
    (up, down) = (@upstream.next_work(links), @downstream.next_work(links))
    if up <= down {
      step = @upstream.advance(links, edges, @goal, @downstream, down + slack) else continue
      return @route(@upstream.steps[step.parent].cluster, step.id, step.cluster)
    }

    step = @downstream.advance(links, edges, @goal, @upstream, up + slack) else continue
    return @route(step.cluster, step.id, @downstream.steps[step.parent].cluster)
  }

  none
}

fn Search.route(edit self, from: Node, id: Size, to: Node) -> List<Size> {
  @upstream.edges_back(from).reversed() + [id] + @downstream.edges_back(to)
}

// Once no route is left, one front is whole. These are the people on the links out of it.
pub fn Search.people_cut(self, links: Links, edges: [Edge]) -> Int {
  front = if @upstream.is_whole() { @upstream } else { @downstream }
  var people = 0
  for step in front.steps[..front.size] {
    for cluster, link in links[step.cluster] {
      if not front.has[cluster] { people += edges[link.id].people }
    }
  }

  people
}

// Once no route is left for even one person, the nodes that a route could start with are one side
// of a smallest cut, and those that it could end with are one side of another. No such cut has a
// smaller side. The larger may be most of the map, so it's searched only as far as the smaller.
pub fn Search.smaller_side(edit self, links: Links, guess: Guess) -> Cut {
  is_upstream = if @upstream.is_whole() {
    not @downstream.fits_in(@upstream.node_count(guess) - 1, links, guess, @goal, @upstream)
  } else {
    @upstream.fits_in(@downstream.node_count(guess), links, guess, @goal, @downstream)
  }

  front = if is_upstream { @upstream } else { @downstream }
  var nodes = List<Node>()
  for step in front.steps[..front.size] {
    for node in guess.members[step.cluster] { nodes.push(node) }
  }

  Cut { is_upstream, nodes }
}
