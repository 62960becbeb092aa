// Plain breadth-first searches, which the planner uses to find zones to merge. Each starts afresh
// and keeps a map of just the nodes that it has found, so it costs little if its answer is near.
// fronts.stet has the other kind of search, and says why the cuts need it.

pub type Node = Size

// The nodes that a search has found, in that order, each with the node that it was reached from.
// Those before `done` have had their links tried.
type Found { came_from: Map<Node, Node?>, done: Size = 0, links_tried: Size = 0 }

// Any search ends, since its count of the nodes that are done only rises, and is a Size.
pub spec fn turns_left(done: Size) -> Int { Size.largest() - done }

fn Found.new(starts: [Node]) -> Found { Found { came_from: Map.of(starts, node => (node, none)) } }

fn Found.next(self) -> Node? {
  if @done < @came_from.size { @came_from.key_at(@done) } else { none }
}

// The nodes from `end` back to a start.
fn Found.trace_back(take self, end: Node) -> List<Node> {
  var came_from = take @came_from, nodes: List<Node> = [end], node = end
  while came_from.swap_remove(node) is some(some(previous)) {
    decreases came_from.size

    nodes.push(previous)
    node = previous
  }

  nodes
}

// The nodes of a shortest route from the start to any other node that's a goal.
pub fn route_to_nearest(
  neighbors: [List<Node>],
  start: Node,
  is_goal: fn(Node) -> Bool,
) -> List<Node>? {
  var found = Found.new([start])
  while found.next() is some(here) {
    decreases turns_left(found.done)

    for there in neighbors[here] {
      if found.came_from.has(there) { continue }
      found.came_from[there] = here
      if is_goal(there) { return found.trace_back(there).reversed() }
    }

    found.done += 1
  }

  none
}

// Tries the next node's links, and stops at a node that the search from the other end has found.
fn Found.try_links<L>(
  edit self,
  links: [Map<Node, L>],
  other: Found,
  can_cross: fn(Node, Node, L) -> Bool,
) -> Node? {
  claim @done == old @done + 1

  here = @came_from.key_at(@done)
  @done += 1
  @links_tried += links[here].size
  for there, link in links[here] {
    if @came_from.has(there) or not can_cross(here, there, link) { continue }
    @came_from[there] = here
    if other.came_from.has(there) { return there }
  }

  none
}

// The nodes of a short route from a start to a goal, where no node is both. A link is listed at
// both of its ends, and `can_cross` is given the node nearer the starts first.
pub fn find_route<L>(
  links: [Map<Node, L>],
  starts: [Node],
  goals: [Node],
  can_cross: fn(Node, Node, L) -> Bool,
) -> List<Node>? {
  var forward = Found.new(starts), backward = Found.new(goals)
  loop {
    decreases turns_left(forward.done) + turns_left(backward.done)

    // One node may be linked to most of the others. Whichever end will have done less work goes
    // next, which keeps both out of such a hub's links.
    forward_work = forward.links_tried + links[try forward.next()].size
    backward_work = backward.links_tried + links[try backward.next()].size
    meeting = if forward_work <= backward_work {
      forward.try_links(links, backward, can_cross)
    } else {
      backward.try_links(links, forward, (here, there, link) => can_cross(there, here, link))
    }

    if meeting is some(node) {
      return forward.trace_back(node).reversed() + backward.trace_back(node)[1..]
    }
  }
}
