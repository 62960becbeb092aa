// Searches a graph in which one node may be linked to most of the others. Each search has to cost
// little if its answer is small, so it avoids going through such a node's links.

pub type Node = Size

// Where a search has got to. Its nodes are in the order that they were found, and those before
// `done` have had their links tried.
type Front { came_from: Map<Node, Node?>, done: Size = 0, links_tried: Size = 0 }

fn Front.new(starts: [Node]) -> Front { Front { came_from: Map.of(starts, node => (node, none)) } }

fn Front.next(self) -> Node? {
  if @done < @came_from.size { @came_from.key_at(@done) } else { none }
}

// Tries the next node's links, and stops at a node that the other front has found.
fn Front.advance<L>(
  edit self,
  links: [Map<Node, L>],
  other: Front,
  can_cross: fn(Node, Node, L) -> Bool,
) -> Node? {
  claim @done == old @done + 1

  here = @came_from.key_at(@done)
  @done += 1
  @links_tried += links[here].size
  for there, link in links[here] {
    if @came_from.has(there) or not can_cross(here, there, link) { continue }
    @came_from[there] = here
    if other.came_from.has(there) { return there }
  }

  none
}

// The nodes from `end` back to a start.
fn Front.trace_back(take self, end: Node) -> List<Node> {
  var came_from = take @came_from, nodes: List<Node> = [end], node = end
  while came_from.swap_remove(node) is some(some(previous)) {
    decreases came_from.size

    nodes.push(previous)
    node = previous
  }

  nodes
}

// The nodes of a short route from a start to a goal, where no node is both. A link is listed at
// both of its ends, and `can_cross` is given the node nearer the starts first.
pub fn find_route<L>(
  links: [Map<Node, L>],
  starts: [Node],
  goals: [Node],
  can_cross: fn(Node, Node, L) -> Bool,
) -> List<Node>? {
  var forward = Front.new(starts), backward = Front.new(goals)
  loop {
    decreases (1 << 57) - forward.done - backward.done

    // Whichever front will have done less work goes next.
    forward_work = forward.links_tried + links[try forward.next()].size
    backward_work = backward.links_tried + links[try backward.next()].size
    meeting = if forward_work <= backward_work {
      forward.advance(links, backward, can_cross)
    } else {
      backward.advance(links, forward, (here, there, link) => can_cross(there, here, link))
    }

    if meeting is some(node) {
      return forward.trace_back(node).reversed() + backward.trace_back(node)[1..]
    }
  }
}

// A search ends because no node waits in it twice. A Size has room for them all.
pub spec fn steps_left(reached: Int, waiting: Int) -> Int { (1 << 56) - reached + waiting }
