import random

const node_count = 9

// Nodes below 4 are the first set.
fn random_edges(edit rng: random.Rng) -> List<Edge> {
  var edges = List<Edge>()
  sparseness = 2 + rng.below(2)
  for from in 0..4 {
    for to in 4..node_count {
      if rng.below(sparseness) == 0 { edges.push(Edge { from, to, people: 1 + rng.below(9) }) }
    }
  }

  rng.shuffle(edit edges)
  edges
}

fn is_in(mask: Int, node: Node) -> Bool { (mask >> node) & 1 == 1 }

// Tries every side of every cut, and ranks them by their people, their size and their direction.
fn model(edges: [Edge], leaving: Edge, threshold: Int) -> Cut? {
  var ranked = List<((Int, Int, Bool), Cut)>()
  for mask in 0..1 << node_count {
    if not is_in(mask, leaving.from) or is_in(mask, leaving.to) { continue }
    if edges.any(edge => is_in(mask, edge.to) and not is_in(mask, edge.from)) { continue }
    people =
      edges.filter(edge => is_in(mask, edge.from) != is_in(mask, edge.to)).sum(edge => edge.people)
    if people >= threshold { continue }
    for is_upstream in [true, false] {
      nodes = List
        .filled_by(node_count, node => Node(node))
        .filter(node => is_in(mask, node) == is_upstream)
      ranked.push(((people, nodes.size, not is_upstream), Cut { is_upstream, nodes }))
    }
  }

  ranked.min_by(entry => entry.0).map(entry => entry.1)
}

test "each edge's cut is the best of them all, whatever was asked before" (seed: u64) {
  var rng = random.new(seed)
  edges = random_edges(edit rng)
  threshold = 1 + rng.below(20)
  var finder = CutFinder.new(node_count, edges, threshold)
  for id, edge in edges {
    found = finder.smallest_cut(id).map(cut => Cut { ..cut, nodes: cut.nodes.sorted() })
    expect found == model(edges, edge, threshold)
  }
}

test "once an edge is closed, the cuts are those of a graph in which it's full" (seed: u64) {
  var rng = random.new(seed), edges = random_edges(edit rng)
  threshold = 1 + rng.below(20)
  var finder = CutFinder.new(node_count, edges, threshold)
  for id in 0..edges.size {
    found = finder.smallest_cut(id).map(cut => Cut { ..cut, nodes: cut.nodes.sorted() })
    expect found == model(edges, edges[id], threshold)
    if rng.below(3) == 0 {
      finder.close(id)
      edges[id].people = threshold
    }
  }
}

test "an edge is exposed just if it has a cut, whichever others were closed" (seed: u64) {
  var rng = random.new(seed), edges = random_edges(edit rng)
  threshold = 1 + rng.below(30)
  var finder = CutFinder.new(node_count, edges, threshold)
  for id in 0..edges.size {
    expect finder.is_exposed(id) == (model(edges, edges[id], threshold) is not none)
    if rng.below(3) == 0 {
      finder.close(id)
      edges[id].people = threshold
    }
  }
}

// Each edge needs a route all the way round. Going round for each would take minutes.
test "a long ring is gone round only a few times" {
  size = 50_000
  edges = List.filled_by(2 * size, id => {
    Edge { from: id / 2, to: size + (id + 1) / 2 % size, people: 600 }
  })

  var finder = CutFinder.new(2 * size, edges, 1000)
  for id in 0..edges.size { expect finder.smallest_cut(id) is none }
}
