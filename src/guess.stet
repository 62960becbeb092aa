// A guess at where people live that the two tables couldn't refute. If a piece could hold the
// threshold for all that the tables say, then no subtraction can show that it holds fewer.
import ./routes { Node }

pub type People = Int where it >= 0

// The people of one piece. It leads from a zone of the first set to one of the second.
pub data Edge { from: Node, to: Node, people: People }

pub spec data Region { nodes: List<Int> }

pub spec fn Region.has(self, node: Int) -> Bool { @nodes.has(node) }

// How many more people leave a region than enter it, when they go from one node to another.
pub spec fn Region.crossing(self, from: Int, to: Int, people: Int) -> Int {
  if @has(from) == @has(to) { 0 } else if @has(from) { people } else { -people }
}

// The counts of a region's zones in the first table, less those of its zones in the second.
pub spec fn outflow(edges: [Edge], region: Region) -> Int {
  edges.sum(edge => region.crossing(edge.from, edge.to, edge.people))
}

// Whether no edge enters a region, and those that leave it have few people.
pub spec fn is_small_cut(edges: [Edge], region: Region, threshold: Int) -> Bool {
  (every edge in edges {
    if region.has(edge.to) { region.has(edge.from) }
  }) and outflow(edges, region) < threshold
}

// Whether an edge leaves no small cut.
pub spec fn is_safe(edges: [Edge], edge: Edge, threshold: Int) -> Bool {
  every region: Region {
    if is_small_cut(edges, region, threshold) { region.has(edge.from) == region.has(edge.to) }
  }
}

// A cluster is some nodes that no small cut can part. It's known by one of them.
pub type Guess {
  pub readonly threshold: Int,
  pub readonly truth: ProofOnly<List<Edge>>,
  pub readonly edges: List<Edge>,
  pub readonly cluster_of: List<Node>,
  pub readonly members: List<List<Node>>,
}
  claim @edges.size == @truth.size
    and every id, edge in @edges { edge.from == @truth[id].from and edge.to == @truth[id].to }
  claim every region: Region {
    if is_small_cut(@truth, region, @threshold) {
      outflow(@edges, region) == outflow(@truth, region)
        and every node, cluster in @cluster_of { region.has(node) == region.has(cluster) }
    }
  }

// It starts from the truth.
pub fn Guess.new(node_count: Size, take edges: List<Edge>, threshold: Int) -> Guess {
  claim result.truth == old edges and result.threshold == threshold

  cluster_of = List.filled_by(node_count, node => Node(node))
  members = cluster_of.map(node => List.filled(1, node))
  Guess { threshold, truth: proof_only(edges), edges, cluster_of, members }
}

// The clusters that an edge leads from and to.
pub fn Guess.ends(self, id: Size) -> (Node, Node) {
  (@cluster_of[@edges[id].from], @cluster_of[@edges[id].to])
}

pub fn Guess.is_full(self, id: Size) -> Bool { @edges[id].people >= @threshold }

// Whether an edge has been shown to be safe.
pub fn Guess.hides(self, id: Size) -> Bool {
  claim if result { is_safe(@truth, @truth[id], @threshold) }

  (from, to) = @ends(id)
  from == to or @is_full(id)
}

// Moves people into an edge, and makes up for them along another route between its clusters. They
// come out of the edges that the route follows, and go into those that it goes against.
pub fn Guess.shift(edit self, id: Size, route: [Size], people: People) {
  require not route.has(id)
  claim @truth == old @truth and @threshold == old @threshold
  claim @edges[id].people == (old @edges)[id].people + people

  (start, goal) = @ends(id)
  var here = start
  for step in route {
    invariant @edges.size == @truth.size and @edges[id] == (old @edges)[id]
    invariant every at, edge in @edges { edge.from == @truth[at].from and edge.to == @truth[at].to }
    invariant every region: Region {
      if is_small_cut(@truth, region, @threshold) {
        outflow(@edges, region) + region.crossing(start, here, people) == outflow(@truth, region)
      }
    }

    edit edge = @edges[step]
    if @cluster_of[edge.from] == here {
      edge.people -= people
      here = @cluster_of[edge.to]
    } else if @cluster_of[edge.to] == here {
      edge.people += people
      here = @cluster_of[edge.from]
    } else {
      panic("the route has a gap")
    }
  }

  if here != goal { panic("the route ends in the wrong place") }
  @edges[id].people += people
}

// Fills an edge, and supposes from now on that it's really full.
pub fn Guess.fill(edit self, id: Size) {
  @edges[id].people += @threshold
  @truth = proof_only(@truth.with_item_at(id, @edges[id]))
}

// Makes one cluster of the two that a full edge is between. `gone` is the one that joins the other.
pub fn Guess.join(edit self, id: Size, gone: Node) {
  require @is_full(id), gone == @ends(id).0 or gone == @ends(id).1
  claim @truth == old @truth and @threshold == old @threshold and @edges == old @edges

  (from, to) = @ends(id)
  kept = if gone == from { to } else { from }
  for node in replace(edit @members[gone], []) {
    if @cluster_of[node] != gone { panic("a node is listed in the wrong cluster") }
    @cluster_of[node] = kept
    @members[kept].push(node)
  }
}
