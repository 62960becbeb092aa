import graph

type Stop = Int where 0 <= it < 8

fn links_of(node_count: Size, roads: [(Node, Node)]) -> List<Map<Node, Bool>> {
  var links = List.filled(node_count, Map<Node, Bool>())
  for (a, b) in roads {
    links[a][b] = true
    links[b][a] = true
  }

  links
}

test "one-way roads lead just where a plain search says" (drawn: List<(Stop, Stop)>) {
  roads = drawn.map(((a, b)) => (Node(a), Node(b)))
  links = links_of(8, roads)
  reached =
    graph.reachable([Node(0)], from => roads.filter(road => road.0 == from).map(road => road.1))

  route = find_route(links, [0], [7], (here, there, _) => roads.has((here, there)))
  expect (route is not none) == reached.has(7)
  if route is some(nodes) {
    expect nodes.first() == 0 and nodes.last() == 7 and Set.of(nodes).size == nodes.size
    for at in 1..nodes.size { expect roads.has((nodes[at - 1], nodes[at])) }
  }
}

test "a route goes from the nearest start to the nearest goal" {
  row = links_of(9, List.filled_by(8, at => (Node(at), Node(at + 1))))
  expect find_route(row, [0, 6], [4, 3], (_, _, _) => true) == [6, 5, 4]
}

test "the links of a hub aren't gone through, at an end of the route or in its middle" {
  star = links_of(1000, List.filled_by(999, at => (Node(0), Node(at + 1))))
  (start, goal) = each((0, 999), (999, 0), (998, 999))
  var tried = 0
  expect find_route(star, [start], [goal], (_, _, _) => {
    tried += 1
    true
  }) is not none

  expect tried <= 2
}

test "the nearest goal is the fewest links away, and isn't the start" {
  neighbors: List<List<Node>> = [[1, 4], [0, 2], [1, 3], [2], [0, 5], [4], []]
  expect route_to_nearest(neighbors, 0, node => node is 0 | 3 | 5) == [0, 4, 5]
  expect route_to_nearest(neighbors, 0, node => node == 6) is none
}
